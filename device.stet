// What a volume needs from a block device.

pub module

pub data Geometry { block_size: Int, block_count: Int }

// A read that succeeds gives `bytes`, which fill its blocks, and a write or a flush gives `done`.
pub type Reply = done | bytes(List<u8>) | failed

pub data Completion { tag: Int, reply: Reply }

// A device takes any number of commands, and finishes each one once, in any order. The caller
// chooses each command's tag, and never has two commands in flight that share a block.
//
// A read sees every write that finished before it started, but a write is only sure to survive a
// loss of power once a flush that started after it has succeeded. A write that fails, or that's cut
// off or lost with the power, leaves each of its bytes either old or new.
pub port Device {
  geometry() readonly -> Geometry

  start_read(tag: Int, block: Int, count: Int)

  // The bytes fill a whole number of blocks.
  start_write(tag: Int, block: Int, take bytes: List<u8>)

  start_flush(tag: Int)

  // Counts the commands that have started, and whose completions haven't been collected.
  outstanding() readonly -> Size

  // Collects a completion, if one is ready.
  poll() -> Completion?

  // Waits for a completion. It's only called while a command is outstanding.
  wait() within forever -> Completion
}

// A wait for the device ended without a completion, as it does when its task is canceled.
pub data Interrupted {}

Interrupted is Shown {
  fn text(self) -> Text { "the wait for the device was interrupted" }
}

internal fn next_completion() -> Completion fails Interrupted {
  match Device.wait() {
    :ok(completion) => completion
    :timed_out | :canceled | :malformed => fail Interrupted {}
  }
}
