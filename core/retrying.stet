// Commands for a format or a mount. Unlike the rest of the package, these wait for the device, and
// try again if it fails.

import ../device { Device, Reply }
import ./errors { StartError }

// The most blocks of the log that one command reads or wipes.
pub const blocks_per_command = 256

const max_tries = 5

// A volume that was dropped may have left commands in flight.
pub fn discard_completions() {
  while Device.outstanding() > 0 { _ = device.next_completion() }
}

pub fn read_blocks(block: Int, count: Int, block_size: Int) -> List<u8> {
  Device.start_read(0, block, count)
  reply = wait_for_success(is_read: true, () => Device.start_read(0, block, count))
  :bytes(bytes) = reply else panic("a read that succeeds gives bytes")
  if bytes.size != count * block_size { panic("the device's reply doesn't suit its command") }
  bytes
}

pub fn write_blocks(block: Int, bytes: List<u8>) {
  Device.start_write(0, block, bytes)
  expect_done(() => Device.start_write(0, block, bytes))
}

pub fn flush() {
  Device.start_flush(0)
  expect_done(() => Device.start_flush(0))
}

pub fn expect_done(start_again: fn()) { _ = wait_for_success(is_read: false, start_again) }

// Waits for the command in flight, and starts it again while it fails. Repeating just that command
// is enough: a write that succeeds replaces what its failed tries tore, and a flush that succeeds
// covers all that they would have.
pub fn wait_for_success(is_read: Bool, start_again: fn()) -> Reply {
  // It only gives up after five tries, and only succeeds if the last try did.
  claim device.next_completion.calls.size <= 5
  claim if fails StartError(_) { device.next_completion.calls.size == 5 }
  claim if succeeds {
    last device.next_completion returned completion
      and completion.reply == result
      and if is_read { result is :bytes(_) } else { result is :done }
  }

  for tries in 1..=max_tries {
    reply = device.next_completion().reply
    has_succeeded = if is_read { reply is :bytes(_) } else { reply is :done }
    if has_succeeded { return reply }
    if tries < max_tries { start_again() }
  }

  fail StartError.device_failed
}
