// A simulated disk whose failures are chosen by the test. It only finishes commands in `wait`.

import directio/device { Completion, Device, Geometry }
import directio/sim_disk { Command, SimDisk }
import ../test/calls { new_disk }

pub data FaultyDisk {
  disk: SimDisk,
  shape: Geometry,

  // How many tries of each of the coming commands fail. A write that fails in this way is torn.
  failures: Deque<Int> = Deque(),

  // Every read or write that touches one of these blocks fails. Such a write stores nothing.
  unreadable: Set<Int> = Set(),
  unwritable: Set<Int> = Set(),

  // Every write and flush fails, and stores nothing.
  is_worn_out: Bool = false,

  // Every try that has finished.
  tries: List<Command> = [],
}

pub fn FaultyDisk.new(block_size: Int = 512, block_count: Int = 4000, seed: Int = 1) -> FaultyDisk {
  FaultyDisk {
    disk: new_disk(block_size, block_count, seed),
    shape: Geometry { block_size, block_count },
  }
}

pub fn FaultyDisk.plan(edit self, failures: [Int]) {
  @failures.clear()
  for count in failures { @failures.push_back(count) }
  @tries.clear()
}

fn FaultyDisk.takes_next_try(edit self) -> Bool {
  left = @failures.pop_front() else 0
  if left > 0 { @failures.push_front(left - 1) }
  left == 0
}

fn touches(blocks: Set<Int>, first: Int, count: Int) -> Bool {
  blocks.any(block => first <= block < first + count)
}

pub FaultyDisk is Device {
  fn geometry(self) -> Geometry { @shape }

  fn start_read(edit self, tag: Int, block: Int, count: Int) {
    with Device = edit @disk { Device.start_read(tag, block, count) }
  }

  fn start_write(edit self, tag: Int, block: Int, take bytes: List<u8>) {
    count = bytes.size / @shape.block_size
    given = if @is_worn_out or touches(@unwritable, block, count) {
      copy @disk.contents[block * @shape.block_size..][..bytes.size]
    } else {
      bytes
    }

    with Device = edit @disk { Device.start_write(tag, block, given) }
  }

  fn start_flush(edit self, tag: Int) {
    with Device = edit @disk { Device.start_flush(tag) }
  }

  fn outstanding(self) -> Size { @disk.in_flight().size }

  fn poll(edit self) -> Completion? { none }

  fn wait(edit self) -> Device.wait {
    command = @disk.in_flight()[0]
    is_bad = match command.kind {
      :reading => touches(@unreadable, command.block, command.count)
      :writing => @is_worn_out or touches(@unwritable, command.block, command.count)
      :flushing => @is_worn_out
    }

    @tries.push(command)
    is_ok = @takes_next_try() and not is_bad
    @disk.finish(0, is_ok)
    with Device = edit @disk { Device.wait() }
  }
}
