// A simulated disk whose failures are chosen by the test, which gives it one command at a time.

import directio/device { Completion, Device, Geometry }
import directio/sim_disk { Command, SimDisk }

pub data FaultyDisk {
  disk: SimDisk,
  shape: Geometry,

  // How many tries of each of the coming commands fail. A write that fails in this way is torn.
  failures: Deque<Int> = Deque(),

  // Every try that has finished.
  tries: List<Command> = [],
}

pub fn FaultyDisk.new(block_size: Int = 512, block_count: Int = 4000, seed: Int = 1) -> FaultyDisk {
  shape = Geometry { block_size, block_count }
  FaultyDisk { disk: SimDisk.new(shape, '?', seed), shape }
}

pub fn FaultyDisk.plan(edit self, failures: [Int]) {
  @failures.clear()
  for count in failures { @failures.push_back(count) }
  @tries.clear()
}

fn FaultyDisk.takes_next_try(edit self) -> Bool {
  left = @failures.pop_front() else 0
  if left > 0 { @failures.push_front(left - 1) }
  left == 0
}

pub FaultyDisk is Device {
  fn geometry(self) -> Geometry { @shape }

  fn start_read(edit self, tag: Int, block: Int, count: Int) {
    with Device = edit @disk { Device.start_read(tag, block, count) }
  }

  fn start_write(edit self, tag: Int, block: Int, take bytes: List<u8>) {
    with Device = edit @disk { Device.start_write(tag, block, bytes) }
  }

  fn start_flush(edit self, tag: Int) {
    with Device = edit @disk { Device.start_flush(tag) }
  }

  fn outstanding(self) -> Size { @disk.in_flight().size }

  fn poll(edit self) -> Completion? { none }

  fn wait(edit self) -> Device.wait {
    @tries.push(@disk.in_flight()[0])
    is_ok = @takes_next_try()
    @disk.finish(0, is_ok)
    with Device = edit @disk { Device.wait() }
  }
}
