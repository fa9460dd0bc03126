// Times the volume on a device that costs almost nothing, and then recovery on a simulated disk.
// The argument is how many requests each load makes.

import directio { Volume }
import random
import directio/device { Completion, Device, Geometry, Reply }
import directio/sim_disk { SimDisk }

const block_size = 4096
const depth = 256

// Stores nothing, and finishes its commands in a random order.
type NullDisk { block_count: Int, started: List<Completion> = [], rng: random.Rng }

NullDisk is Device {
  fn geometry(self) -> Geometry { Geometry { block_size, block_count: @block_count } }

  fn start_read(edit self, tag: Int, _block: Int, count: Int) {
    @started.push(Completion { tag, reply: :bytes(List.filled(count * block_size, 0)) })
  }

  fn start_write(edit self, tag: Int, _block: Int, take _bytes: List<u8>) {
    @started.push(Completion { tag, reply: :done })
  }

  fn start_flush(edit self, tag: Int) { @started.push(Completion { tag, reply: :done }) }

  fn outstanding(self) -> Size { @started.size }

  fn poll(edit self) -> Completion? { none }

  fn wait(edit self) -> Device.wait {
    position = @rng.below(@started.size)
    :ok(@started.swap_remove(position))
  }
}

data Write { file: u32 = 0, offset: Int, size: Int = block_size }

data BadUsage {}

BadUsage is Shown {
  fn text(self) -> Text { "the argument is a number of requests, from 1000 up" }
}

// Keeps `in_flight` requests going, and syncs at the end.
fn run(edit volume: Volume, writes: [Write], in_flight: Int) {
  for file in 0..4 { volume.create(u32(file)) }
  for i, write in writes {
    if i >= in_flight { _ = volume.wait() }
    _ = volume.write(write.file, write.offset, List.filled(write.size, 1))
  }

  while volume.wait() is not none {}
  _ = volume.sync()
  _ = volume.wait()
}

fn extent_count(volume: Volume) -> Int { volume.files().sum(file => volume.extents(file).size) }

fn time(name: Str, writes: [Write], in_flight: Int = depth) {
  with Device = NullDisk { block_count: 2 * writes.size + 100, rng: random.new(1) } {
    var volume = Volume.format()
    start = Clock.monotonic()
    run(edit volume, writes, in_flight)
    each_ns = (Clock.monotonic() - start).micros() * 1000 / writes.size
    Console.print(
      "{name}: {each_ns} ns a write, {extent_count(volume).with_noun("extent", "extents")}"
    )
  }
}

fn time_recovery(writes: [Write]) {
  var disk = SimDisk.new(Geometry { block_size, block_count: writes.size * 9 / 8 + 100 }, 255, 1)
  with Device = edit disk {
    var volume = Volume.format()
    run(edit volume, writes, depth)
  }

  disk.crash()
  start = Clock.monotonic()
  volume = with Device = edit disk { Volume.mount() }
  Console.print("mounting {extent_count(volume)} extents: {Clock.monotonic() - start}")
}

fn main() {
  count = if Env.args().first() is some(arg) { arg.to_int() else 0 } else { 1_000_000 }
  if count < 1000 { fail BadUsage {} }

  var shuffled = List.filled_by(count, i => i), rng = random.new(2)
  rng.shuffle(edit shuffled)
  in_order = List.filled_by(count, i => Write { offset: i * block_size })
  time("in order", in_order)
  time("in order, four files", List.filled_by(count, i => Write {
    file: u32(i % 4),
    offset: i / 4 * block_size,
  }))

  time("shuffled", shuffled.map(i => in_order[i]))
  time("shuffled, four files", shuffled.map(i => Write {
    file: u32(i % 4),
    offset: i / 4 * block_size,
  }))

  time("ragged appends", List.filled_by(count, i => Write { offset: i * 5000, size: 5000 }))
  time("overlapping", List.filled_by(count, _ => Write { offset: rng.below(16 * block_size) }))
  time("all at once, one block", List.filled(count / 4, Write { offset: 7, size: 100 }), count)
  time("all at once, shuffled", shuffled.filter(i => i < count / 4).map(i => in_order[i]), count)
  time_recovery(shuffled[..count / 4].map(i => Write { offset: i << 30 }))
}
