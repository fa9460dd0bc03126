// A file that has been filled ends up with a few extents, even if it wasn't reserved first.

import directio { FileId, Volume }
import random
import directio/device { Device, Geometry }
import directio/sim_disk { SimDisk }

const block_size = 64

// It has about 10,000 data blocks.
fn new_disk() -> SimDisk {
  SimDisk.new(Geometry { block_size, block_count: 31_000 }, '?', 1)
}

fn write(edit volume: Volume, file: FileId, offset: Int, size: Int) {
  if Device.outstanding() >= 32 { expect volume.wait()?.ending == :written }
  _ = volume.write(file, offset, List.filled(size, u8(1)))
}

fn finish_all(edit volume: Volume) {
  while volume.wait() is some(outcome) { expect outcome.ending == :written }
}

fn most_extents(volume: Volume) -> Int {
  volume.files().map(file => volume.extents(file).size).max() else 0
}

test "four files that are filled in random order don't take turns on the same blocks"
    with Device = new_disk() {
  var volume = Volume.format(), rng = random.new(1)
  for file in 0..4 { volume.create(u32(file)) }
  var blocks = List.filled_by(4 * 2200, i => (u32(i % 4), i / 4))
  rng.shuffle(edit blocks)
  for (file, block) in blocks { write(edit volume, file, block * block_size, block_size) }
  finish_all(edit volume)
  expect most_extents(volume) <= 10
}
