// Mounting a device that has changed its number or size of blocks since it was formatted.

import directio { StartError, Volume }
import random
import directio/device { Device, Geometry }
import ../test/calls { Mount, bytes_of, new_disk, read_now }
import ./faulty { FaultyDisk }
import ./volumes { hello_volume }

// A device of this shape, which starts with as many of these bytes as fit.
fn device_with(contents: [u8], block_size: Int, block_count: Int) -> FaultyDisk {
  var device = FaultyDisk.new(block_size, block_count), bytes = copy contents
  bytes.grow_to(block_size * block_count, '?')
  bytes.truncate(block_size * block_count)
  with Device = edit device {
    Device.start_write(0, 0, bytes)
    _ = Device.wait()
  }

  device.plan([])
  device
}

test "a device that has grown, shrunk or changed its block size doesn't look blank" {
  var disk = new_disk()
  _ = with Device = edit disk { hello_volume() }
  mount = each(Mount.all)
  (block_size, block_count) = each((512, 4001), (512, 3999), (1024, 2000))
  var resized = device_with(disk.contents, block_size, block_count)
  before = copy resized.disk.contents
  with Device = edit resized { expect mount.run() fails StartError.wrong_size }
  expect resized.disk.contents == before

  with Device = device_with(resized.disk.contents, 512, 4000) {
    var volume = mount.run()
    expect read_now(edit volume, 1, 0, 99) == bytes_of("hello")
  }
}

test "a device that was never formatted isn't a volume" with Device = new_disk() {
  expect each(Mount.all).run() fails StartError.not_a_volume
}

// Some are too small for any volume, and more are too small for the one that was formatted.
fn draw_geometry(edit rng: random.Rng) -> Geometry {
  Geometry {
    block_size: [40, 63, 64, 65, 101, 128, 512, 4096][rng.below(8)],
    block_count: rng.below(if rng.chance(0.3) { 8 } else { 60 }),
  }
}

test "a volume is only taken for a blank device if no volume could fit there" (seed: Int) {
  var rng = random.new(seed)
  formatted = draw_geometry(edit rng)
  var disk = new_disk(formatted.block_size, formatted.block_count)
  _ = with Device = edit disk { Volume.format(u32(rng.below(20))) } catch StartError(:too_small) {
    return
  }

  drawn = draw_geometry(edit rng)
  now = each(
    drawn,
    Geometry { ..drawn, block_size: formatted.block_size },
    Geometry { ..drawn, block_count: formatted.block_count },
  )
  if now == formatted or now.block_count == 0 { return }
  var resized = device_with(disk.contents, now.block_size, now.block_count), blank = copy resized
  var expected = StartError.wrong_size
  _ = with Device = edit blank { Volume.format(max_files: 0) } catch StartError(:too_small) {
    expected = :not_a_volume
  }

  with Device = edit resized { expect each(Mount.all).run() fails StartError(expected) }
  expect resized.tries.all(command => command.kind is :reading)
}
