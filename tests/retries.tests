// Mounting and formatting on a device that fails some of its commands.

import directio { Volume }
import directio/device { Device, Geometry }
import directio/sim_disk { SimDisk }
import ./calls { bytes_of, read_now, sync_now, write_now }

fn new_disk(block_size: Int = 512, block_count: Int = 4000) -> SimDisk {
  SimDisk.new(Geometry { block_size, block_count }, '?', 1)
}

fn sync_small_files() {
  var volume = Volume.format()
  for file in 0..1000 {
    volume.create(u32(file))
    expect write_now(edit volume, u32(file), 0, file.zero_pad(5)) == :written
  }

  expect sync_now(edit volume) == :synced
}

fn expect_small_files(edit volume: Volume) {
  for file in 0..1000 {
    expect read_now(edit volume, u32(file), 0, 99) == bytes_of(file.zero_pad(5))
  }
}

test "a volume with 1000 files mounts every time, when 1% of commands fail"
    with Device = new_disk() {
  set_time_limit(120s)
  sync_small_files()
  for round in 1..=200 {
    Device.failure_rate = 0.01
    Device.crash()
    var volume = Volume.mount()
    Device.failure_rate = 0.0
    if round == 200 { expect_small_files(edit volume) }
  }
}

test "a large device is formatted every time, when 1% of commands fail"
    with Device = new_disk(block_size: 64, block_count: 100_000) {
  set_time_limit(120s)
  Device.failure_rate = 0.01
  for _ in 0..10 { expect Volume.format().files() == [] }
}
