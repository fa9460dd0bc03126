// Logs that take several commands to read or wipe, as they do on a device of real size. Startup
// handles 256 blocks at a time.

import directio { StartError, Volume }
import directio/device { Device, Geometry }
import directio/sim_disk { SimDisk }

const block_size = 128

// Each half of its log has 601 blocks, and each of those holds three records.
fn new_disk(seed: Int = 1) -> SimDisk {
  SimDisk.new(Geometry { block_size, block_count: 3000 }, '?', seed)
}

fn finish_all(edit volume: Volume) {
  while volume.wait() is some(outcome) { expect outcome.ending != :failed }
}

fn sync(edit volume: Volume) {
  finish_all(edit volume)
  _ = volume.sync()
  finish_all(edit volume)
}

fn contents(edit volume: Volume, offset: Int, size: Int) -> List<u8> {
  _ = volume.read(1, offset, size)
  :bytes(bytes) = volume.wait()?.ending else panic("the disk isn't failing")
  bytes
}

// Each commit after the format's own takes one block of the log.
fn append_and_sync(commit_count: Int) -> List<u8> {
  var volume = Volume.format(max_files: 4)
  volume.create(1)
  bytes = List.filled_by(commit_count, i => u8(1 + i % 50))
  for at, byte in bytes {
    _ = volume.write(1, at, [byte])
    sync(edit volume)
  }

  bytes
}

test "every commit survives, wherever in a half the log ends" with Device = new_disk() {
  bytes = append_and_sync(each(253, 254, 255, 256, 510, 511, 512, 599, 600, 601, 900))
  Device.crash()
  var mounted = Volume.mount()
  expect contents(edit mounted, 0, 9999) == bytes
}

test "a snapshot that fills a half survives, in either half" with Device = new_disk() {
  var volume = Volume.format(max_files: 4)
  volume.create(1)
  count = volume.free_blocks()
  for i in 0..count { _ = volume.write(1, i << 30, [u8(1 + i % 50)]) }
  sync(edit volume)
  extents = volume.extents(1)
  expect extents.size == count and count > 3 * 512

  // Each mount writes a snapshot to the other half, and a sync then makes the older one stale.
  for file in 2..5 {
    Device.crash()
    volume = Volume.mount()
    expect volume.extents(1) == extents and volume.files().size == file - 1
    volume.create(u32(file))
    sync(edit volume)
  }

  for i in 0..count { expect contents(edit volume, i << 30, 1) == [u8(1 + i % 50)] }
}

test "a mount that can't read all of a long log fails, and loses nothing"
    with Device = new_disk(each(0..20)) {
  bytes = append_and_sync(520)
  Device.failure_rate = 0.79  // 30% of commands fail all five of their tries.
  loop {
    Device.crash()
    var mounted = Volume.mount() catch StartError(:device_failed) { continue }
    Device.failure_rate = 0.0
    expect contents(edit mounted, 0, 9999) == bytes
    break
  }
}

test "formatting again wipes both halves of a long log" with Device = new_disk() {
  _ = append_and_sync(1)
  _ = Volume.mount()
  _ = Volume.format(max_files: 4)
  Device.crash()
  expect Volume.mount().files() == []
}
