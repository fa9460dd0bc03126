// Logs that take several commands to read or wipe, as they do on a device of real size. A command
// takes up to 256 blocks.

import directio { StartError, Volume }
import directio/device { Device }
import ../test/calls { finish_writes, new_disk, read_now, sync_now }

const block_size = 128
const block_count = 3000

// Each half of its log has 601 blocks, and each of those holds three records.
with Device = new_disk(block_size, block_count)

// Each commit after the format's own takes one block of the log.
fn sync_each_byte(commit_count: Int) -> List<u8> {
  var volume = Volume.format(max_files: 4)
  volume.create(1)
  bytes = List.filled_by(commit_count, i => u8(1 + i % 50))
  for at, byte in bytes {
    _ = volume.write(1, at, [byte])
    finish_writes(edit volume)
    expect sync_now(edit volume) == :synced
  }

  bytes
}

test "every commit survives, wherever in a half the log ends" {
  bytes = sync_each_byte(each(253, 254, 255, 256, 510, 511, 512, 599, 600, 601, 900))
  Device.crash()
  var mounted = Volume.mount()
  expect read_now(edit mounted, 1, 0, 9999) == :bytes(bytes)
}

test "a snapshot that fills a half survives, in either half" {
  var volume = Volume.format(max_files: 4)
  volume.create(1)
  count = volume.free_blocks()
  for i in 0..count { _ = volume.write(1, i << 30, [u8(1 + i % 50)]) }
  finish_writes(edit volume)
  expect sync_now(edit volume) == :synced
  extents = volume.extents(1)
  expect extents.size == count and count > 3 * 512

  // Each mount writes a snapshot to the other half, and a sync then makes the older one stale.
  for file in 2..5 {
    Device.crash()
    volume = Volume.mount()
    expect volume.extents(1) == extents and volume.files().size == file - 1
    volume.create(u32(file))
    expect sync_now(edit volume) == :synced
  }

  for i in 0..count {
    expect read_now(edit volume, 1, i << 30, 1) == :bytes([u8(1 + i % 50)])
  }
}

test "a mount that can't read all of a long log fails, and loses nothing"
    with Device = new_disk(block_size, block_count, seed: each(0..20)) {
  bytes = sync_each_byte(520)
  Device.failure_rate = 0.79  // 30% of commands fail all five of their tries.
  loop {
    Device.crash()
    var mounted = Volume.mount() catch StartError(:device_failed) { continue }
    Device.failure_rate = 0.0
    expect read_now(edit mounted, 1, 0, 9999) == :bytes(bytes)
    break
  }
}

test "formatting again wipes both halves of a long log" {
  _ = sync_each_byte(1)
  _ = Volume.mount()
  _ = Volume.format(max_files: 4)
  Device.crash()
  expect Volume.mount().files() == []
}
