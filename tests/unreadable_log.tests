// Mounting when some of the log's blocks can't be read.

import directio { StartError, Volume }
import directio/device { Device }
import ./calls { Mount, append_and_sync, bytes_of, hello_volume, read_now }
import ./faulty { FaultyDisk }

// Appends to the hello volume, with a sync each time, and then crashes.
fn crashed_disk(append_count: Int) -> FaultyDisk {
  var device = FaultyDisk.new()
  with Device = edit device {
    var volume = hello_volume()
    for _ in 0..append_count { expect append_and_sync(edit volume) == :synced }
  }

  device.disk.crash()
  device
}

// Mounts a copy of the device with these blocks unreadable, and returns none if that fails.
// Otherwise it returns what file 1 holds.
fn text_without(blocks: [Int], device: FaultyDisk, mount: Mount) -> Text? {
  with Device = FaultyDisk { ..device, unreadable: Set.of(blocks) } {
    var volume = mount.run() catch StartError(:device_failed) { return none }
    :bytes(bytes) = read_now(edit volume, 1, 0, 9999) else panic("only the log is unreadable")
    bytes.utf8_lossy()
  }
}

test "of a short log's 592 blocks, just four can stop a mount" {
  set_time_limit(120s)
  (device, mount) = (crashed_disk(0), each(Mount.all))
  for block in 1..=592 {
    expect text_without([block], device, mount)
      == if block is 1 | 2 | 3 | 297 { none } else { some("hello") }
  }
}

test "a mount doesn't need the older half of the log, beyond its first block" {
  (device, mount) = (crashed_disk(400), each(Mount.all))
  for block in [200, 404, 500] {
    expect text_without([block], device, mount) == "hello" + "x".repeat(400)
  }

  for block in [1, 350, 403] { expect text_without([block], device, mount) is none }
}
