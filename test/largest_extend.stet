// Extends a file a million times, up to the greatest length, when it has 200,000 extents and a
// write in flight for each.

import directio { Volume }
import directio/device { Device }
import ./calls { finish_writes, new_disk, sync_now }

const count = 200_000

fn main() {
  var disk = new_disk(block_size: 128, block_count: 2 * count)
  with Device = edit disk {
    var volume = Volume.format()
    volume.create(1)
    for i in 0..count { _ = volume.write(1, i << 38, ['x']) }

    // This would take many minutes if each one looked at the extents or the writes.
    for i in 1..=1 << 20 { volume.extend(1, i << 36) }
    if Device.outstanding() != count { panic("an extend took a command") }
    finish_writes(edit volume)
    if sync_now(edit volume) != :synced { panic("the sync failed") }
  }

  disk.crash()
  with Device = edit disk {
    volume = Volume.mount()
    if volume.length(1) != 1 << 56 { panic("the length is wrong") }
    if volume.extents(1).sum(extent => extent.count) != count { panic("an extend took a block") }
  }
}
