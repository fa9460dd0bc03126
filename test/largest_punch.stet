// Punches and truncates the whole of the longest file, when it has 200,000 extents, and takes
// its blocks again.

import directio { Volume }
import directio/device { Device }
import ./calls { finish_writes, new_disk, sync_now }

const count = 200_000

fn main() {
  var disk = new_disk(block_size: 128, block_count: 2 * count)
  with Device = edit disk {
    var volume = Volume.format()
    volume.create(1)
    all = volume.free_blocks()
    for is_punch in [true, false] {
      for i in 0..count { _ = volume.write(1, (1 << 56) - 1 - (i << 38), ['x']) }

      // This would take many minutes if each one looked at the writes on earlier blocks.
      if not is_punch {
        for _ in 0..count { _ = volume.truncate(1, 1 << 56) }
      }

      finish_writes(edit volume)
      if sync_now(edit volume) != :synced { panic("the sync failed") }
      if volume.extents(1).size != count { panic("the file hasn't an extent for each write") }
      if Volume.mount_read_only().extents(1).size != count { panic("a read-only mount lost some") }

      // This would take many minutes if each write searched all that was given back.
      (extents, free) = (volume.extents(1), volume.free_blocks())
      _ = volume.punch(1, 0, 1 << 56)
      for i in 0..count { _ = volume.write(1, (1 << 56) - 1 - (i << 38), ['y']) }
      finish_writes(edit volume)
      if volume.extents(1) != extents or volume.free_blocks() != free {
        panic("the file didn't take its blocks again")
      }

      _ = if is_punch { volume.punch(1, 0, 1 << 56) } else { volume.truncate(1, 0) }
      if Device.outstanding() > 0 { panic("giving whole blocks back took a command") }
      finish_writes(edit volume)
      if sync_now(edit volume) != :synced { panic("the sync failed") }
      volume = Volume.mount()
      if volume.free_blocks() != all { panic("some blocks weren't freed") }
      if volume.length(1) != (if is_punch { 1 << 56 } else { 0 }) { panic("the length is wrong") }
    }
  }
}
