// Volumes that several tests start from. Each is formatted on the present device.

import directio { Ending, Volume }
import ../test/calls { sync_now, write_now }

// File 1 has this many of "a", which aren't synced.
pub fn volume_with(size: Int) -> Volume {
  var volume = Volume.format()
  volume.create(1)
  expect write_now(edit volume, 1, 0, "a".repeat(size)) == :written
  volume
}

// File 1 is as above, and file 2 is empty.
pub fn two_files(size: Int) -> Volume {
  var volume = volume_with(size)
  volume.create(2)
  volume
}

// File 1 has 600 of "a", and file 2 has "hello". Both are synced.
pub fn two_synced_files() -> Volume {
  var volume = two_files(600)
  expect write_now(edit volume, 2, 0, "hello") == :written and sync_now(edit volume) == :synced
  volume
}

// File 1 has "hello", which is synced. On the usual disk, that takes blocks 1 and 2 of the log.
pub fn hello_volume() -> Volume {
  var volume = Volume.format()
  volume.create(1)
  expect write_now(edit volume, 1, 0, "hello") == :written and sync_now(edit volume) == :synced
  volume
}

// Appends an "x" to file 1, and syncs it.
pub fn append_and_sync(edit volume: Volume) -> Ending? {
  expect write_now(edit volume, 1, volume.length(1), "x") == :written
  sync_now(edit volume)
}
