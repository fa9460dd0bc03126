// Helpers for tests that make their requests one at a time.

import directio { Ending, FileId, Volume }
import directio/device { Device, Geometry }
import directio/sim_disk { SimDisk }

// Once it's formatted, it has 3407 free blocks.
pub fn usual_disk() -> SimDisk {
  SimDisk.new(Geometry { block_size: 512, block_count: 4000 }, '?', 1)
}

pub type Mount = writable | read_only

pub fn Mount.run(self) -> Volume {
  match self {
    :writable => Volume.mount()
    :read_only => Volume.mount_read_only()
  }
}

// File 1 has this many of "a", which aren't synced.
pub fn volume_with(size: Int) -> Volume {
  var volume = Volume.format()
  volume.create(1)
  expect write_now(edit volume, 1, 0, "a".repeat(size)) == :written
  volume
}

// File 1 has "hello", which is synced. On the usual disk, that takes blocks 1 and 2 of the log.
pub fn hello_volume() -> Volume {
  var volume = Volume.format()
  volume.create(1)
  expect write_now(edit volume, 1, 0, "hello") == :written and sync_now(edit volume) == :synced
  volume
}

// Appends an "x" to file 1, and syncs it.
pub fn append_and_sync(edit volume: Volume) -> Ending? {
  expect write_now(edit volume, 1, volume.length(1), "x") == :written
  sync_now(edit volume)
}

pub fn write_now(edit volume: Volume, file: FileId, offset: Int, text: Str) -> Ending? {
  _ = volume.write(file, offset, copy text.bytes)
  volume.wait()?.ending
}

pub fn read_now(edit volume: Volume, file: FileId, offset: Int, size: Int) -> Ending? {
  _ = volume.read(file, offset, size)
  volume.wait()?.ending
}

pub fn punch_now(edit volume: Volume, file: FileId, offset: Int, size: Int) -> Ending? {
  _ = volume.punch(file, offset, size)
  volume.wait()?.ending
}

pub fn truncate_now(edit volume: Volume, file: FileId, length: Int) -> Ending? {
  _ = volume.truncate(file, length)
  volume.wait()?.ending
}

pub fn sync_now(edit volume: Volume) -> Ending? {
  _ = volume.sync()
  volume.wait()?.ending
}

// Makes the device's writes durable, without a sync. No command may be in flight.
pub fn flush_device() {
  Device.start_flush(0)
  _ = Device.wait()
}

// How a read that gives this text ends.
pub fn bytes_of(text: Str) -> Ending { :bytes(copy text.bytes) }

pub fn zeros(count: Int) -> Text { "\0".repeat(count) }

// Waits for all the requests in progress, and returns how they ended.
pub fn drain(edit volume: Volume) -> List<Ending> {
  var endings = List<Ending>()
  while volume.wait() is some(outcome) { endings.push(outcome.ending) }
  endings
}

// A letter for each block up to a file's last: w if it's written, u if it isn't, and . for a hole.
pub fn picture(volume: Volume, file: FileId) -> Text {
  var letters = ""
  for extent in volume.extents(file) {
    letters.add(".".repeat(extent.file_block - letters.size))
    letters.add((if extent.is_written { "w" } else { "u" }).repeat(extent.count))
  }

  letters
}
