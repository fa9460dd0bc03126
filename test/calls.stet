// Helpers for the tests and the scripts. It isn't a .tests file, since a script can't import one.

import directio { Ending, FileId, Volume }
import directio/device { Device, Geometry }
import directio/sim_disk { SimDisk }

// The disk is full of "?". With the usual shape, it has 3407 free blocks once it's formatted.
pub fn new_disk(block_size: Int = 512, block_count: Int = 4000, seed: Int = 1) -> SimDisk {
  SimDisk.new(Geometry { block_size, block_count }, '?', seed)
}

pub type Mount = writable | read_only

pub fn Mount.run(self) -> Volume {
  match self {
    :writable => Volume.mount()
    :read_only => Volume.mount_read_only()
  }
}

// This and the next four submit a request and wait for it. No other may be in progress.
pub fn write_now(edit volume: Volume, file: FileId, offset: Int, text: Str) -> Ending? {
  _ = volume.write(file, offset, copy text.bytes)
  volume.wait()?.ending
}

pub fn read_now(edit volume: Volume, file: FileId, offset: Int, size: Int) -> Ending? {
  _ = volume.read(file, offset, size)
  volume.wait()?.ending
}

pub fn punch_now(edit volume: Volume, file: FileId, offset: Int, size: Int) -> Ending? {
  _ = volume.punch(file, offset, size)
  volume.wait()?.ending
}

pub fn truncate_now(edit volume: Volume, file: FileId, length: Int) -> Ending? {
  _ = volume.truncate(file, length)
  volume.wait()?.ending
}

pub fn sync_now(edit volume: Volume) -> Ending? {
  _ = volume.sync()
  volume.wait()?.ending
}

// Makes the device's writes durable, without a sync. No command may be in flight.
pub fn flush_device() {
  Device.start_flush(0)
  _ = Device.wait()
}

// How a read that gives this text ends.
pub fn bytes_of(text: Str) -> Ending { :bytes(copy text.bytes) }

pub fn zeros(count: Int) -> Text { "\0".repeat(count) }

// Waits for all the requests in progress, and returns how they ended.
pub fn drain(edit volume: Volume) -> List<Ending> {
  var endings = List<Ending>()
  while volume.wait() is some(outcome) { endings.push(outcome.ending) }
  endings
}

// Waits for the writes, punches and truncates in progress, which all have to succeed.
pub fn finish_writes(edit volume: Volume) {
  if drain(edit volume).any(ending => ending != :written) {
    panic("a request didn't end as written")
  }
}

// A letter for each block up to a file's last: w if it's written, u if it isn't, and . for a hole.
pub fn picture(volume: Volume, file: FileId) -> Text {
  var letters = ""
  for extent in volume.extents(file) {
    letters.add(".".repeat(extent.file_block - letters.size))
    letters.add((if extent.is_written { "w" } else { "u" }).repeat(extent.count))
  }

  letters
}
