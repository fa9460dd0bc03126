// Requests that wait for their outcomes, for tests that make one at a time.

import directio { Ending, FileId, Volume }

pub fn write_now(edit volume: Volume, file: FileId, offset: Int, text: Str) -> Ending? {
  _ = volume.write(file, offset, copy text.bytes)
  volume.wait()?.ending
}

pub fn read_now(edit volume: Volume, file: FileId, offset: Int, size: Int) -> Ending? {
  _ = volume.read(file, offset, size)
  volume.wait()?.ending
}

pub fn sync_now(edit volume: Volume) -> Ending? {
  _ = volume.sync()
  volume.wait()?.ending
}

// How a read that gives this text ends.
pub fn bytes_of(text: Str) -> Ending { :bytes(copy text.bytes) }
