// Mounting a device on which some of the files' blocks can't be read or written.

import directio { FileId, Volume }
import directio/device { Device }
import ./calls { bytes_of, read_now, sync_now, write_now }
import ./faulty { FaultyDisk }

fn device_block(volume: Volume, file: FileId, block: Int) -> Int {
  extent = volume.extents(file).first_where(each => each.file_block + each.count > block)
    else panic("the file has that block")
  extent.device_block + block - extent.file_block
}

// File 1 has 600 bytes of "a", and file 2 has "hello". Both are synced.
fn with_two_files() -> Volume {
  var volume = Volume.format()
  volume.create(1)
  volume.create(2)
  expect write_now(edit volume, 1, 0, "a".repeat(600)) == :written
  expect write_now(edit volume, 2, 0, "hello") == :written
  expect sync_now(edit volume) == :synced
  volume
}

test "a last block that can't be read shuts out no file" with Device = FaultyDisk.new() {
  bad_block = device_block(with_two_files(), 1, 1)
  Device.disk.crash()
  Device.unreadable.add(bad_block)

  var volume = Volume.mount()
  expect volume.files() == [1, 2] and volume.length(1) == 600
  expect read_now(edit volume, 1, 0, 512) == bytes_of("a".repeat(512))
  expect read_now(edit volume, 1, 0, 600) == :failed
  expect write_now(edit volume, 2, 5, "!") == :written
  expect read_now(edit volume, 2, 0, 99) == bytes_of("hello!")
}

test "a last block that can't be zeroed hides its tail until a later mount can"
    with Device = FaultyDisk.new() {
  var volume = with_two_files()
  bad_block = device_block(volume, 1, 1)
  expect write_now(edit volume, 1, 600, "z".repeat(100)) == :written

  // The device keeps those bytes, though the volume never syncs.
  Device.start_flush(0)
  _ = Device.wait()
  Device.disk.crash()
  Device.unwritable.add(bad_block)
  volume = Volume.mount()
  expect volume.length(1) == 600 and Device.disk.contents[bad_block * 512 + 88] == 'z'
  expect sync_now(edit volume) == :synced

  Device.disk.crash()
  Device.unwritable.clear()
  volume = Volume.mount()
  expect write_now(edit volume, 1, 1000, "x") == :written
  expect read_now(edit volume, 1, 598, 4) == :bytes(['a', 'a', 0, 0])
}
