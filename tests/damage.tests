// Mounting a device on which some of the files' blocks can't be read or written.

import directio { FileId, Volume }
import random
import directio/device { Device }
import ../test/calls {
  bytes_of, flush_device, picture, punch_now, read_now, sync_now, truncate_now, write_now, zeros,
}
import ./faulty { FaultyDisk }
import ./volumes { two_synced_files }

fn device_block(volume: Volume, file: FileId, block: Int) -> Int {
  extent = volume.extents(file).first_where(each => each.file_block + each.count > block)
    else panic("the file has that block")
  extent.device_block + block - extent.file_block
}

// File 1's second block can't be read.
fn disk_with_bad_block() -> FaultyDisk {
  var device = FaultyDisk.new()
  bad_block = with Device = edit device { device_block(two_synced_files(), 1, 1) }
  device.disk.crash()
  device.unreadable.add(bad_block)
  device.tries.clear()
  device
}

test "a last block that can't be read shuts out no file" with Device = disk_with_bad_block() {
  var volume = Volume.mount()
  expect volume.files() == [1, 2] and volume.damaged_files() == [1] and volume.length(1) == 600
  expect Device.tries.count(command => Device.unreadable.has(command.block)) == 5
  expect read_now(edit volume, 1, 0, 512) == bytes_of("a".repeat(512))
  expect read_now(edit volume, 1, 0, 600) == :failed
  expect write_now(edit volume, 2, 5, "!") == :written
  expect read_now(edit volume, 2, 0, 99) == bytes_of("hello!")
}

test "a damaged file can't grow until it's removed" with Device = disk_with_bad_block() {
  var volume = Volume.mount()
  free = volume.free_blocks()
  expect write_now(edit volume, 1, 600, "x") fails :damaged_file
  expect write_now(edit volume, 1, 599, "xy") fails :damaged_file
  expect write_now(edit volume, 1, 5000, "x") fails :damaged_file
  expect volume.free_blocks() == free
  expect write_now(edit volume, 1, 0, "b") == :written
  expect write_now(edit volume, 1, 5000, "") == :written

  volume.remove(1)
  volume.create(1)
  expect volume.damaged_files() == []
  expect write_now(edit volume, 1, 0, "new") == :written
}

test "damaged_file comes after out_of_range and before no_space"
    with Device = disk_with_bad_block() {
  var volume = Volume.mount()
  volume.reserve(1, 1024, volume.free_blocks() * 512)
  expect write_now(edit volume, 1, 1 << 56, "x") fails :out_of_range
  expect write_now(edit volume, 1, 1 << 55, "x") fails :damaged_file
  expect write_now(edit volume, 2, 1 << 55, "x") fails :no_space
}

test "a file stays damaged when its block comes right, or its removal is refused"
    with Device = disk_with_bad_block() {
  var volume = Volume.mount()
  Device.unreadable.clear()
  _ = volume.write(1, 512, List.filled(88, u8('b')))
  expect volume.remove(1) fails :file_busy
  expect volume.wait()?.ending == :written and sync_now(edit volume) == :synced
  expect volume.damaged_files() == [1] and write_now(edit volume, 1, 600, "x") fails :damaged_file
}

test "a truncate ends a file's damage only if it succeeds" with Device = disk_with_bad_block() {
  var volume = Volume.mount()
  expect truncate_now(edit volume, 1, 550) == :failed and volume.damaged_files() == [1]
  expect truncate_now(edit volume, 1, 512) == :written and volume.damaged_files() == []
  expect write_now(edit volume, 1, 520, "x") == :written

  // The file has taken its bad block again.
  expect read_now(edit volume, 1, 511, 10) == :failed
  Device.unreadable.clear()
  expect read_now(edit volume, 1, 511, 10) == bytes_of("a" + zeros(8) + "x")
}

test "a damaged file can be punched, and stays damaged" with Device = disk_with_bad_block() {
  var volume = Volume.mount()
  expect punch_now(edit volume, 1, 2, 1022) == :written and volume.damaged_files() == [1]
  expect read_now(edit volume, 1, 0, 999) == bytes_of("aa" + zeros(598))
  expect write_now(edit volume, 1, 600, "x") fails :damaged_file
  expect volume.extend(1, 601) fails :damaged_file
  expect truncate_now(edit volume, 1, 600) == :written and volume.damaged_files() == []
}

test "file_busy comes before damaged_file" with Device = disk_with_bad_block() {
  var volume = Volume.mount()
  _ = volume.truncate(1, 550)
  expect write_now(edit volume, 1, 600, "x") fails :file_busy
  expect volume.extend(1, 601) fails :file_busy
}

test "an extend can't lengthen a damaged file until it's truncated"
    with Device = disk_with_bad_block() {
  var volume = Volume.mount()
  expect volume.extend(1, each(601, 1024, 1 << 56)) fails :damaged_file
  expect volume.extend(1, (1 << 56) + 1) fails :out_of_range
  volume.extend(1, each(0, 600))
  volume.extend(2, 601)
  expect volume.length(1) == 600 and volume.length(2) == 601 and volume.damaged_files() == [1]

  Device.unreadable.clear()
  expect truncate_now(edit volume, 1, 600) == :written
  volume.extend(1, 1024)
  expect read_now(edit volume, 1, 0, 9999) == bytes_of("a".repeat(600) + zeros(424))
}

test "a last block that can't be zeroed hides its tail until a later mount can"
    with Device = FaultyDisk.new() {
  var volume = two_synced_files()
  bad_block = device_block(volume, 1, 1)
  expect write_now(edit volume, 1, 600, "z".repeat(100)) == :written

  // The device keeps those bytes, though the volume never syncs.
  flush_device()
  Device.disk.crash()
  Device.unwritable.add(bad_block)
  volume = Volume.mount()
  expect volume.damaged_files() == [1]
  expect volume.length(1) == 600 and Device.disk.contents[bad_block * 512 + 88] == 'z'
  expect sync_now(edit volume) == :synced

  Device.disk.crash()
  Device.unwritable.clear()
  volume = Volume.mount()
  expect volume.damaged_files() == []
  expect write_now(edit volume, 1, 1000, "x") == :written
  expect read_now(edit volume, 1, 598, 4) == :bytes(['a', 'a', 0, 0])
}

const small_block = 64

// Makes some of each file's blocks bad. Returns the files that have none.
fn spoil_blocks(edit device: FaultyDisk, volume: Volume, edit rng: random.Rng) -> List<FileId> {
  var healthy = List<FileId>()
  for file in volume.files() {
    if rng.chance(0.3) {
      healthy.push(file)
      continue
    }

    for extent in volume.extents(file) {
      for block in extent.device_block..extent.device_block + extent.count {
        if rng.chance(0.25) { device.unreadable.add(block) }
        if rng.chance(0.5) { device.unwritable.add(block) }
      }
    }
  }

  healthy
}

fn is_owned(volume: Volume, block: Int) -> Bool {
  volume.files()
    .flat_map(file => volume.extents(file))
    .any(extent => extent.device_block <= block < extent.device_block + extent.count)
}

// A mount has to read a last block that's partly used, and to write it unless the rest is zeros.
fn is_damaged(device: FaultyDisk, volume: Volume, file: FileId, length: Int) -> Bool {
  if length % small_block == 0 { return false }
  block = device_block(volume, file, length / small_block)
  tail = device.disk.contents.chunk(block, small_block)[length % small_block..]
  device.unreadable.has(block) or (device.unwritable.has(block) and tail.any(byte => byte != 0))
}

// Extends a file a little or writes a little way past its end, and brings its plain copy up to
// date.
fn grow(edit volume: Volume, file: FileId, edit plain: List<u8>, edit rng: random.Rng) {
  gap = if rng.chance(0.2) { small_block - 1 - plain.size % small_block } else { rng.below(100) }
  if rng.chance(0.3) {
    volume.extend(file, plain.size + gap + 1)
    plain.grow_by(gap + 1, 0)
    return
  }

  ending = write_now(edit volume, file, plain.size + gap, "a")
  expect ending == :written
  plain.grow_by(gap, 0)
  plain.push('a')
}

test "whichever data blocks go bad, the other files work, and no unsynced tail shows" (seed: Int) {
  var rng = random.new(seed), device = FaultyDisk.new(small_block, block_count: 300, seed)
  var plain = List.filled(4, List<u8>())
  var volume = with Device = edit device { Volume.format(max_files: 4) }
  var damaged = List<FileId>()
  for file in reverse 0..4 { volume.create(u32(file)) }

  for _ in 0..6 {
    // The files whose last blocks are written as of the sync. An extend may leave a hole there.
    var ending_in_data = List<FileId>()
    with Device = edit device {
      for file in volume.files() {
        if damaged.has(file) {
          expect grow(edit volume, file, edit plain[file], edit rng) fails :damaged_file
        } else {
          grow(edit volume, file, edit plain[file], edit rng)
        }

        expect read_now(edit volume, file, 0, 9999) == :bytes(plain[file])
      }

      expect sync_now(edit volume) == :synced
      ending_in_data = volume.files()
        .filter(file => picture(volume, file).get(plain[file].size / small_block) == 'w')
      for file in volume.files().filter(file => not damaged.has(file)) {
        tail = "z".repeat(rng.below(100))
        expect write_now(edit volume, file, plain[file].size, tail) == :written
      }
    }

    if rng.chance(0.7) { device.disk.crash() }
    healthy = spoil_blocks(edit device, volume, edit rng)
    damaged = ending_in_data.filter(file => is_damaged(device, volume, file, plain[file].size))
    with Device = edit device {
      volume = Volume.mount()
      expect volume.damaged_files() == damaged
      expect volume.files().map(file => volume.length(file)) == plain.map(bytes => bytes.size)

      // The crash freed the unsynced tails' blocks, and a healthy file may be given one of them.
      Device.unreadable.retain(block => is_owned(volume, block))
      Device.unwritable.retain(block => is_owned(volume, block))
      for file in healthy {
        grow(edit volume, file, edit plain[file], edit rng)
        expect read_now(edit volume, file, 0, 9999) == :bytes(plain[file])
      }

      expect sync_now(edit volume) == :synced
    }

    // The blocks come right while the volume is still mounted, so whatever they hold could show.
    device.unreadable.clear()
    device.unwritable.clear()
  }
}
