// Writing or reserving a block that its file has given back, before a sync has freed it.

import directio { Volume }
import directio/device { Device }
import directio/sim_disk { SimDisk }
import ../test/calls {
  bytes_of, drain, flush_device, new_disk, picture, punch_now, read_now, sync_now, truncate_now,
  write_now, zeros,
}
import ./volumes { volume_with }

with Device = new_disk()

fn large_disk() -> SimDisk { new_disk(block_count: 40_000) }

fn write_blocks(edit volume: Volume, file: u32, block: Int, count: Int) {
  expect write_now(edit volume, file, 512 * block, "a".repeat(512 * count)) == :written
}

// File 1 has 2000 blocks.
fn expect_nothing_cut_up(edit volume: Volume) {
  volume.create(2)
  for block in 0..10_000 { write_blocks(edit volume, 2, block, 1) }
  expect volume.files().map(file => volume.extents(file).size) == [1, 1]
  expect volume.free_blocks() == 23_171
}

test "a database that punches pages and reuses them keeps one extent" with Device = large_disk() {
  var volume = volume_with(0)
  volume.reserve(1, 0, 2000 * 512)
  write_blocks(edit volume, 1, 0, 2000)
  expect sync_now(edit volume) == :synced
  for i in 0..1000 {
    block = i * 7919 % 2000
    expect punch_now(edit volume, 1, 512 * block, 512) == :written
    write_blocks(edit volume, 1, block, 1)
    expect sync_now(edit volume) == :synced
  }

  expect_nothing_cut_up(edit volume)
}

test "a log that takes back its last record keeps one extent" with Device = large_disk() {
  var volume = volume_with(0)
  for i in 0..1000 {
    write_blocks(edit volume, 1, 2 * i, 3)
    expect truncate_now(edit volume, 1, 512 * (2 * i + 2)) == :written
  }

  expect sync_now(edit volume) == :synced
  expect_nothing_cut_up(edit volume)
}

test "on a full volume, only the file that gave a block back can take it again" {
  var volume = volume_with(1024)
  volume.create(2)
  volume.reserve(2, 0, 1_743_360)
  expect volume.free_blocks() == 0 and sync_now(edit volume) == :synced
  expect punch_now(edit volume, 1, 0, 512) == :written
  expect volume.write(2, 1_743_360, ['x']) fails :no_space
  expect write_now(edit volume, 1, 10, "x") == :written and sync_now(edit volume) == :synced

  Device.crash()
  volume = Volume.mount()
  expect volume.free_blocks() == 0 and volume.extents(1).size == 1
  expect read_now(edit volume, 1, 0, 9999)
    == bytes_of(zeros(10) + "x" + zeros(501) + "a".repeat(512))

  expect punch_now(edit volume, 1, 0, 512) == :written
  volume.remove(1)
  volume.create(1)
  expect volume.write(1, 0, ['x']) fails :no_space
}

test "a block that's taken again is unwritten, and a sync in progress doesn't free it" {
  var volume = volume_with(1536)
  expect punch_now(edit volume, 1, 0, 1536) == :written
  _ = volume.sync()
  volume.reserve(1, 0, 1024)
  expect picture(volume, 1) == "uu" and volume.free_blocks() == 3404

  // Only a later sync frees the one that's given back again.
  _ = volume.punch(1, 512, 512)
  expect drain(edit volume) == [:written, :synced] and volume.free_blocks() == 3405
  expect sync_now(edit volume) == :synced and volume.free_blocks() == 3406

  Device.crash()
  volume = Volume.mount()
  expect picture(volume, 1) == "u" and read_now(edit volume, 1, 0, 9999) == bytes_of(zeros(1536))
}

test "new blocks are placed in line with the ones that the same write takes again" {
  var volume = volume_with(3 * 512)
  expect punch_now(edit volume, 1, 0, 512) == :written and sync_now(edit volume) == :synced
  expect punch_now(edit volume, 1, 512, 512) == :written
  write_blocks(edit volume, 1, 0, 2)
  expect volume.extents(1).size == 1 and volume.free_blocks() == 3404
}

test "an emptied file takes its old extents again, unless a sync has freed them" {
  var volume = volume_with(0)
  volume.create(2)
  volume.reserve(2, 0, 1_744_384)
  expect volume.free_blocks() == 0
  for block in [0, 2, 4] {
    expect punch_now(edit volume, 2, 512 * block, 512) == :written
  }

  expect sync_now(edit volume) == :synced
  volume.reserve(1, 0, 1536)
  expect volume.extents(1).size == 3
  volume.remove(2)
  expect sync_now(edit volume) == :synced

  (has_sync, extent_count) = each((false, 3), (true, 1))
  expect truncate_now(edit volume, 1, 0) == :written
  if has_sync { expect sync_now(edit volume) == :synced }
  volume.reserve(1, 0, 1536)
  expect volume.extents(1).size == extent_count and volume.free_blocks() == 3404
}

test "a crash that undoes a punch can show a later write, unless a sync came between" {
  var volume = volume_with(1000)
  expect sync_now(edit volume) == :synced and punch_now(edit volume, 1, 0, 512) == :written
  (has_sync, first_block) = each((false, zeros(10) + "x" + zeros(501)), (true, zeros(512)))
  if has_sync { expect sync_now(edit volume) == :synced }
  expect write_now(edit volume, 1, 10, "x") == :written
  flush_device()

  Device.crash()
  volume = Volume.mount()
  expect read_now(edit volume, 1, 0, 9999) == bytes_of(first_block + "a".repeat(488))
}
