// Lengthening a file without writing to it, alone and among requests.

import directio { Volume }
import directio/device { Device }
import ../test/calls {
  bytes_of, drain, new_disk, picture, read_now, sync_now, truncate_now, write_now, zeros,
}
import ./volumes { two_files }

with Device = new_disk()

test "an extend sends no command and takes no block, and the added part reads as zeros" {
  var volume = two_files(0)
  expect write_now(edit volume, 1, 0, "hello") == :written
  volume.extend(1, 1_000_000)
  expect volume.length(1) == 1_000_000 and Device.outstanding() == 0 and volume.poll() is none
  expect volume.free_blocks() == 3406 and picture(volume, 1) == "w"
  expect read_now(edit volume, 1, 3, 4) == bytes_of("lo" + zeros(2))
  expect read_now(edit volume, 1, 999_998, 10) == bytes_of(zeros(2))
}

test "a read of a reserved and extended file sees a write that's still in flight" {
  var volume = two_files(0)
  volume.reserve(1, 0, 4096)
  volume.extend(1, 4096)
  expect volume.free_blocks() == 3399 and picture(volume, 1) == "uuuuuuuu"
  _ = volume.write(1, 1024, List.filled(512, u8('a')))
  _ = volume.read(1, 1020, 8)
  expect drain(edit volume) == [:written, bytes_of(zeros(4) + "aaaa")]
  expect volume.length(1) == 4096
}

test "a write that ends after an extend only moves the length if it reaches further" {
  var volume = two_files(0)
  for file in volume.files() { _ = volume.write(file, 0, List.filled(2000, u8('a'))) }
  volume.extend(1, 1000)
  volume.extend(2, 3000)
  expect volume.length(1) == 1000 and volume.length(2) == 3000
  expect drain(edit volume) == [:written, :written]
  expect volume.length(1) == 2000 and volume.length(2) == 3000
  expect read_now(edit volume, 2, 0, 9999) == bytes_of("a".repeat(2000) + zeros(1000))
}

test "what a truncate dropped doesn't come back when the file is extended" {
  var volume = two_files(1000)
  expect sync_now(edit volume) == :synced and truncate_now(edit volume, 1, 100) == :written
  volume.extend(1, 1000)
  expect sync_now(edit volume) == :synced

  Device.crash()
  volume = Volume.mount()
  expect volume.length(1) == 1000 and volume.free_blocks() == 3406
  expect read_now(edit volume, 1, 0, 9999) == bytes_of("a".repeat(100) + zeros(900))
}

test "a file on a full volume can be given the greatest length, which survives a crash" {
  var volume = two_files(0)
  volume.reserve(2, 0, 1_744_384)
  expect volume.free_blocks() == 0 and sync_now(edit volume) == :synced
  volume.extend(1, 1 << 56)
  expect volume.write(1, 0, ['x']) fails :no_space
  expect sync_now(edit volume) == :synced

  Device.crash()
  volume = Volume.mount()
  expect volume.length(1) == 1 << 56 and volume.extents(1) == []
  expect read_now(edit volume, 1, (1 << 56) - 2, 10) == bytes_of(zeros(2))
}

test "an extend never shortens a file, and out_of_range comes before no_such_file" {
  var volume = two_files(1000)
  volume.extend(1, 1000)
  volume.extend(1, 10)
  expect volume.extend(1, -1) fails :out_of_range
  expect volume.extend(1, (1 << 56) + 1) fails :out_of_range
  expect volume.extend(9, each(-1, Int.min_value(), Int.max_value())) fails :out_of_range
  expect volume.extend(9, 0) fails :no_such_file
  expect volume.truncate(1, 2000) fails :past_end
  expect volume.length(1) == 1000
}

test "a truncate in progress refuses every extend of its file, and of no other" {
  var volume = two_files(1000)
  _ = volume.truncate(1, 100)
  expect volume.extend(1, each(0, 50, 2000)) fails :file_busy
  expect volume.extend(1, -1) fails :out_of_range
  volume.extend(2, 2000)
  expect drain(edit volume) == [:written]
  expect volume.length(1) == 100 and volume.length(2) == 2000
}

test "a read in progress keeps its size, and the sync after one in progress covers an extend" {
  var volume = two_files(600)
  _ = volume.read(1, 598, 10)
  _ = volume.sync()
  volume.extend(1, 1000)
  endings = drain(edit volume)
  expect endings.size == 2 and endings.has(bytes_of("aa")) and endings.has(:synced)

  expect sync_now(edit volume) == :synced
  Device.crash()
  expect Volume.mount().length(1) == 1000
}
