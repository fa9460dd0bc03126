// Truncating a file, alone and among other requests.

import directio { Outcome, Volume }
import directio/device { Device }
import ../test/calls {
  bytes_of, drain, flush_device, new_disk, picture, read_now, sync_now, truncate_now, write_now,
  zeros,
}
import ./volumes { volume_with }

with Device = new_disk()

test "truncating to the present length returns an unused reservation" {
  var volume = volume_with(0)
  volume.reserve(1, 0, 512_000)
  expect write_now(edit volume, 1, 0, "a".repeat(600)) == :written
  expect truncate_now(edit volume, 1, 600) == :written and volume.free_blocks() == 2407
  expect sync_now(edit volume) == :synced and volume.free_blocks() == 3405

  Device.crash()
  volume = Volume.mount()
  expect volume.free_blocks() == 3405 and volume.length(1) == 600
  expect volume.extents(1).map(extent => extent.count) == [2]
}

test "what a truncate dropped doesn't come back when the file grows" {
  var volume = volume_with(2000)
  expect sync_now(edit volume) == :synced
  expect truncate_now(edit volume, 1, 600) == :written
  expect write_now(edit volume, 1, 1999, "x") == :written
  contents = bytes_of("a".repeat(600) + zeros(1399) + "x")
  expect read_now(edit volume, 1, 0, 9999) == contents and sync_now(edit volume) == :synced

  Device.crash()
  volume = Volume.mount()
  expect read_now(edit volume, 1, 0, 9999) == contents
  expect volume.truncate(1, 2001) fails :past_end
  expect volume.truncate(1, -1) fails :out_of_range
  expect volume.truncate(9, 0) fails :no_such_file
}

test "a truncate and the requests on its blocks refuse each other, and a failed one drops nothing" {
  var volume = volume_with(2048)
  _ = volume.write(1, 1536, ['b'])
  expect volume.truncate(1, 600) fails :file_busy
  expect drain(edit volume) == [:written]

  _ = volume.write(1, 0, ['b'])
  request = volume.truncate(1, 600)
  expect volume.write(1, 5000, ['x']) fails :file_busy
  expect volume.read(1, 512, 1) fails :file_busy
  _ = volume.read(1, 0, 512)
  Device.finish(1, is_ok: false)
  expect volume.poll() == Outcome { request, ending: :failed }
  expect volume.length(1) == 2048 and picture(volume, 1) == "wwww"
  expect drain(edit volume) == [:written, bytes_of("b" + "a".repeat(511))]
}

test "a truncate in progress refuses just the calls that touch its blocks" {
  var volume = volume_with(2048)
  _ = volume.truncate(1, 600)
  expect volume.punch(1, 511, 2) fails :file_busy
  expect volume.reserve(1, 1 << 40, 1 << 40) fails :file_busy
  expect volume.truncate(1, each(0, 600, 9999)) fails :file_busy
  expect volume.remove(1) fails :file_busy
  expect volume.write(1, 1 << 56, ['x']) fails :out_of_range

  volume.reserve(1, 0, 512)
  _ = volume.write(1, 5000, [])
  _ = volume.read(1, 2048, 99)
  _ = volume.punch(1, 0, 512)
  expect drain(edit volume) == [:written, :bytes([]), :written, :written]
  expect volume.length(1) == 600 and picture(volume, 1) == ".w"
}

test "a write's whole range bars a truncate, even the part that has been stored" {
  var volume = volume_with(2048)
  _ = volume.write(1, 0, ['b'])
  _ = volume.write(1, 0, List.filled(1024, u8('c')))
  Device.finish(1)
  expect volume.poll() is none
  expect volume.truncate(1, 1023) fails :file_busy
  expect truncate_now(edit volume, 1, 1024) == :written
}

test "a punch's whole range bars a truncate, even its holes, and that comes before past_end" {
  var volume = volume_with(512)
  _ = volume.punch(1, 1, 1 << 40)
  expect volume.truncate(1, 1 << 40) fails :file_busy
  expect volume.truncate(1, 1 << 41) fails :past_end
}

test "a truncate that cuts no written block needs no command" {
  var volume = volume_with(1024)
  volume.reserve(1, 1024, 512)
  expect write_now(edit volume, 1, 2048, "z") == :written
  (length, blocks) = each((0, ""), (512, "w"), (1100, "wwu"), (1600, "wwu"))
  request = volume.truncate(1, length)
  expect Device.outstanding() == 0 and volume.poll() == Outcome { request, ending: :written }
  expect volume.length(1) == length and picture(volume, 1) == blocks
}

test "the longest file can be truncated, and file_busy comes before too_large" {
  var volume = volume_with(600)
  expect write_now(edit volume, 1, (1 << 56) - 1, "z") == :written
  expect volume.truncate(9, (1 << 56) + 1) fails :out_of_range
  expect truncate_now(edit volume, 1, 1 << 56) == :written
  _ = volume.truncate(1, 7)
  expect volume.read(1, 0, 1 << 56) fails :file_busy
  expect drain(edit volume) == [:written] and picture(volume, 1) == "w"
}

test "a crash after an unsynced truncate can leave zeros in the middle of a file" {
  var volume = volume_with(1000)
  expect sync_now(edit volume) == :synced and truncate_now(edit volume, 1, 100) == :written
  flush_device()

  Device.crash()
  volume = Volume.mount()
  expect read_now(edit volume, 1, 0, 9999)
    == bytes_of("a".repeat(100) + zeros(412) + "a".repeat(488))
}
