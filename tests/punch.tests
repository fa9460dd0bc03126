// Punching a range, alone and among other requests.

import directio { Outcome, Volume }
import directio/device { Device }
import ../test/calls {
  bytes_of, drain, new_disk, picture, punch_now, read_now, sync_now, write_now, zeros,
}
import ./volumes { volume_with }

with Device = new_disk()

test "a punch zeroes its edges, and gives back the blocks between them" {
  var volume = volume_with(2048)
  expect punch_now(edit volume, 1, 100, 1500) == :written
  expect read_now(edit volume, 1, 0, 9999)
    == bytes_of("a".repeat(100) + zeros(1500) + "a".repeat(448))
  expect picture(volume, 1) == "w..w" and volume.free_blocks() == 3403
  expect sync_now(edit volume) == :synced and volume.free_blocks() == 3405

  request = volume.punch(1, 0, 1 << 56)
  expect Device.outstanding() == 0 and volume.poll() == Outcome { request, ending: :written }
  expect volume.extents(1) == [] and volume.length(1) == 2048
}

test "a punch waits its turn, and keeps the blocks that a later write or reservation covers" {
  var volume = volume_with(2048)
  _ = volume.write(1, 0, List.filled(1024, u8('b')))
  _ = volume.punch(1, 0, 2048)
  volume.reserve(1, 0, 1)
  _ = volume.write(1, 512, ['c'])
  request = volume.write(1, 1536, ['d'])
  Device.finish(1)
  expect volume.poll() == Outcome { request, ending: :written }

  expect drain(edit volume) == [:written, :written, :written] and picture(volume, 1) == "uw.w"
  expect read_now(edit volume, 1, 0, 9999)
    == bytes_of(zeros(512) + "c" + zeros(1023) + "d" + zeros(511))
}

test "a full device can be punched, and has room after a sync" {
  var volume = volume_with(3407 * 512)
  volume.create(2)
  expect sync_now(edit volume) == :synced
  expect punch_now(edit volume, 1, 0, 1025) == :written
  expect volume.write(2, 5, ['z']) fails :no_space
  expect sync_now(edit volume) == :synced and volume.free_blocks() == 2
  expect write_now(edit volume, 2, 5, "z") == :written and sync_now(edit volume) == :synced

  Device.crash()
  volume = Volume.mount()
  expect read_now(edit volume, 2, 0, 99) == bytes_of(zeros(5) + "z")
  expect read_now(edit volume, 1, 0, 1026) == bytes_of(zeros(1025) + "a")
}

test "a recorder that punches all but its newest bytes never fills the device" {
  set_time_limit(120s)
  var volume = volume_with(0), recorded = List<u8>()
  for count in 1..=20_000 {
    packet = List.filled(1316, u8(1 + count % 251))
    _ = volume.write(1, recorded.size, packet)
    recorded.extend(packet)
    expect volume.wait()?.ending == :written
    if count % 100 == 0 {
      expect punch_now(edit volume, 1, 0, max(0, recorded.size - 500_000)) == :written
      expect sync_now(edit volume) == :synced and volume.extents(1).size <= 8
    }
  }

  Device.crash()
  volume = Volume.mount()
  recorded[..26_320_000 - 500_000].fill(0)
  expect volume.length(1) == 26_320_000
  expect read_now(edit volume, 1, 0, 1 << 56) == :bytes(recorded)
}

test "a punch needs no command for blocks that are only reserved, even beyond the length" {
  var volume = volume_with(512)
  volume.reserve(1, 0, 5 * 512)
  request = volume.punch(1, 513, 3 * 512)
  expect Device.outstanding() == 0 and volume.poll() == Outcome { request, ending: :written }
  expect picture(volume, 1) == "wu..u" and volume.length(1) == 512
}

test "a punch whose edge fails still clears its whole blocks, and holds back no write there" {
  var volume = volume_with(2048)
  _ = volume.punch(1, 100, 1948)
  request = volume.write(1, 512, ['b'])
  Device.finish(1)
  expect volume.poll() == Outcome { request, ending: :written }

  Device.finish(0, is_ok: false)
  expect drain(edit volume) == [:failed] and picture(volume, 1) == "ww"
  expect read_now(edit volume, 1, 0, 9999) == bytes_of("a".repeat(512) + "b" + zeros(1535))
}

test "a write between two punches keeps its block only until the second" {
  var volume = volume_with(1024)
  _ = volume.write(1, 0, List.filled(1024, u8('b')))
  _ = volume.punch(1, 0, 1024)
  _ = volume.write(1, 1, ['c'])
  _ = volume.read(1, 0, 1024)
  _ = volume.punch(1, 0, 1024)
  expect drain(edit volume).has(bytes_of("\0c" + zeros(1022))) and volume.extents(1) == []
}

test "a reservation that's refused keeps no block from a punch" {
  var volume = volume_with(512)
  _ = volume.write(1, 0, ['b'])
  _ = volume.punch(1, 0, 512)
  expect volume.reserve(1, 0, 1 << 40) fails :no_space
  expect volume.remove(1) fails :file_busy
  expect drain(edit volume) == [:written, :written] and volume.extents(1) == []
}

test "punched blocks aren't freed by an earlier sync, or by one that fails" {
  var volume = volume_with(1024)
  _ = volume.sync()
  _ = volume.punch(1, 0, 1024)
  expect drain(edit volume) == [:written, :synced] and volume.free_blocks() == 3405
  _ = volume.sync()
  Device.finish(0, is_ok: false)
  expect drain(edit volume) == [:failed] and volume.free_blocks() == 3405
  expect sync_now(edit volume) == :synced and volume.free_blocks() == 3407
}

test "a punch is refused as a write is, and an empty one succeeds" {
  var volume = volume_with(600)
  expect volume.punch(9, -1, 1) fails :out_of_range
  expect volume.punch(1, 0, -1) fails :out_of_range
  expect volume.punch(1, 1, 1 << 56) fails :out_of_range
  expect volume.punch(1, Int.max_value(), 1) fails :out_of_range
  expect volume.punch(9, 0, 0) fails :no_such_file
  expect punch_now(edit volume, 1, each(0, 7, 1 << 56), 0) == :written
  expect read_now(edit volume, 1, 0, 9999) == bytes_of("a".repeat(600))
}
