import random
import ./sim_disk { Kind }
import ./test/calls { drain, new_disk, read_now }

with Device = new_disk(block_size: 128, block_count: 600)

fn with_one_file() -> Volume {
  var volume = Volume.format(max_files: 4)
  volume.create(1)
  volume
}

// Zeros are shown as dots.
fn Volume.read_text(edit self, file: FileId, offset: Int, size: Int) -> Text {
  _ = drain(edit self)
  :bytes(bytes) = read_now(edit self, file, offset, size) else panic("the read failed")
  bytes.replace([0], ".").utf8_lossy()
}

test "gaps read as zeros, and a read stops at the length" {
  var volume = with_one_file()
  _ = volume.write(1, 126, copy "abc".bytes)
  _ = volume.write(1, 1000, copy "z".bytes)
  expect volume.length(1) == 0
  expect drain(edit volume) == [:written, :written] and volume.length(1) == 1001
  expect volume.read_text(1, 0, Int.max_value()) == ".".repeat(126) + "abc" + ".".repeat(871) + "z"
  expect volume.read_text(1, Int.max_value(), 5) == ""
}

test "reserving and empty writes leave the length alone" {
  var volume = with_one_file()
  free = volume.free_blocks()
  volume.reserve(1, 127, 2)
  _ = volume.write(1, 5000, [])
  expect drain(edit volume) == [:written] and volume.length(1) == 0
  expect volume.free_blocks() == free - 2
}

test "the last byte that a file can have works, and the next is refused" {
  var volume = with_one_file()
  _ = volume.write(1, (1 << 56) - 1, ['z'])
  expect volume.read_text(1, (1 << 56) - 3, 9) == "..z"
  expect volume.write(1, 1 << 56, ['z']) fails :out_of_range
}

test "a refused call changes nothing" {
  var volume = with_one_file()
  free = volume.free_blocks()
  expect volume.write(1, -1, ['a']) fails :out_of_range
  expect volume.write(1, Int.max_value(), ['a']) fails :out_of_range
  expect volume.read(1, 0, -1) fails :out_of_range
  expect volume.reserve(1, 0, -1) fails :out_of_range
  expect volume.write(2, 0, []) fails :no_such_file
  expect volume.read(2, 0, 1) fails :no_such_file
  expect volume.reserve(1, 0, 1 << 56) fails :no_space
  expect volume.write(1, 1, List.filled(free * 128, u8(1))) fails :no_space
  expect drain(edit volume) == [] and volume.free_blocks() == free and volume.extents(1) == []
}

test "independent writes are all in flight together, and end as one extent" (seed: Int) {
  var volume = with_one_file(), blocks = List.filled_by(200, i => i), rng = random.new(seed)
  rng.shuffle(edit blocks)
  for block in blocks { _ = volume.write(1, block * 128, List.filled(128, u8(1))) }
  expect Device.outstanding() == 200

  expect drain(edit volume).all(ending => ending == :written)
  expect volume.extents(1).map(extent => (extent.count, extent.is_written)) == [(200, true)]
}

test "an interrupted wait loses nothing" {
  var volume = with_one_file()
  request = volume.write(1, 0, ['a'])
  Device.wait.answer_next(:canceled)
  expect volume.wait() fails Interrupted {}
  expect volume.wait() == Outcome { request, ending: :written }
}

test "a device that's too small, or that fails, can't be formatted" {
  expect Volume.format(max_files: 5000) fails StartError.too_small
  Device.failure_rate = 1.0
  expect Volume.format(max_files: 4) fails StartError.device_failed
}

test "a sync flushes, logs and flushes, and holds back no write" {
  var volume = with_one_file()
  sync = volume.sync()
  for stage, kind in [Kind.flushing, :writing, :flushing] {
    request = volume.write(1, 0, List.filled(128, u8(1)))
    Device.finish(1)
    expect volume.poll() == Outcome { request, ending: :written }
    expect Device.in_flight().map(command => command.kind) == [kind] and volume.poll() is none
    Device.finish(0)
    expect volume.poll()
      == if stage == 2 { some(Outcome { request: sync, ending: :synced }) } else { none }
  }
}

test "syncs that arrive during a commit share the next, which only flushes if nothing changed" {
  var volume = with_one_file()
  (flushes, writes) = (Device.start_flush.calls.size, Device.start_write.calls.size)
  for _ in 0..5 { _ = volume.sync() }
  expect drain(edit volume) == List.filled(5, Ending.synced)
  expect Device.start_flush.calls.size == flushes + 3
    and Device.start_write.calls.size == writes + 1
}

test "what was synced survives a crash, through many turns of the log" {
  var volume = with_one_file()
  volume.reserve(1, 0, 10_000)
  for at in 0..300 {
    _ = volume.write(1, at, ['a'])
    _ = drain(edit volume)
    _ = volume.sync()
    expect drain(edit volume) == [:synced]
  }

  extents = volume.extents(1)
  Device.crash()
  var mounted = Volume.mount()
  expect mounted.extents(1) == extents and mounted.read_text(1, 0, 999) == "a".repeat(300)
}

test "bytes that a crash leaves beyond the length don't appear when the file grows" {
  var volume = with_one_file()
  _ = volume.write(1, 0, ['a'])
  _ = drain(edit volume)

  // The last write's second block is written and logged, but its first is still held back.
  _ = volume.write(1, 1, ['b'])
  _ = volume.write(1, 2, List.filled(200, u8('c')))
  Device.finish(1)
  _ = volume.poll()
  _ = volume.sync()
  _ = drain(edit volume)

  var mounted = Volume.mount()
  _ = mounted.write(1, 300, ['z'])
  expect mounted.read_text(1, 0, 999) == "a" + ".".repeat(299) + "z"
}

test "a volume with an extent for every block still syncs" {
  var volume = Volume.format(max_files: 4)
  for file in 0..4 { volume.create(u32(file)) }
  count = volume.free_blocks()
  for i in 0..count { _ = volume.write(0, i << 30, ['a']) }
  _ = drain(edit volume)
  _ = volume.sync()
  expect drain(edit volume) == [:synced]

  Device.crash()
  expect Volume.mount().extents(0).size == count
}

test "formatting again doesn't bring back the old files" {
  var volume = with_one_file()
  _ = volume.sync()
  _ = drain(edit volume)
  _ = Volume.format(max_files: 4)
  Device.crash()
  expect Volume.mount().files() == []
}

test "a device without a volume or a log isn't mounted" {
  expect Volume.mount() fails StartError.not_a_volume
  _ = Volume.format(max_files: 4)
  Device.start_write(0, 1, List.filled(128, u8(0)))
  expect Volume.mount() fails StartError.corrupt
}

test "a removed file's blocks are reused only after a sync, and show none of its bytes" {
  var volume = with_one_file()
  all = volume.free_blocks()
  _ = volume.write(1, 0, List.filled(all * 128, u8('s')))
  expect volume.remove(1) fails :file_busy
  _ = drain(edit volume)

  // The first sync started too early to cover the removal, and the second fails.
  _ = volume.sync()
  volume.remove(1)
  expect volume.remove(1) fails :no_such_file
  expect drain(edit volume) == [:synced] and volume.free_blocks() == 0
  _ = volume.sync()
  Device.finish(0, is_ok: false)
  expect drain(edit volume) == [:failed] and volume.free_blocks() == 0
  _ = volume.sync()
  expect drain(edit volume) == [:synced] and volume.free_blocks() == all

  volume.create(2)
  volume.reserve(2, 0, all * 128)
  _ = volume.write(2, 300, ['z'])
  expect volume.read_text(2, 0, 999) == ".".repeat(300) + "z"
}

test "reserved files end as one extent each, however they're written" (seed: Int) {
  var volume = Volume.format(max_files: 4), rng = random.new(seed)
  for file in 0..2 {
    volume.create(u32(file))
    volume.reserve(u32(file), 0, 80 * 128)
  }

  var parts = List.filled_by(2 * 128, i => (u32(i % 2), i / 2 * 80))
  rng.shuffle(edit parts)
  for (file, offset) in parts { _ = volume.write(file, offset, List.filled(80, u8(1))) }
  _ = drain(edit volume)
  for file in volume.files() {
    expect volume.extents(file).map(extent => (extent.count, extent.is_written)) == [(80, true)]
  }
}

test "a read of more than 2^30 bytes is refused, even if it's all holes" {
  var volume = with_one_file()
  _ = volume.write(1, (1 << 56) - 1, ['x'])
  expect drain(edit volume) == [:written]
  expect volume.read(1, 0, 1 << 56) fails :too_large
  expect volume.read(1, 0, (1 << 30) + 1) fails :too_large
  expect volume.read(1, (1 << 56) - (1 << 30) - 1, Int.max_value()) fails :too_large
  expect volume.read(1, -1, 1 << 56) fails :out_of_range
  expect drain(edit volume) == []
}

test "a read's size only counts up to the file's length" {
  var volume = with_one_file()
  _ = volume.write(1, 0, copy "hello".bytes)
  expect volume.read_text(1, 0, 1 << 56) == "hello"
  expect volume.read(9, 0, 1 << 56) fails :no_such_file
}
