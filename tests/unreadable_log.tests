// Mounting when some of the log's blocks can't be read.

import directio { StartError, Volume }
import random
import directio/device { Device }
import directio/sim_disk { Command }
import ../test/calls { Mount, bytes_of, read_now, sync_now, write_now }
import ./faulty { FaultyDisk }
import ./volumes { append_and_sync, hello_volume }
import ./world { Shape, World }

// Appends to the hello volume, with a sync each time, and then crashes.
fn crashed_disk(append_count: Int) -> FaultyDisk {
  var device = FaultyDisk.new()
  with Device = edit device {
    var volume = hello_volume()
    for _ in 0..append_count { expect append_and_sync(edit volume) == :synced }
  }

  device.disk.crash()
  device
}

// Mounts a copy of the device with these blocks unreadable, and returns none if that fails.
// Otherwise it returns what file 1 holds.
fn text_without(blocks: [Int], device: FaultyDisk, mount: Mount) -> Text? {
  with Device = FaultyDisk { ..device, unreadable: Set.of(blocks) } {
    var volume = mount.run() catch StartError(:device_failed) { return none }
    :bytes(bytes) = read_now(edit volume, 1, 0, 9999) else panic("only the log is unreadable")
    bytes.utf8_lossy()
  }
}

test "of a short log's 592 blocks, just four can stop a mount" {
  set_time_limit(120s)
  (device, mount) = (crashed_disk(0), each(Mount.all))
  for block in 1..=592 {
    expect text_without([block], device, mount)
      == if block is 1 | 2 | 3 | 297 { none } else { some("hello") }
  }
}

test "a mount doesn't need the older half of the log, beyond its first block" {
  (device, mount) = (crashed_disk(400), each(Mount.all))
  for block in [200, 404, 500] {
    expect text_without([block], device, mount) == "hello" + "x".repeat(400)
  }

  for block in [1, 350, 403] { expect text_without([block], device, mount) is none }
}

test "a writable mount that does without a log block can make the next mount need it"
    with Device = crashed_disk(0) {
  Device.unreadable.add(298)
  for mount in [Mount.read_only, :read_only, :writable] {
    var volume = mount.run()
    expect read_now(edit volume, 1, 0, 99) == bytes_of("hello")
  }

  for mount in Mount.all { expect mount.run() fails StartError.device_failed }

  Device.unreadable.clear()
  var volume = Volume.mount()
  expect read_now(edit volume, 1, 0, 99) == bytes_of("hello")
}

// What a test knows of the log, just from watching the writes that the device is sent.
type Watched { device: FaultyDisk, half_size: Int, text: Text = "" }

fn Watched.log_writes(self, device: FaultyDisk) -> List<Command> {
  device.tries.filter(each => each.kind is :writing and 1 <= each.block <= 2 * @half_size)
}

// Syncs appends and reservations, with a mount now and then. A record takes a whole block here, so
// commits have many blocks, and one disk in three has halves that take two commands to read.
fn draw_history(edit rng: random.Rng) -> Watched {
  var device = FaultyDisk.new(block_size: 64, block_count: [40, 90, 900][rng.below(3)])
  var volume = with Device = edit device { Volume.format(max_files: 4) }
  half_size = (device.shape.block_count - 1 - volume.free_blocks()) / 2
  var text = ""
  with Device = edit device {
    volume.create(1)
    expect sync_now(edit volume) == :synced
    for i in 0..rng.below(half_size) {
      if rng.below(half_size) == 0 { volume = Volume.mount() }
      if i < half_size / 2 and rng.chance(0.5) { volume.reserve(1, (i + 1) << 30, 1) }
      more = "{i % 10}"
      expect write_now(edit volume, 1, text.size, more) == :written
      expect sync_now(edit volume) == :synced
      text.add(more)
    }
  }

  Watched { device, half_size, text }
}

// Leaves just the first blocks of a mount's snapshot, as a crash could, and returns how many.
fn Watched.tear_snapshot(edit self, edit rng: random.Rng) -> Int {
  var mounted = copy @device
  _ = with Device = edit mounted { Volume.mount() }
  snapshot = @log_writes(mounted).last() else panic("a mount writes a snapshot")
  count = rng.below(snapshot.count)
  if count > 0 {
    with Device = edit @device.disk {
      Device.start_write(
        0,
        snapshot.block,
        copy mounted.disk.contents[64 * snapshot.block..][..64 * count],
      )
      _ = Device.wait()
    }
  }

  count
}

test "a mount fails just if an unreadable block could hold a part of the last sync" (seed: Int) {
  set_time_limit(120s)
  var rng = random.new(seed)
  var watched = draw_history(edit rng)
  half_size = watched.half_size
  last = watched.log_writes(watched.device).last() else panic("a format writes a snapshot")
  (newest, other) = if last.block <= half_size { (1, 1 + half_size) } else { (1 + half_size, 1) }
  torn_count = if rng.chance(0.5) { watched.tear_snapshot(edit rng) } else { 0 }

  // The block after the last commit could hold another, and the other half could hold a snapshot.
  needed_end = min(last.block + last.count + 1, newest + half_size)
  near = [newest, needed_end - 1, needed_end, other, other + torn_count, other + torn_count + 1]
  for _ in 0..6 {
    blocks = List.filled_by(rng.between(1, 3), _ => {
      if rng.chance(0.4) {
        min(near[rng.below(6)], 2 * half_size)
      } else {
        rng.between(1, 2 * half_size)
      }
    })

    is_needed =
      blocks.any(block => newest <= block < needed_end or other <= block <= other + torn_count)
    expect text_without(blocks, watched.device, Mount.all[rng.below(2)])
      == if is_needed { none } else { some(watched.text) }
  }
}

test "a mount that succeeds gives all that was synced, whichever log blocks it can't read" (
  seed: Int,
) {
  set_time_limit(120s)
  var world = World.new(seed, failure_rate: 0.1, shape: each(Shape.all))
  world.run(150)
  world.disk.crash()
  crashed = world.faulty_copy()
  world.crash_and_mount()
  world.expect_recovered()

  log_size = world.shape.block_count - world.data_blocks - 1
  for _ in 0..8 {
    unreadable =
      Set.of(List.filled_by(world.rng.between(1, 3), _ => world.rng.between(1, log_size)))
    with Device = FaultyDisk { ..crashed, unreadable } {
      var volume = Mount.all[world.rng.below(2)].run() catch StartError(:device_failed) { continue }
      world.expect_same_files(edit volume)
    }
  }
}
