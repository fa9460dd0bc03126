// Getting at the files on a device that has stopped taking writes.

import directio { Ending, Outcome, StartError, Volume }
import directio/device { Device }
import ../test/calls { bytes_of, read_now, sync_now }
import ./faulty { FaultyDisk }
import ./volumes { append_and_sync, hello_volume }
import ./world { Shape, World }

with Device = FaultyDisk.new()

test "a device that fails every write and flush can be mounted read-only" {
  _ = hello_volume()
  Device.disk.crash()
  Device.is_worn_out = true
  expect Volume.mount() fails StartError.device_failed

  Device.plan([])
  var volume = Volume.mount_read_only()
  expect volume.files() == [1] and volume.damaged_files() == [] and volume.free_blocks() == 3406
  expect read_now(edit volume, 1, 0, 99) == bytes_of("hello")
  expect volume.write(1, 0, ['x']) fails :read_only
  expect volume.extend(1, 1) fails :read_only
  expect volume.create(1) fails :read_only
  expect volume.remove(1) fails :read_only
  expect volume.truncate(9, -1) fails :read_only
  expect volume.reserve(9, -1, 1) fails :read_only
  expect volume.punch(9, -1, 1) fails :read_only
  expect sync_now(edit volume) == :failed
  expect Device.outstanding() == 0 and Device.tries.all(command => command.kind is :reading)
}

test "a volume whose log has an unwritable block can be mounted read-only" {
  var volume = hello_volume()
  Device.unwritable.add(297)
  for count in 1..=1000 {
    expect append_and_sync(edit volume) == if count <= 294 { Ending.synced } else { :failed }
  }

  Device.disk.crash()
  expect Volume.mount() fails StartError.device_failed
  volume = Volume.mount_read_only()
  expect read_now(edit volume, 1, 0, 2000) == bytes_of("hello" + "x".repeat(294))
}

test "a read-only mount recovers what a mount does, and only ever reads" (seed: Int) {
  set_time_limit(120s)
  var world = World.new(seed, failure_rate: 0.05, shape: each(Shape.all))
  world.run(100)
  world.disk.crash()
  var device = world.faulty_copy()
  device.is_worn_out = true
  world.crash_and_mount()
  world.expect_recovered()

  with Device = edit device {
    var volume = Volume.mount_read_only()
    for _ in 0..20 {
      file = u32(world.rng.below(world.shape.file_count + 1))
      (offset, size) = (world.random_size(world.shape.reach) - 1, world.random_size(4))
      expect volume.create(file) fails :read_only
      expect volume.remove(file) fails :read_only
      expect volume.reserve(file, offset, size) fails :read_only
      expect volume.extend(file, offset) fails :read_only
      expect volume.write(file, offset, List.filled(size, 1)) fails :read_only
      expect volume.punch(file, offset, size) fails :read_only
      expect volume.truncate(file, offset) fails :read_only
      request = volume.sync()
      expect volume.poll() == Outcome { request, ending: :failed }
    }

    expect volume.damaged_files() == []
    world.expect_same_files(edit volume)
  }

  expect device.tries.all(command => command.kind is :reading)
}
