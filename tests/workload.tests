// Random histories on disks of several shapes. world.tests runs them, and model.tests says what's
// right.

import directio { StartError, Volume }
import directio/device { Device }
import ./world { Shape, World }

fn expect_reads_in_order(take start: World) {
  var world = start
  world.run(120)
  world.settle()
  world.failure_rate = 0.0
  for file in world.volume.files() { world.read(file, 0, Int.max_value()) }
  world.sync()
  world.settle()
  world.model.expect_right_reads()
  expect world.owned_blocks() + world.volume.free_blocks() == world.data_blocks
}

fn expect_crashes_survived(take start: World, crash_count: Int) {
  var world = start
  for _ in 0..crash_count {
    steps = world.rng.below(150)
    world.run(steps)
    world.model.expect_right_reads()
    world.crash_and_mount()
    world.expect_recovered()
  }
}

test "reads see the writes in submission order, and nothing else" (seed: Int) {
  expect_reads_in_order(World.new(seed, failure_rate: each(0.0, 0.2)))
}

test "reads see the writes in submission order on a disk of every shape" (seed: Int) {
  set_time_limit(120s)
  expect_reads_in_order(World.new(seed, failure_rate: 0.1, shape: each(Shape.all)))
}

test "a crash keeps what was synced, and shows nothing that wasn't written there" (seed: Int) {
  expect_crashes_survived(World.new(seed, failure_rate: each(0.0, 0.1)), crash_count: 6)
}

test "crashes are survived on a disk of every shape" (seed: Int) {
  set_time_limit(120s)
  expect_crashes_survived(
    World.new(seed, failure_rate: 0.05, shape: each(Shape.all)),
    crash_count: 4,
  )
}

test "while one write is stalled, every request that shares no block with it ends" (seed: Int) {
  var world = World.new(seed, failure_rate: 0.1)
  block_size = world.shape.block_size
  world.run(30)
  world.settle()
  (offset, size) = (world.random_size(10), 1 + world.random_size(3))
  world.create_if_missing(0)
  world.write(0, offset, size)
  stalled = world.disk.in_flight()
  for _ in 0..40 { world.submit_any() }

  while world.disk.in_flight().find_where(command => not stalled.has(command)) is some(position) {
    world.disk.finish(position, is_ok: not world.rng.chance(0.1))
    world.collect()
  }

  expect not world.model.is_syncing()
  for life in world.model.lives {
    for each in life.history {
      is_apart = life.file != 0
        or each.size == 0
        or (each.offset + each.size - 1) / block_size < offset / block_size
        or each.offset / block_size > (offset + size - 1) / block_size

      if is_apart { expect each.ended is not none }
    }
  }

  world.settle()
  world.model.expect_right_reads()
}

test "a crash while formatting leaves the old volume, the new one or none" (seed: Int) {
  var world = World.new(seed, failure_rate: 0.0, shape: each(Shape.small, :odd_sized, :long_log))
  world.run(60)
  world.disk.failure_rate = 0.68  // 15% of commands fail all five of their tries.
  _ = with Device = edit world.disk {
    Volume.format(world.shape.max_files())
  } catch StartError(:device_failed) {}

  world.disk.failure_rate = 0.0
  world.disk.crash()
  world.volume = with Device = edit world.disk { Volume.mount() } catch StartError(:not_a_volume) {
    return
  }

  if not world.volume.files().is_empty() { world.expect_recovered() }
}
