// Random requests, failures and crashes on disks of several shapes, checked against plain files.

import directio { FileId, Outcome, StartError, Volume }
import random
import directio/device { Device, Geometry }
import directio/sim_disk { SimDisk }
import ../test/calls { Mount, read_now }
import ./faulty { FaultyDisk }
import ./model { Found, Model, Places, Submitted }
import ./plain { leftover }

// Requests start within a file's first `reach` blocks. `ballast` is how many extents one more file
// is given at the start, which makes every snapshot at least that long.
table Shape | block_size: Int | block_count: Int | file_count: u32 | reach: Int | ballast: Int {
  small     | 64              | 80               | 3               | 10         | 0
  least     | 64              | 8                | 1               | 1          | 0
  crowded   | 128             | 24               | 4               | 6          | 0
  odd_sized | 101             | 70               | 2               | 10         | 0
  sectors   | 512             | 20               | 2               | 5          | 0
  pages     | 4096            | 9                | 2               | 2          | 0
  sparse    | 96              | 400              | 6               | 60         | 0
  long_log  | 64              | 1000             | 3               | 10         | 245
}

type World {
  shape: Shape,
  disk: SimDisk,
  volume: Volume,
  rng: random.Rng,
  failure_rate: F64,
  data_blocks: Int,
  model: Model,
}

fn Shape.max_files(self) -> u32 {
  if @ballast > 0 { @file_count + 1 } else { @file_count }
}

fn World.new(seed: Int, failure_rate: F64, shape: Shape = :small) -> World {
  geometry = Geometry { block_size: shape.block_size, block_count: shape.block_count }
  var disk = SimDisk.new(geometry, leftover, seed)
  volume = with Device = edit disk { Volume.format(shape.max_files()) }
  data_blocks = volume.free_blocks()
  (rng, model) = (random.new(seed), Model.new(shape.block_size))
  var world = World { shape, disk, volume, rng, failure_rate, data_blocks, model }
  for i in 0..shape.ballast {
    world.create_if_missing(shape.file_count)
    world.reserve(shape.file_count, i << 30, 1)
  }

  world
}

// Half of all sizes are whole blocks.
fn World.random_size(edit self, blocks: Int) -> Int {
  block_size = @shape.block_size
  @rng.below(blocks) * block_size + (if @rng.chance(0.5) { 0 } else { @rng.below(block_size) })
}

fn World.create_if_missing(edit self, file: FileId) {
  @volume.create(file) catch :file_exists { return }
  @model.create(file)
}

fn World.remove(edit self, file: FileId) {
  if @model.life(file).is_busy() {
    expect @volume.remove(file) fails :file_busy
    return
  }

  @volume.remove(file)
  now = @model.tick()
  @model.life(file).remove(now)
}

// A call is refused exactly if it needs more blocks than are free, and otherwise takes just those.
fn World.note_blocks(
  edit self,
  file: FileId,
  offset: Int,
  size: Int,
  were_free: Int,
  is_refused: Bool,
) {
  needed = @model.life(file).count_needed(offset, size)
  expect is_refused == (needed > were_free)
  expect @volume.free_blocks() == if is_refused { were_free } else { were_free - needed }
  if is_refused { return }
  (now, places) = (@model.tick(), @places_of(file))
  @model.life(file).reserve(offset, size, places, now)
}

fn World.places_of(self, file: FileId) -> Places {
  var places = Map<Int, Int>()
  for extent in @volume.extents(file) {
    for i in 0..extent.count { places[extent.file_block + i] = extent.device_block + i }
  }

  places
}

fn World.reserve(edit self, file: FileId, offset: Int, size: Int) {
  if @model.life(file).meets_truncate(offset, size) {
    expect @volume.reserve(file, offset, size) fails :file_busy
    return
  }

  were_free = @volume.free_blocks()
  var is_refused = false
  @volume.reserve(file, offset, size) catch :no_space { is_refused = true }
  @note_blocks(file, offset, size, were_free, is_refused)
}

fn World.write(edit self, file: FileId, offset: Int, size: Int) {
  bytes = List.filled_by(size, _ => u8(@rng.between(1, leftover - 1)))
  if @model.life(file).meets_truncate(offset, size) {
    with Device = edit @disk { expect @volume.write(file, offset, bytes) fails :file_busy }
    return
  }

  were_free = @volume.free_blocks()
  if size > 0 and @model.life(file).would_uncover_damage(offset + size) {
    with Device = edit @disk {
      expect @volume.write(file, offset, bytes) fails :damaged_file
    }

    expect @volume.free_blocks() == were_free
    return
  }

  request = with Device = edit @disk { @volume.write(file, offset, bytes) } catch :no_space {
    @note_blocks(file, offset, size, were_free, is_refused: true)
    return
  }

  @note_blocks(file, offset, size, were_free, is_refused: false)
  @model.life(file).submit(Submitted { request, offset, action: :write(bytes), size })
}

fn World.read(edit self, file: FileId, offset: Int, wanted: Int) {
  size = max(0, min(wanted, @model.life(file).length() - offset))
  if @model.life(file).meets_truncate(offset, size) {
    with Device = edit @disk { expect @volume.read(file, offset, wanted) fails :file_busy }
    return
  }

  request = with Device = edit @disk { @volume.read(file, offset, wanted) }
  @model.life(file).submit(Submitted { request, offset, action: :read, size })
}

fn World.punch(edit self, file: FileId, offset: Int, size: Int) {
  if @model.life(file).meets_truncate(offset, size) {
    with Device = edit @disk { expect @volume.punch(file, offset, size) fails :file_busy }
    return
  }

  were_free = @volume.free_blocks()
  request = with Device = edit @disk { @volume.punch(file, offset, size) }
  expect @volume.free_blocks() == were_free
  @model.life(file).submit(Submitted { request, offset, action: :punch, size })
}

fn World.truncate(edit self, file: FileId, length: Int) {
  size = (1 << 56) - length
  is_busy = not @model.life(file).touching(length, size).is_empty()
  is_past_end = length > @model.life(file).length()
  were_free = @volume.free_blocks()
  with Device = edit @disk {
    if is_busy {
      expect @volume.truncate(file, length) fails :file_busy
    } else if is_past_end {
      expect @volume.truncate(file, length) fails :past_end
    } else {
      request = @volume.truncate(file, length)
      @model.life(file).submit(Submitted { request, offset: length, action: :truncate, size })
    }
  }

  expect @volume.free_blocks() == were_free
}

fn World.extend(edit self, file: FileId, length: Int) {
  (were_free, extents) = (@volume.free_blocks(), @volume.extents(file))
  if @model.life(file).meets_truncate(0, 1 << 56) {
    expect @volume.extend(file, length) fails :file_busy
  } else if @model.life(file).would_uncover_damage(length) {
    expect @volume.extend(file, length) fails :damaged_file
  } else {
    @volume.extend(file, length)
    now = @model.tick()
    @model.life(file).extend(length, now)
  }

  expect @volume.free_blocks() == were_free and @volume.extents(file) == extents
}

fn World.sync(edit self) {
  request = with Device = edit @disk { @volume.sync() }
  @model.sync(request)
}

fn World.submit_any(edit self) {
  file = u32(@rng.below(@shape.file_count))
  @create_if_missing(file)
  (offset, size) = (@random_size(@shape.reach), @random_size(4))
  match @rng.below(23) {
    0 => @remove(file)
    1 => @reserve(file, offset, size)
    2..=3 => @sync()
    4..=8 => @read(file, offset, size)
    9..=10 => @punch(file, offset, size)
    11 => @punch(file, offset, if @rng.chance(0.2) { (1 << 56) - offset } else { 3 * size })
    12 => @truncate(file, offset)
    13 => @truncate(file, max(0, @volume.length(file) - size))
    14 => @extend(file, offset)
    15 => @extend(file, @volume.length(file) + size)
    else => @write(file, offset, size)
  }

  @collect()
}

fn World.finish_any(edit self) {
  count = @disk.in_flight().size
  if count > 0 {
    @disk.finish(@rng.below(count), is_ok: not @rng.chance(@failure_rate))
  }

  @collect()
}

fn World.poll(edit self) -> Outcome? {
  with Device = edit @disk { @volume.poll() }
}

// Gives the model the outcomes that are ready, and compares the volume with it.
fn World.collect(edit self) {
  var outcomes = List<Outcome>()
  while @poll() is some(outcome) {
    expect outcome.ending != :failed or @failure_rate > 0.0
    outcomes.push(outcome)
  }

  @model.end(outcomes)
  for file in @volume.files() {
    expect @volume.length(file) == @model.life(file).length()
    (now, places) = (@model.tick(), @places_of(file))
    @model.life(file).follow_blocks(places, now)
  }

  expect @volume.damaged_files() == @volume.files().filter(file => @model.life(file).is_damaged)
  expect @owned_blocks() + @volume.free_blocks() + @model.retired_blocks().size == @data_blocks
}

fn World.settle(edit self) {
  while not @disk.in_flight().is_empty() { @finish_any() }
  expect @model.lives.all(life => not life.is_busy()) and not @model.is_syncing()
}

// Counts the files' blocks, and checks that none is shared or retired, that no two extents could be
// joined, and that the device has no command on a data block that isn't a file's.
fn World.owned_blocks(self) -> Int {
  var owned = Set<Int>()
  for file in @volume.files() {
    extents = @volume.extents(file)
    for i, extent in extents {
      for block in extent.device_block..extent.device_block + extent.count {
        expect owned.add(block)
      }

      before = extents.get(i - 1) else continue
      expect before.file_block + before.count < extent.file_block
        or before.device_block + before.count != extent.device_block
        or before.is_written != extent.is_written
    }
  }

  expect @model.retired_blocks().all(block => not owned.has(block))
  for command in @disk.in_flight() {
    for block in command.block..command.block + command.count {
      expect block < @shape.block_count - @data_blocks or owned.has(block)
    }
  }

  owned.size
}

// Some runs keep few requests in flight, and others let them pile up.
fn World.run(edit self, steps: Int) {
  eagerness = 0.2 + 0.5 * @rng.float()
  for _ in 0..steps {
    if @rng.chance(eagerness) { @submit_any() } else { @finish_any() }
  }
}

// Sometimes only the program crashes, and the disk carries on. Mounting may fail and crash too, or
// leave some files damaged.
fn World.crash_and_mount(edit self) {
  @disk.failure_rate = 0.63  // One command in ten fails all five of its tries.
  loop {
    if @rng.chance(0.7) { @disk.crash() }
    @volume = with Device = edit @disk { Volume.mount() } catch StartError(:device_failed) {
      continue
    }

    break
  }

  @disk.failure_rate = 0.0
}

fn World.contents(edit self, file: FileId) -> List<u8> {
  ending = with Device = edit @disk { read_now(edit @volume, file, 0, Int.max_value()) }
  :bytes(bytes) = ending else panic("the disk isn't failing")
  bytes
}

// Has the model check what a mount found, and start a new history from it.
fn World.expect_recovered(edit self) {
  found = @volume.files().map(file => Found {
    file,
    bytes: @contents(file),
    places: @places_of(file),
    is_damaged: @volume.damaged_files().has(file),
  })

  @model.recover(found)
  expect @owned_blocks() + @volume.free_blocks() == @data_blocks
}

fn expect_reads_in_order(take start: World) {
  var world = start
  world.run(120)
  world.settle()
  world.failure_rate = 0.0
  for file in world.volume.files() { world.read(file, 0, Int.max_value()) }
  world.sync()
  world.settle()
  world.model.expect_right_reads()
  expect world.owned_blocks() + world.volume.free_blocks() == world.data_blocks
}

fn expect_crashes_survived(take start: World, crash_count: Int) {
  var world = start
  for _ in 0..crash_count {
    steps = world.rng.below(150)
    world.run(steps)
    world.model.expect_right_reads()
    world.crash_and_mount()
    world.expect_recovered()
  }
}

test "reads see the writes in submission order, and nothing else" (seed: Int) {
  expect_reads_in_order(World.new(seed, failure_rate: each(0.0, 0.2)))
}

test "reads see the writes in submission order on a disk of every shape" (seed: Int) {
  set_time_limit(120s)
  expect_reads_in_order(World.new(seed, failure_rate: 0.1, shape: each(Shape.all)))
}

test "a crash keeps what was synced, and shows nothing that wasn't written there" (seed: Int) {
  expect_crashes_survived(World.new(seed, failure_rate: each(0.0, 0.1)), crash_count: 6)
}

test "crashes are survived on a disk of every shape" (seed: Int) {
  set_time_limit(120s)
  expect_crashes_survived(
    World.new(seed, failure_rate: 0.05, shape: each(Shape.all)),
    crash_count: 4,
  )
}

// A copy of the disk, as a device that can be given lasting faults.
fn World.faulty_copy(self) -> FaultyDisk {
  geometry = Geometry { block_size: @shape.block_size, block_count: @shape.block_count }
  FaultyDisk { disk: copy @disk, shape: geometry }
}

// Checks that a volume on the present device has just the files, blocks and bytes of this one.
fn World.expect_same_files(edit self, edit other: Volume) {
  expect other.files() == @volume.files() and other.free_blocks() == @volume.free_blocks()
  for file in other.files() {
    expect other.extents(file) == @volume.extents(file)
    expect read_now(edit other, file, 0, Int.max_value()) == :bytes(@contents(file))
  }
}

test "a read-only mount recovers what a mount does, and only ever reads" (seed: Int) {
  set_time_limit(120s)
  var world = World.new(seed, failure_rate: 0.05, shape: each(Shape.all))
  world.run(100)
  world.disk.crash()
  var device = world.faulty_copy()
  device.is_worn_out = true
  world.crash_and_mount()
  world.expect_recovered()

  with Device = edit device {
    var volume = Volume.mount_read_only()
    for _ in 0..20 {
      file = u32(world.rng.below(world.shape.file_count + 1))
      (offset, size) = (world.random_size(world.shape.reach) - 1, world.random_size(4))
      expect volume.create(file) fails :read_only
      expect volume.remove(file) fails :read_only
      expect volume.reserve(file, offset, size) fails :read_only
      expect volume.extend(file, offset) fails :read_only
      expect volume.write(file, offset, List.filled(size, 1)) fails :read_only
      expect volume.punch(file, offset, size) fails :read_only
      expect volume.truncate(file, offset) fails :read_only
      request = volume.sync()
      expect volume.poll() == Outcome { request, ending: :failed }
    }

    expect volume.damaged_files() == []
    world.expect_same_files(edit volume)
  }

  expect device.tries.all(command => command.kind is :reading)
}

test "a mount that succeeds gives all that was synced, whichever log blocks it can't read" (
  seed: Int,
) {
  set_time_limit(120s)
  var world = World.new(seed, failure_rate: 0.1, shape: each(Shape.all))
  world.run(150)
  world.disk.crash()
  crashed = world.faulty_copy()
  world.crash_and_mount()
  world.expect_recovered()

  log_size = world.shape.block_count - world.data_blocks - 1
  for _ in 0..8 {
    unreadable =
      Set.of(List.filled_by(world.rng.between(1, 3), _ => world.rng.between(1, log_size)))
    with Device = FaultyDisk { ..crashed, unreadable } {
      var volume = Mount.all[world.rng.below(2)].run() catch StartError(:device_failed) { continue }
      world.expect_same_files(edit volume)
    }
  }
}

test "while one write is stalled, every request that shares no block with it ends" (seed: Int) {
  var world = World.new(seed, failure_rate: 0.1)
  block_size = world.shape.block_size
  world.run(30)
  world.settle()
  (offset, size) = (world.random_size(10), 1 + world.random_size(3))
  world.create_if_missing(0)
  world.write(0, offset, size)
  stalled = world.disk.in_flight()
  for _ in 0..40 { world.submit_any() }

  while world.disk.in_flight().find_where(command => not stalled.has(command)) is some(position) {
    world.disk.finish(position, is_ok: not world.rng.chance(0.1))
    world.collect()
  }

  expect not world.model.is_syncing()
  for life in world.model.lives {
    for each in life.history {
      is_apart = life.file != 0
        or each.size == 0
        or (each.offset + each.size - 1) / block_size < offset / block_size
        or each.offset / block_size > (offset + size - 1) / block_size

      if is_apart { expect each.ended is not none }
    }
  }

  world.settle()
  world.model.expect_right_reads()
}

test "a crash while formatting leaves the old volume, the new one or none" (seed: Int) {
  var world = World.new(seed, failure_rate: 0.0, shape: each(Shape.small, :odd_sized, :long_log))
  world.run(60)
  world.disk.failure_rate = 0.68  // 15% of commands fail all five of their tries.
  _ = with Device = edit world.disk {
    Volume.format(world.shape.max_files())
  } catch StartError(:device_failed) {}

  world.disk.failure_rate = 0.0
  world.disk.crash()
  world.volume = with Device = edit world.disk { Volume.mount() } catch StartError(:not_a_volume) {
    return
  }

  if not world.volume.files().is_empty() { world.expect_recovered() }
}
