// Drives a volume with random requests, failures and crashes, and compares it with the model.

import directio { FileId, Outcome, StartError, Volume }
import random
import directio/device { Device, Geometry }
import directio/sim_disk { SimDisk }
import ../test/calls { read_now }
import ./faulty { FaultyDisk }
import ./model { Found, Model, Places, Submitted }
import ./plain { leftover }

// Requests start within a file's first `reach` blocks. `ballast` is how many extents one more file
// is given at the start, which makes every snapshot at least that long.
pub table Shape | block_size: Int | block_count: Int | file_count: u32 | reach: Int | ballast: Int {
  small         | 64              | 80               | 3               | 10         | 0
  least         | 64              | 8                | 1               | 1          | 0
  crowded       | 128             | 24               | 4               | 6          | 0
  odd_sized     | 101             | 70               | 2               | 10         | 0
  sectors       | 512             | 20               | 2               | 5          | 0
  pages         | 4096            | 9                | 2               | 2          | 0
  sparse        | 96              | 400              | 6               | 60         | 0
  long_log      | 64              | 1000             | 3               | 10         | 245
}

pub data World {
  shape: Shape,
  disk: SimDisk,
  volume: Volume,
  rng: random.Rng,
  failure_rate: F64,
  data_blocks: Int,
  model: Model,
}

pub fn Shape.max_files(self) -> u32 {
  if @ballast > 0 { @file_count + 1 } else { @file_count }
}

pub fn World.new(seed: Int, failure_rate: F64, shape: Shape = :small) -> World {
  geometry = Geometry { block_size: shape.block_size, block_count: shape.block_count }
  var disk = SimDisk.new(geometry, leftover, seed)
  volume = with Device = edit disk { Volume.format(shape.max_files()) }
  data_blocks = volume.free_blocks()
  (rng, model) = (random.new(seed), Model.new(shape.block_size))
  var world = World { shape, disk, volume, rng, failure_rate, data_blocks, model }
  for i in 0..shape.ballast {
    world.create_if_missing(shape.file_count)
    world.reserve(shape.file_count, i << 30, 1)
  }

  world
}

// Half of all sizes are whole blocks.
pub fn World.random_size(edit self, blocks: Int) -> Int {
  block_size = @shape.block_size
  @rng.below(blocks) * block_size + (if @rng.chance(0.5) { 0 } else { @rng.below(block_size) })
}

pub fn World.create_if_missing(edit self, file: FileId) {
  @volume.create(file) catch :file_exists { return }
  @model.create(file)
}

fn World.remove(edit self, file: FileId) {
  if @model.life(file).is_busy() {
    expect @volume.remove(file) fails :file_busy
    return
  }

  @volume.remove(file)
  now = @model.tick()
  @model.life(file).remove(now)
}

// A call is refused exactly if it needs more blocks than are free, and otherwise takes just those.
fn World.note_blocks(
  edit self,
  file: FileId,
  offset: Int,
  size: Int,
  were_free: Int,
  is_refused: Bool,
) {
  needed = @model.life(file).count_needed(offset, size)
  expect is_refused == (needed > were_free)
  expect @volume.free_blocks() == if is_refused { were_free } else { were_free - needed }
  if is_refused { return }
  (now, places) = (@model.tick(), @places_of(file))
  @model.life(file).reserve(offset, size, places, now)
}

fn World.places_of(self, file: FileId) -> Places {
  var places = Map<Int, Int>()
  for extent in @volume.extents(file) {
    for i in 0..extent.count { places[extent.file_block + i] = extent.device_block + i }
  }

  places
}

fn World.reserve(edit self, file: FileId, offset: Int, size: Int) {
  if @model.life(file).meets_truncate(offset, size) {
    expect @volume.reserve(file, offset, size) fails :file_busy
    return
  }

  were_free = @volume.free_blocks()
  var is_refused = false
  @volume.reserve(file, offset, size) catch :no_space { is_refused = true }
  @note_blocks(file, offset, size, were_free, is_refused)
}

pub fn World.write(edit self, file: FileId, offset: Int, size: Int) {
  bytes = List.filled_by(size, _ => u8(@rng.between(1, leftover - 1)))
  if @model.life(file).meets_truncate(offset, size) {
    with Device = edit @disk { expect @volume.write(file, offset, bytes) fails :file_busy }
    return
  }

  were_free = @volume.free_blocks()
  if size > 0 and @model.life(file).would_uncover_damage(offset + size) {
    with Device = edit @disk {
      expect @volume.write(file, offset, bytes) fails :damaged_file
    }

    expect @volume.free_blocks() == were_free
    return
  }

  request = with Device = edit @disk { @volume.write(file, offset, bytes) } catch :no_space {
    @note_blocks(file, offset, size, were_free, is_refused: true)
    return
  }

  @note_blocks(file, offset, size, were_free, is_refused: false)
  @model.life(file).submit(Submitted { request, offset, action: :write(bytes), size })
}

pub fn World.read(edit self, file: FileId, offset: Int, wanted: Int) {
  size = max(0, min(wanted, @model.life(file).length() - offset))
  if @model.life(file).meets_truncate(offset, size) {
    with Device = edit @disk { expect @volume.read(file, offset, wanted) fails :file_busy }
    return
  }

  request = with Device = edit @disk { @volume.read(file, offset, wanted) }
  @model.life(file).submit(Submitted { request, offset, action: :read, size })
}

fn World.punch(edit self, file: FileId, offset: Int, size: Int) {
  if @model.life(file).meets_truncate(offset, size) {
    with Device = edit @disk { expect @volume.punch(file, offset, size) fails :file_busy }
    return
  }

  were_free = @volume.free_blocks()
  request = with Device = edit @disk { @volume.punch(file, offset, size) }
  expect @volume.free_blocks() == were_free
  @model.life(file).submit(Submitted { request, offset, action: :punch, size })
}

fn World.truncate(edit self, file: FileId, length: Int) {
  size = (1 << 56) - length
  is_busy = not @model.life(file).touching(length, size).is_empty()
  is_past_end = length > @model.life(file).length()
  were_free = @volume.free_blocks()
  with Device = edit @disk {
    if is_busy {
      expect @volume.truncate(file, length) fails :file_busy
    } else if is_past_end {
      expect @volume.truncate(file, length) fails :past_end
    } else {
      request = @volume.truncate(file, length)
      @model.life(file).submit(Submitted { request, offset: length, action: :truncate, size })
    }
  }

  expect @volume.free_blocks() == were_free
}

fn World.extend(edit self, file: FileId, length: Int) {
  (were_free, extents) = (@volume.free_blocks(), @volume.extents(file))
  if @model.life(file).meets_truncate(0, 1 << 56) {
    expect @volume.extend(file, length) fails :file_busy
  } else if @model.life(file).would_uncover_damage(length) {
    expect @volume.extend(file, length) fails :damaged_file
  } else {
    @volume.extend(file, length)
    now = @model.tick()
    @model.life(file).extend(length, now)
  }

  expect @volume.free_blocks() == were_free and @volume.extents(file) == extents
}

pub fn World.sync(edit self) {
  request = with Device = edit @disk { @volume.sync() }
  @model.sync(request)
}

pub fn World.submit_any(edit self) {
  file = u32(@rng.below(@shape.file_count))
  @create_if_missing(file)
  (offset, size) = (@random_size(@shape.reach), @random_size(4))
  match @rng.below(23) {
    0 => @remove(file)
    1 => @reserve(file, offset, size)
    2..=3 => @sync()
    4..=8 => @read(file, offset, size)
    9..=10 => @punch(file, offset, size)
    11 => @punch(file, offset, if @rng.chance(0.2) { (1 << 56) - offset } else { 3 * size })
    12 => @truncate(file, offset)
    13 => @truncate(file, max(0, @volume.length(file) - size))
    14 => @extend(file, offset)
    15 => @extend(file, @volume.length(file) + size)
    else => @write(file, offset, size)
  }

  @collect()
}

fn World.finish_any(edit self) {
  count = @disk.in_flight().size
  if count > 0 {
    @disk.finish(@rng.below(count), is_ok: not @rng.chance(@failure_rate))
  }

  @collect()
}

fn World.poll(edit self) -> Outcome? {
  with Device = edit @disk { @volume.poll() }
}

// Gives the model the outcomes that are ready, and compares the volume with it.
pub fn World.collect(edit self) {
  var outcomes = List<Outcome>()
  while @poll() is some(outcome) {
    expect outcome.ending != :failed or @failure_rate > 0.0
    outcomes.push(outcome)
  }

  @model.end(outcomes)
  for file in @volume.files() {
    expect @volume.length(file) == @model.life(file).length()
    (now, places) = (@model.tick(), @places_of(file))
    @model.life(file).follow_blocks(places, now)
  }

  expect @volume.damaged_files() == @volume.files().filter(file => @model.life(file).is_damaged)
  expect @owned_blocks() + @volume.free_blocks() + @model.retired_blocks().size == @data_blocks
}

pub fn World.settle(edit self) {
  while not @disk.in_flight().is_empty() { @finish_any() }
  expect @model.lives.all(life => not life.is_busy()) and not @model.is_syncing()
}

// Counts the files' blocks, and checks that none is shared or retired, that no two extents could be
// joined, and that the device has no command on a data block that isn't a file's.
pub fn World.owned_blocks(self) -> Int {
  var owned = Set<Int>()
  for file in @volume.files() {
    extents = @volume.extents(file)
    for i, extent in extents {
      for block in extent.device_block..extent.device_block + extent.count {
        expect owned.add(block)
      }

      before = extents.get(i - 1) else continue
      expect before.file_block + before.count < extent.file_block
        or before.device_block + before.count != extent.device_block
        or before.is_written != extent.is_written
    }
  }

  expect @model.retired_blocks().all(block => not owned.has(block))
  for command in @disk.in_flight() {
    for block in command.block..command.block + command.count {
      expect block < @shape.block_count - @data_blocks or owned.has(block)
    }
  }

  owned.size
}

// Some runs keep few requests in flight, and others let them pile up.
pub fn World.run(edit self, steps: Int) {
  eagerness = 0.2 + 0.5 * @rng.float()
  for _ in 0..steps {
    if @rng.chance(eagerness) { @submit_any() } else { @finish_any() }
  }
}

// Sometimes only the program crashes, and the disk carries on. Mounting may fail and crash too, or
// leave some files damaged.
pub fn World.crash_and_mount(edit self) {
  @disk.failure_rate = 0.63  // One command in ten fails all five of its tries.
  loop {
    if @rng.chance(0.7) { @disk.crash() }
    @volume = with Device = edit @disk { Volume.mount() } catch StartError(:device_failed) {
      continue
    }

    break
  }

  @disk.failure_rate = 0.0
}

fn World.contents(edit self, file: FileId) -> List<u8> {
  ending = with Device = edit @disk { read_now(edit @volume, file, 0, Int.max_value()) }
  :bytes(bytes) = ending else panic("the disk isn't failing")
  bytes
}

// Has the model check what a mount found, and start a new history from it.
pub fn World.expect_recovered(edit self) {
  found = @volume.files().map(file => Found {
    file,
    bytes: @contents(file),
    places: @places_of(file),
    is_damaged: @volume.damaged_files().has(file),
  })

  @model.recover(found)
  expect @owned_blocks() + @volume.free_blocks() == @data_blocks
}

// A copy of the disk, as a device that can be given lasting faults.
pub fn World.faulty_copy(self) -> FaultyDisk {
  geometry = Geometry { block_size: @shape.block_size, block_count: @shape.block_count }
  FaultyDisk { disk: copy @disk, shape: geometry }
}

// Checks that a volume on the present device has just the files, blocks and bytes of this one.
pub fn World.expect_same_files(edit self, edit other: Volume) {
  expect other.files() == @volume.files() and other.free_blocks() == @volume.free_blocks()
  for file in other.files() {
    expect other.extents(file) == @volume.extents(file)
    expect read_now(edit other, file, 0, Int.max_value()) == :bytes(@contents(file))
  }
}
