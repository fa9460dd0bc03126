// Random requests, failures and crashes on disks of several shapes, checked against plain files.

import directio { Ending, FileId, Outcome, RequestId, StartError, Volume }
import random
import directio/device { Device, Geometry }
import directio/sim_disk { SimDisk }
import ../test/calls { Mount }
import ./faulty { FaultyDisk }
import ./plain { PlainFile, leftover }

// Requests start within a file's first `reach` blocks. `ballast` is how many extents one more file
// is given at the start, which makes every snapshot at least that long.
table Shape | block_size: Int | block_count: Int | file_count: u32 | reach: Int | ballast: Int {
  small     | 64              | 80               | 3               | 10         | 0
  least     | 64              | 8                | 1               | 1          | 0
  crowded   | 128             | 24               | 4               | 6          | 0
  odd_sized | 101             | 70               | 2               | 10         | 0
  sectors   | 512             | 20               | 2               | 5          | 0
  pages     | 4096            | 9                | 2               | 2          | 0
  sparse    | 96              | 400              | 6               | 60         | 0
  long_log  | 64              | 1000             | 3               | 10         | 245
}

// Times are counts of the events so far. What a mount found dates from 0.
type Time = Int
const forever_later: Time = 1 << 60

type Action = write(List<u8>) | read | punch | truncate

// A truncate's range goes from its length to the end of the longest file.
type Submitted { request: RequestId, offset: Int, action: Action, size: Int }
type Ended { ending: Ending, at: Time }
type Extended { length: Int, at: Time }

// A block that a file no longer has, and that isn't free yet. It's covered once a sync has begun.
type Retired { device_block: Int, is_covered: Bool = false }

// One file, from its creation or the last mount until its removal.
type Life {
  file: FileId,
  first_bytes: List<u8> = [],
  created_at: Time = 0,
  removed_at: Time = forever_later,
  history: List<Submitted> = [],
  extends: List<Extended> = [],
  reserved_at: Map<Int, Time> = Map(),  // When the file got each block that it has.
  given_back_at: Map<Int, Time> = Map(),
  places: Map<Int, Int> = Map(),  // Where each block that it has is on the device.
  retired: Map<Int, Retired> = Map(),

  // The blocks that a punch or a truncate is to give back.
  dropped_by: Map<Int, RequestId> = Map(),
  is_damaged: Bool = false,
}

type World {
  shape: Shape,
  disk: SimDisk,
  volume: Volume,
  rng: random.Rng,
  failure_rate: F64,
  data_blocks: Int,
  now: Time = 0,
  lives: List<Life> = [],
  syncs: Map<RequestId, Time> = Map(),
  endings: Map<RequestId, Ended> = Map(),
}

fn Shape.max_files(self) -> u32 {
  if @ballast > 0 { @file_count + 1 } else { @file_count }
}

fn World.new(seed: Int, failure_rate: F64, shape: Shape = :small) -> World {
  geometry = Geometry { block_size: shape.block_size, block_count: shape.block_count }
  var disk = SimDisk.new(geometry, leftover, seed)
  volume = with Device = edit disk { Volume.format(shape.max_files()) }
  data_blocks = volume.free_blocks()
  var world = World { shape, disk, volume, rng: random.new(seed), failure_rate, data_blocks }
  for i in 0..shape.ballast {
    world.create_if_missing(shape.file_count)
    world.reserve(shape.file_count, i << 30, 1)
  }

  world
}

fn World.tick(edit self) -> Time {
  @now += 1
  @now
}

// Half of all sizes are whole blocks.
fn World.random_size(edit self, blocks: Int) -> Int {
  block_size = @shape.block_size
  @rng.below(blocks) * block_size + (if @rng.chance(0.5) { 0 } else { @rng.below(block_size) })
}

fn World.life(self, file: FileId) -> edit Life {
  @lives.last_where(life => life.file == file) else panic("the file was created")
}

fn World.create_if_missing(edit self, file: FileId) {
  @volume.create(file) catch :file_exists { return }
  created_at = @tick()
  @lives.push(Life { file, created_at })
}

fn World.remove(edit self, file: FileId) {
  if @life(file).history.any(each => not @endings.has(each.request)) {
    expect @volume.remove(file) fails :file_busy
    return
  }

  @volume.remove(file)
  now = @tick()
  edit life = @life(file)
  life.removed_at = now
  for block, device_block in life.places { life.retired[block] = Retired { device_block } }
}

// The blocks that these bytes need, and that the file hasn't been given yet.
fn World.missing_blocks(self, file: FileId, offset: Int, size: Int) -> List<Int> {
  var missing = List<Int>()
  for at in offset..offset + size {
    block = at / @shape.block_size
    if missing.last() != block and not @life(file).reserved_at.has(block) { missing.push(block) }
  }

  missing
}

// A call takes again each block that the file has given back there, if no sync has freed it. It's
// refused exactly if it needs more other blocks than are free, and otherwise takes just those.
fn World.note_blocks(
  edit self,
  file: FileId,
  offset: Int,
  size: Int,
  were_free: Int,
  is_refused: Bool,
) {
  missing = @missing_blocks(file, offset, size)
  needed = missing.count(block => not @life(file).retired.has(block))
  expect is_refused == (needed > were_free)
  expect @volume.free_blocks() == if is_refused { were_free } else { were_free - needed }
  if is_refused { return }
  (now, places) = (@tick(), @places_of(file))
  for block in missing {
    @life(file).reserved_at[block] = now
    if @life(file).retired.swap_remove(block) is some(retired) {
      expect places.get(block) == retired.device_block
    }
  }

  @life(file).places = places
  for at in offset..offset + size {
    _ = @life(file).dropped_by.swap_remove(at / @shape.block_size)
  }
}

fn World.places_of(self, file: FileId) -> Map<Int, Int> {
  var places = Map<Int, Int>()
  for extent in @volume.extents(file) {
    for i in 0..extent.count { places[extent.file_block + i] = extent.device_block + i }
  }

  places
}

// A file only loses a block to a punch or a truncate, and has lost it by the time that ends.
fn World.note_given_back(edit self, file: FileId) {
  (blocks, now) = (@places_of(file), @tick())
  edit life = @lives.last_where(each => each.file == file) else panic("the file was created")
  for block in life.reserved_at.keys() {
    if not blocks.has(block) {
      expect life.dropped_by.swap_remove(block) is not none
      _ = life.reserved_at.swap_remove(block)
      life.given_back_at[block] = now
      device_block = life.places.swap_remove(block) else panic("the file had the block")
      life.retired[block] = Retired { device_block }
    }
  }

  expect blocks.size == life.reserved_at.size and blocks == life.places
  expect life.dropped_by.all((_, request) => not @endings.has(request))
}

// The requests in progress whose ranges share a block with this one.
fn World.touching(self, file: FileId, offset: Int, size: Int) -> List<Submitted> {
  block_size = @shape.block_size
  @life(file).history.filter(
    each => not @endings.has(each.request)
      and size > 0
      and each.size > 0
      and each.offset / block_size <= (offset + size - 1) / block_size
      and offset / block_size <= (each.offset + each.size - 1) / block_size
  )
}

fn World.meets_truncate(self, file: FileId, offset: Int, size: Int) -> Bool {
  @touching(file, offset, size).any(each => each.action is :truncate)
}

fn World.reserve(edit self, file: FileId, offset: Int, size: Int) {
  if @meets_truncate(file, offset, size) {
    expect @volume.reserve(file, offset, size) fails :file_busy
    return
  }

  were_free = @volume.free_blocks()
  var is_refused = false
  @volume.reserve(file, offset, size) catch :no_space { is_refused = true }
  @note_blocks(file, offset, size, were_free, is_refused)
}

fn World.write(edit self, file: FileId, offset: Int, size: Int) {
  bytes = List.filled_by(size, _ => u8(@rng.between(1, leftover - 1)))
  if @meets_truncate(file, offset, size) {
    with Device = edit @disk { expect @volume.write(file, offset, bytes) fails :file_busy }
    return
  }

  were_free = @volume.free_blocks()
  if @life(file).is_damaged and size > 0 and offset + size > @life(file).first_bytes.size {
    with Device = edit @disk {
      expect @volume.write(file, offset, bytes) fails :damaged_file
    }

    expect @volume.free_blocks() == were_free
    return
  }

  request = with Device = edit @disk { @volume.write(file, offset, bytes) } catch :no_space {
    @note_blocks(file, offset, size, were_free, is_refused: true)
    return
  }

  @note_blocks(file, offset, size, were_free, is_refused: false)
  @life(file).history.push(Submitted { request, offset, action: :write(bytes), size })
}

fn World.read(edit self, file: FileId, offset: Int, wanted: Int) {
  size = max(0, min(wanted, @plain_length(@life(file), forever_later) - offset))
  if @meets_truncate(file, offset, size) {
    with Device = edit @disk { expect @volume.read(file, offset, wanted) fails :file_busy }
    return
  }

  request = with Device = edit @disk { @volume.read(file, offset, wanted) }
  @life(file).history.push(Submitted { request, offset, action: :read, size })
}

fn World.punch(edit self, file: FileId, offset: Int, size: Int) {
  if @meets_truncate(file, offset, size) {
    with Device = edit @disk { expect @volume.punch(file, offset, size) fails :file_busy }
    return
  }

  were_free = @volume.free_blocks()
  request = with Device = edit @disk { @volume.punch(file, offset, size) }
  expect @volume.free_blocks() == were_free
  punch = Submitted { request, offset, action: :punch, size }
  @life(file).history.push(punch)
  block_size = @shape.block_size
  @life(file).note_dropped(punch, block_size)
}

fn Life.note_dropped(edit self, by: Submitted, block_size: Int) {
  for block in @reserved_at.keys() {
    if by.offset <= block * block_size and (block + 1) * block_size <= by.offset + by.size {
      _ = @dropped_by.get_or_insert(block, by.request)
    }
  }
}

fn World.truncate(edit self, file: FileId, length: Int) {
  size = (1 << 56) - length
  is_busy = not @touching(file, length, size).is_empty()
  is_past_end = length > @plain_length(@life(file), forever_later)
  were_free = @volume.free_blocks()
  with Device = edit @disk {
    if is_busy {
      expect @volume.truncate(file, length) fails :file_busy
    } else if is_past_end {
      expect @volume.truncate(file, length) fails :past_end
    } else {
      request = @volume.truncate(file, length)
      @life(file).history.push(Submitted { request, offset: length, action: :truncate, size })
    }
  }

  expect @volume.free_blocks() == were_free
}

fn World.extend(edit self, file: FileId, length: Int) {
  (were_free, extents) = (@volume.free_blocks(), @volume.extents(file))
  if @meets_truncate(file, 0, 1 << 56) {
    expect @volume.extend(file, length) fails :file_busy
  } else if @life(file).is_damaged and length > @life(file).first_bytes.size {
    expect @volume.extend(file, length) fails :damaged_file
  } else {
    @volume.extend(file, length)
    at = @tick()
    @life(file).extends.push(Extended { length, at })
  }

  expect @volume.free_blocks() == were_free and @volume.extents(file) == extents
}

// A truncate does nothing to its file's blocks or damage unless it succeeds.
fn World.note_written(edit self, request: RequestId) {
  for edit life in @lives {
    truncate = life.history.last_where(each => each.action is :truncate) else continue
    if truncate.request == request {
      life.note_dropped(truncate, @shape.block_size)
      life.is_damaged = false
    }
  }
}

fn World.is_syncing(self) -> Bool { @syncs.any((request, _) => not @endings.has(request)) }

fn World.cover_retired(edit self) {
  for edit life in @lives {
    for _, edit retired in life.retired { retired.is_covered = true }
  }
}

// Syncs that came during another begin when that one ends.
fn World.note_syncs_ended(edit self, ending: Ending) {
  if ending == :synced {
    for edit life in @lives { life.retired.retain((_, retired) => not retired.is_covered) }
  }

  if @is_syncing() { @cover_retired() }
}

fn World.sync(edit self) {
  if not @is_syncing() { @cover_retired() }
  request = with Device = edit @disk { @volume.sync() }
  @syncs[request] = @tick()
}

fn World.submit_any(edit self) {
  file = u32(@rng.below(@shape.file_count))
  @create_if_missing(file)
  (offset, size) = (@random_size(@shape.reach), @random_size(4))
  match @rng.below(23) {
    0 => @remove(file)
    1 => @reserve(file, offset, size)
    2..=3 => @sync()
    4..=8 => @read(file, offset, size)
    9..=10 => @punch(file, offset, size)
    11 => @punch(file, offset, if @rng.chance(0.2) { (1 << 56) - offset } else { 3 * size })
    12 => @truncate(file, offset)
    13 => @truncate(file, max(0, @volume.length(file) - size))
    14 => @extend(file, offset)
    15 => @extend(file, @volume.length(file) + size)
    else => @write(file, offset, size)
  }

  @collect()
}

fn World.finish_any(edit self) {
  count = @disk.in_flight().size
  if count > 0 {
    @disk.finish(@rng.below(count), is_ok: not @rng.chance(@failure_rate))
  }

  @collect()
}

fn World.poll(edit self) -> Outcome? {
  with Device = edit @disk { @volume.poll() }
}

fn World.collect(edit self) {
  var sync_ending: Ending? = none
  while @poll() is some(outcome) {
    at = @tick()
    expect @endings.put(outcome.request, Ended { ending: outcome.ending, at }) is none
    expect outcome.ending != :failed or @failure_rate > 0.0
    if outcome.ending == :written { @note_written(outcome.request) }
    if @syncs.has(outcome.request) { sync_ending = outcome.ending }
  }

  if sync_ending is some(ending) { @note_syncs_ended(ending) }

  for file in @volume.files() {
    expect @volume.length(file) == @plain_length(@life(file), forever_later)
    @note_given_back(file)
  }

  expect @volume.damaged_files() == @volume.files().filter(file => @life(file).is_damaged)
  expect @owned_blocks() + @volume.free_blocks() + @lives.sum(life => life.retired.size)
    == @data_blocks
}

fn World.settle(edit self) {
  while not @disk.in_flight().is_empty() { @finish_any() }
  expect @lives.all(life => life.history.all(each => @endings.has(each.request)))
  expect @syncs.all((request, _) => @endings.has(request))
}

fn World.was_written(self, request: RequestId, by_time: Time) -> Bool {
  @endings.get(request) is some(ended) and ended.ending == :written and ended.at < by_time
}

fn World.plain_length(self, life: Life, time: Time) -> Int {
  var length = life.first_bytes.size, truncated_at: Time = 0
  for each in life.history {
    if not @was_written(each.request, time) { continue }
    if each.action is :write(_) and each.size > 0 { length = max(length, each.offset + each.size) }
    if each.action is :truncate {
      length = each.offset
      truncated_at = (@endings.get(each.request) else panic("it has succeeded")).at
    }
  }

  for each in life.extends {
    if truncated_at < each.at < time { length = max(length, each.length) }
  }

  length
}

// Whether a file has had this length at any time from `since` on.
fn World.has_had_length(self, life: Life, length: Int, since: Time) -> Bool {
  @plain_length(life, since) == length
    or @endings.any((_, ended) => ended.at >= since and @plain_length(life, ended.at + 1) == length)
    or life.extends.any(each => each.at >= since and @plain_length(life, each.at + 1) == length)
}

// Counts the files' blocks, and checks that none is shared or retired, that no two extents could be
// joined, and that the device has no command on a data block that isn't a file's.
fn World.owned_blocks(self) -> Int {
  var owned = Set<Int>()
  for file in @volume.files() {
    extents = @volume.extents(file)
    for i, extent in extents {
      for block in extent.device_block..extent.device_block + extent.count {
        expect owned.add(block)
      }

      before = extents.get(i - 1) else continue
      expect before.file_block + before.count < extent.file_block
        or before.device_block + before.count != extent.device_block
        or before.is_written != extent.is_written
    }
  }

  expect @lives.all(life => life.retired.all((_, retired) => not owned.has(retired.device_block)))
  for command in @disk.in_flight() {
    for block in command.block..command.block + command.count {
      expect block < @shape.block_count - @data_blocks or owned.has(block)
    }
  }

  owned.size
}

// Goes through a file's requests in submission order, and checks each read. Only the requests that
// had succeeded by `time` are sure to be in the file.
fn World.replay(self, life: Life, time: Time) -> PlainFile {
  var file = PlainFile.new()
  file.apply(0, life.first_bytes, is_certain: true)
  for each in life.history {
    match each.action {
      :write(bytes) => file.apply(each.offset, bytes, is_certain: @was_written(each.request, time))
      :punch => {
        (end, block_size) = (each.offset + each.size, @shape.block_size)
        file.zero(each.offset, end, is_certain: @was_written(each.request, time))

        // Even one that fails clears its whole blocks.
        has_ended = @endings.get(each.request) is some(ended) and ended.at < time
        file.zero(each.offset.round_up(block_size), end - end % block_size, is_certain: has_ended)
      }
      :truncate => {
        has_succeeded = @was_written(each.request, forever_later)
        end = if has_succeeded {
          each.offset + each.size
        } else {
          each.offset.round_up(@shape.block_size)
        }

        file.zero(each.offset, end, is_certain: @was_written(each.request, time))
      }
      :read => if @endings.get(each.request)?.ending is some(:bytes(bytes)) {
        expect bytes.size == each.size and file.find_wrong(each.offset, bytes) is none
      }
    }
  }

  file
}

fn World.expect_right_reads(self) {
  for life in @lives { _ = @replay(life, forever_later) }
}

// Some runs keep few requests in flight, and others let them pile up.
fn World.run(edit self, steps: Int) {
  eagerness = 0.2 + 0.5 * @rng.float()
  for _ in 0..steps {
    if @rng.chance(eagerness) { @submit_any() } else { @finish_any() }
  }
}

// Sometimes only the program crashes, and the disk carries on. Mounting may fail and crash too, or
// leave some files damaged.
fn World.crash_and_mount(edit self) {
  @disk.failure_rate = 0.63  // One command in ten fails all five of its tries.
  loop {
    if @rng.chance(0.7) { @disk.crash() }
    @volume = with Device = edit @disk { Volume.mount() } catch StartError(:device_failed) {
      continue
    }

    break
  }

  @disk.failure_rate = 0.0
}

fn World.contents(edit self, file: FileId) -> List<u8> {
  with Device = edit @disk {
    _ = @volume.read(file, 0, Int.max_value())
    :bytes(bytes) = @volume.wait()?.ending else panic("the disk isn't failing")
    bytes
  }
}

// Checks what a mount found against the last sync that succeeded, and starts a new history from it.
fn World.expect_recovered(edit self) {
  var synced_at: Time = 1
  for request, time in @syncs {
    if @endings.get(request)?.ending == :synced { synced_at = max(synced_at, time) }
  }

  for life in @lives {
    is_durable = life.created_at < synced_at and life.removed_at == forever_later
    if is_durable { expect @volume.files().has(life.file) }
  }

  var found = List<Life>()
  for file in @volume.files() {
    bytes = @contents(file)
    places = @places_of(file)
    reserved_at = Map.of(places.keys(), block => (block, 0))
    expect @lives.any(
      life => life.file == file
        and life.removed_at > synced_at
        and @has_had_length(life, bytes.size, since: synced_at)
        and @replay(life, synced_at).find_wrong(0, bytes) is none
        and life.reserved_at.all((block, time) => time > synced_at or reserved_at.has(block))
        and reserved_at.all(
          (block, _) => life.reserved_at.has(block)
            or (life.given_back_at.get(block) else 0) > synced_at
        )
    )
    is_damaged = @volume.damaged_files().has(file)
    found.push(Life { file, first_bytes: bytes, reserved_at, places, is_damaged })
  }

  @lives = found
  expect @owned_blocks() + @volume.free_blocks() == @data_blocks
  @syncs.clear()
  @endings.clear()
}

fn expect_reads_in_order(take start: World) {
  var world = start
  world.run(120)
  world.settle()
  world.failure_rate = 0.0
  for file in world.volume.files() { world.read(file, 0, Int.max_value()) }
  world.sync()
  world.settle()
  world.expect_right_reads()
  expect world.owned_blocks() + world.volume.free_blocks() == world.data_blocks
}

fn expect_crashes_survived(take start: World, crash_count: Int) {
  var world = start
  for _ in 0..crash_count {
    steps = world.rng.below(150)
    world.run(steps)
    world.expect_right_reads()
    world.crash_and_mount()
    world.expect_recovered()
  }
}

test "reads see the writes in submission order, and nothing else" (seed: Int) {
  expect_reads_in_order(World.new(seed, failure_rate: each(0.0, 0.2)))
}

test "reads see the writes in submission order on a disk of every shape" (seed: Int) {
  set_time_limit(120s)
  expect_reads_in_order(World.new(seed, failure_rate: 0.1, shape: each(Shape.all)))
}

test "a crash keeps what was synced, and shows nothing that wasn't written there" (seed: Int) {
  expect_crashes_survived(World.new(seed, failure_rate: each(0.0, 0.1)), crash_count: 6)
}

test "crashes are survived on a disk of every shape" (seed: Int) {
  set_time_limit(120s)
  expect_crashes_survived(
    World.new(seed, failure_rate: 0.05, shape: each(Shape.all)),
    crash_count: 4,
  )
}

// A copy of the disk, as a device that can be given lasting faults.
fn World.faulty_copy(self) -> FaultyDisk {
  geometry = Geometry { block_size: @shape.block_size, block_count: @shape.block_count }
  FaultyDisk { disk: copy @disk, shape: geometry }
}

// Checks that a volume on the present device has just the files, blocks and bytes of this one.
fn World.expect_same_files(edit self, edit other: Volume) {
  expect other.files() == @volume.files() and other.free_blocks() == @volume.free_blocks()
  for file in other.files() {
    expect other.extents(file) == @volume.extents(file)
    _ = other.read(file, 0, Int.max_value())
    expect other.wait()?.ending == :bytes(@contents(file))
  }
}

test "a read-only mount recovers what a mount does, and only ever reads" (seed: Int) {
  set_time_limit(120s)
  var world = World.new(seed, failure_rate: 0.05, shape: each(Shape.all))
  world.run(100)
  world.disk.crash()
  var device = world.faulty_copy()
  device.is_worn_out = true
  world.crash_and_mount()
  world.expect_recovered()

  with Device = edit device {
    var volume = Volume.mount_read_only()
    for _ in 0..20 {
      file = u32(world.rng.below(world.shape.file_count + 1))
      (offset, size) = (world.random_size(world.shape.reach) - 1, world.random_size(4))
      expect volume.create(file) fails :read_only
      expect volume.remove(file) fails :read_only
      expect volume.reserve(file, offset, size) fails :read_only
      expect volume.extend(file, offset) fails :read_only
      expect volume.write(file, offset, List.filled(size, 1)) fails :read_only
      expect volume.punch(file, offset, size) fails :read_only
      expect volume.truncate(file, offset) fails :read_only
      request = volume.sync()
      expect volume.poll() == Outcome { request, ending: :failed }
    }

    expect volume.damaged_files() == []
    world.expect_same_files(edit volume)
  }

  expect device.tries.all(command => command.kind is :reading)
}

test "a mount that succeeds gives all that was synced, whichever log blocks it can't read" (
  seed: Int,
) {
  set_time_limit(120s)
  var world = World.new(seed, failure_rate: 0.1, shape: each(Shape.all))
  world.run(150)
  world.disk.crash()
  crashed = world.faulty_copy()
  world.crash_and_mount()
  world.expect_recovered()

  log_size = world.shape.block_count - world.data_blocks - 1
  for _ in 0..8 {
    unreadable =
      Set.of(List.filled_by(world.rng.between(1, 3), _ => world.rng.between(1, log_size)))
    with Device = FaultyDisk { ..crashed, unreadable } {
      var volume = Mount.all[world.rng.below(2)].run() catch StartError(:device_failed) { continue }
      world.expect_same_files(edit volume)
    }
  }
}

test "while one write is stalled, every request that shares no block with it ends" (seed: Int) {
  var world = World.new(seed, failure_rate: 0.1)
  block_size = world.shape.block_size
  world.run(30)
  world.settle()
  (offset, size) = (world.random_size(10), 1 + world.random_size(3))
  world.create_if_missing(0)
  world.write(0, offset, size)
  stalled = world.disk.in_flight()
  for _ in 0..40 { world.submit_any() }

  while world.disk.in_flight().find_where(command => not stalled.has(command)) is some(position) {
    world.disk.finish(position, is_ok: not world.rng.chance(0.1))
    world.collect()
  }

  expect world.syncs.all((request, _) => world.endings.has(request))
  for life in world.lives {
    for each in life.history {
      is_apart = life.file != 0
        or each.size == 0
        or (each.offset + each.size - 1) / block_size < offset / block_size
        or each.offset / block_size > (offset + size - 1) / block_size

      if is_apart { expect world.endings.has(each.request) }
    }
  }

  world.settle()
  world.expect_right_reads()
}

test "a crash while formatting leaves the old volume, the new one or none" (seed: Int) {
  var world = World.new(seed, failure_rate: 0.0, shape: each(Shape.small, :odd_sized, :long_log))
  world.run(60)
  world.disk.failure_rate = 0.68  // 15% of commands fail all five of their tries.
  _ = with Device = edit world.disk {
    Volume.format(world.shape.max_files())
  } catch StartError(:device_failed) {}

  world.disk.failure_rate = 0.0
  world.disk.crash()
  world.volume = with Device = edit world.disk { Volume.mount() } catch StartError(:not_a_volume) {
    return
  }

  if not world.volume.files().is_empty() { world.expect_recovered() }
}
