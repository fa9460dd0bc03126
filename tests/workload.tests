// Random requests on a small, busy disk, checked against plain files.

import directio { Ending, FileId, Outcome, RequestId, Volume }
import random
import ../device { Device, Geometry }
import ../sim_disk { SimDisk }
import ./plain { PlainFile, leftover }

const block_size = 64
const block_count = 80
const file_count: u32 = 3

type Action = write(List<u8>) | read
type Submitted { request: RequestId, file: FileId, offset: Int, action: Action, size: Int }

type World {
  disk: SimDisk,
  volume: Volume,
  rng: random.Rng,
  failure_rate: F64,
  data_blocks: Int,
  history: List<Submitted> = [],
  endings: Map<RequestId, Ending> = Map(),
}

fn World.new(seed: Int, failure_rate: F64) -> World {
  var disk = SimDisk.new(Geometry { block_size, block_count }, leftover, seed)
  var volume = with Device = edit disk { Volume.format(max_files: file_count) }
  for file in 0..file_count { volume.create(u32(file)) }
  data_blocks = volume.free_blocks()
  World { disk, volume, rng: random.new(seed), failure_rate, data_blocks }
}

// Half of all places are on the edge of a block.
fn World.random_size(edit self, blocks: Int) -> Int {
  @rng.below(blocks) * block_size + (if @rng.chance(0.5) { 0 } else { @rng.below(block_size) })
}

fn World.write(edit self, file: FileId, offset: Int, size: Int) {
  bytes = List.filled_by(size, _ => u8(@rng.between(1, leftover - 1)))
  request = with Device = edit @disk { @volume.write(file, offset, bytes) } catch :no_space {
    return
  }

  @history.push(Submitted { request, file, offset, action: :write(bytes), size })
}

fn World.read(edit self, file: FileId, offset: Int, wanted: Int) {
  size = max(0, min(wanted, @plain_length(file) - offset))
  request = with Device = edit @disk { @volume.read(file, offset, wanted) }
  @history.push(Submitted { request, file, offset, action: :read, size })
}

fn World.submit_any(edit self) {
  file = u32(@rng.below(file_count))
  (offset, size) = (@random_size(10), @random_size(4))
  match @rng.below(8) {
    0 => @volume.reserve(file, offset, size) catch :no_space {}
    1..=3 => @read(file, offset, size)
    else => @write(file, offset, size)
  }

  @collect()
}

fn World.finish_any(edit self) {
  count = @disk.in_flight().size
  if count > 0 {
    @disk.finish(@rng.below(count), is_ok: not @rng.chance(@failure_rate))
  }

  @collect()
}

fn World.poll(edit self) -> Outcome? {
  with Device = edit @disk { @volume.poll() }
}

fn World.collect(edit self) {
  while @poll() is some(outcome) {
    expect @endings.put(outcome.request, outcome.ending) is none
    expect outcome.ending != :failed or @failure_rate > 0.0
  }

  for file in @volume.files() { expect @volume.length(file) == @plain_length(file) }
  @expect_sound_extents()
}

fn World.settle(edit self) {
  while not @disk.in_flight().is_empty() { @finish_any() }
  expect @history.all(each => @endings.has(each.request))
}

fn World.plain_length(self, file: FileId) -> Int {
  var length = 0
  for each in @history {
    if each.file == file and each.size > 0 and @endings.get(each.request) == :written {
      length = max(length, each.offset + each.size)
    }
  }

  length
}

fn World.expect_sound_extents(self) {
  var owned = Set<Int>()
  for file in @volume.files() {
    extents = @volume.extents(file)
    for i, extent in extents {
      for block in extent.device_block..extent.device_block + extent.count {
        expect owned.add(block)
      }

      before = extents.get(i - 1) else continue
      expect before.file_block + before.count < extent.file_block
        or before.device_block + before.count != extent.device_block
        or before.is_written != extent.is_written
    }
  }

  expect owned.size + @volume.free_blocks() == @data_blocks
}

fn World.expect_right_reads(self) {
  var files = List.filled(file_count, PlainFile.new())
  for each in @history {
    ending = @endings.get(each.request)
    match each.action {
      :write(bytes) => files[each.file].apply(each.offset, bytes, is_certain: ending == :written)
      :read => if ending is some(:bytes(bytes)) {
        expect bytes.size == each.size and files[each.file].find_wrong(each.offset, bytes) is none
      }
    }
  }
}

// Some runs keep few requests in flight, and others let them pile up.
fn World.run(edit self, steps: Int) {
  eagerness = 0.2 + 0.5 * @rng.float()
  for _ in 0..steps {
    if @rng.chance(eagerness) { @submit_any() } else { @finish_any() }
  }
}

test "reads see the writes in submission order, and nothing else" (seed: Int) {
  var world = World.new(seed, failure_rate: each(0.0, 0.2))
  world.run(120)
  world.settle()
  for file in world.volume.files() { world.read(file, 0, Int.max_value()) }
  world.settle()
  world.expect_right_reads()
}

test "while one write is stalled, every request that shares no block with it ends" (seed: Int) {
  var world = World.new(seed, failure_rate: 0.1)
  world.run(30)
  world.settle()
  (offset, size) = (world.random_size(10), 1 + world.random_size(3))
  world.write(0, offset, size)
  stalled = world.disk.in_flight()
  for _ in 0..40 { world.submit_any() }

  while world.disk.in_flight().find_where(command => not stalled.has(command)) is some(position) {
    world.disk.finish(position, is_ok: not world.rng.chance(0.1))
    world.collect()
  }

  for each in world.history {
    is_apart = each.file != 0
      or each.size == 0
      or (each.offset + each.size - 1) / block_size < offset / block_size
      or each.offset / block_size > (offset + size - 1) / block_size
    if is_apart { expect world.endings.has(each.request) }
  }

  world.settle()
  world.expect_right_reads()
}
