// A file that has been filled ends up with a few extents, even if it wasn't reserved first.

import directio { FileId, Volume }
import random
import directio/device { Device }
import ../test/calls { finish_writes, new_disk, punch_now, sync_now, truncate_now }

const block_size = 64

// It has about 10,000 data blocks.
with Device = new_disk(block_size, block_count: 31_000)

fn write(edit volume: Volume, file: FileId, offset: Int, size: Int) {
  if Device.outstanding() >= 32 { expect volume.wait()?.ending == :written }
  _ = volume.write(file, offset, List.filled(size, u8(1)))
}

fn most_extents(volume: Volume) -> Int {
  volume.files().map(file => volume.extents(file).size).max() else 0
}

test "four files that are filled in random order don't take turns on the same blocks" {
  var volume = Volume.format(), rng = random.new(1)
  for file in 0..4 { volume.create(u32(file)) }
  var blocks = List.filled_by(4 * 2200, i => (u32(i % 4), i / 4))
  rng.shuffle(edit blocks)
  for (file, block) in blocks { write(edit volume, file, block * block_size, block_size) }
  finish_writes(edit volume)
  expect most_extents(volume) <= 10
}

// `jumbled` goes forward, but out of order within each 32 writes.
type Order = forward | backward | jumbled | shuffled

// A write, and when it's submitted.
type Planned { time: F64, file: FileId, offset: Int, size: Int }

fn any_order(edit rng: random.Rng) -> Order { Order.all[rng.below(Order.all.size)] }

// Plans to fill a file, starting at some time from 0 to 1 and taking `duration`.
fn plan_file(
  edit rng: random.Rng,
  file: FileId,
  size: Int,
  order: Order,
  duration: F64,
) -> List<Planned> {
  step = rng.between(block_size / 2, 4 * block_size)
  var offsets = List.filled_by(size.ceil_div(step), i => i * step)
  match order {
    :forward => {}
    :backward => offsets.reverse()
    :jumbled => for i in 0..offsets.size.ceil_div(32) {
      rng.shuffle(edit offsets.chunk_up_to(i, 32))
    }
    :shuffled => rng.shuffle(edit offsets)
  }

  (start, pace) = (rng.float(), duration / F64(offsets.size))
  List.filled_by(offsets.size, i => Planned {
    time: start + pace * F64(i),
    file,
    offset: offsets[i],
    size: min(step, size - offsets[i]),
  })
}

// A file that's missing is created just before its first write.
fn carry_out(edit volume: Volume, plan: [Planned]) {
  for each in plan.sorted_by(each => each.time) {
    volume.create(each.file) catch :file_exists {}
    write(edit volume, each.file, each.offset, each.size)
  }

  finish_writes(edit volume)
}

// Plans to fill this many bytes in all, with up to six files. Most are filled in the given order.
fn plan_large_files(edit rng: random.Rng, total: Int, usual: Order) -> List<Planned> {
  var plan = List<Planned>()
  (count, duration) = (rng.between(1, 6), 5.0 * rng.float())
  for file in 0..count {
    order = if rng.chance(0.75) { usual } else { any_order(edit rng) }
    plan.append(plan_file(edit rng, u32(file), total / count, order, duration))
  }

  plan
}

// A large file here has hundreds or thousands of blocks.
const few = 32

test "files that are filled in any order, and at any times, end with few extents" (seed: u64) {
  set_time_limit(120s)
  var volume = Volume.format(), rng = random.new(seed)
  total = volume.free_blocks() * block_size * rng.between(70, 90) / 100
  carry_out(edit volume, plan_large_files(edit rng, total, each(Order.all)))
  expect most_extents(volume) <= few
}

test "small files don't cut up the space that a large one needs" {
  var volume = Volume.format()
  for file in 1..=500 {
    volume.create(u32(file))
    write(edit volume, u32(file), 0, 1)
  }

  volume.create(0)
  count = volume.free_blocks() / 2
  if each(true, false) { volume.reserve(0, 0, count * block_size) }
  for block in 0..count { write(edit volume, 0, block * block_size, block_size) }
  finish_writes(edit volume)
  expect volume.extents(0).size <= 10
}

test "a file that grows backward isn't cut off by each small file that's made meanwhile" {
  var volume = Volume.format()
  for file in 0..=100 { volume.create(u32(file)) }
  for block in reverse 0..100 {
    write(edit volume, u32(1 + block), 0, 1)
    write(edit volume, 0, block * block_size, block_size)
  }

  finish_writes(edit volume)
  expect volume.extents(0).size <= 2
}

// Plans up to 300 files of up to three blocks, each of which is soon filled.
fn plan_small_files(edit rng: random.Rng) -> List<Planned> {
  var plan = List<Planned>()
  (count, largest) = (rng.between(1, 300), rng.between(1, 3 * block_size))
  for file in 100..100 + count {
    (size, order) = (rng.between(1, largest), any_order(edit rng))
    plan.append(plan_file(edit rng, u32(file), size, order, duration: 0.02))
  }

  plan
}

test "large files end with few extents, however many small ones come before or meanwhile" (
  seed: u64,
) {
  set_time_limit(120s)
  var volume = Volume.format(), rng = random.new(seed)
  total = volume.free_blocks() * block_size * rng.between(1, 60) / 100
  plan = plan_large_files(edit rng, total, each(Order.all)) + plan_small_files(edit rng)
  if rng.chance(0.5) {
    for each in plan {
      volume.create(each.file) catch :file_exists {}
    }
  }

  carry_out(edit volume, plan)
  expect most_extents(volume) <= few
}

test "reserved files have few extents, even once old ones are being removed"
    with Device = new_disk(block_count: 40_000) {
  set_time_limit(120s)
  var volume = Volume.format(), rng = random.new(1), oldest: FileId = 0
  all = volume.free_blocks()
  for file in 0..300 {
    count = 1000 + file * 7919 % 9000
    volume.create(u32(file))
    while 5 * (all - volume.free_blocks() + count) > 4 * all {
      volume.remove(oldest)
      oldest += 1
      expect sync_now(edit volume) == :synced
    }

    volume.reserve(u32(file), 0, count * 512)
    var blocks = List.filled_by(count, i => i)
    rng.shuffle(edit blocks)
    for block in blocks { write(edit volume, u32(file), block * 512, 512) }
    finish_writes(edit volume)
    expect volume.extents(u32(file)).size <= 3
  }
}

// The sizes of the runs of data blocks that no file has, largest first.
fn free_runs(volume: Volume, data_blocks: Int) -> List<Int> {
  end = Device.geometry().block_count
  var is_used = List.filled_by(end, block => block < end - data_blocks)
  for file in volume.files() {
    for extent in volume.extents(file) { is_used[extent.device_block..][..extent.count].fill(true) }
  }

  is_used.split_where(flag => flag).map(run => run.size).sorted().reversed()
}

test "a reservation in a file with no blocks takes as few extents as the free space allows" (
  seed: u64,
) with Device = new_disk(block_size, block_count: 900) {
  var volume = Volume.format(max_files: 9), rng = random.new(seed)
  (all, file_count) = (volume.free_blocks(), rng.between(1, 8))
  for file in 0..=file_count { volume.create(u32(file)) }
  for _ in 0..10 {
    // The other files cut up the space, with idle runs and with room to grow.
    for _ in 0..10 {
      file = u32(rng.between(1, file_count))
      (offset, size) = (rng.below(100) * block_size, rng.between(1, 20) * block_size)
      if rng.chance(0.6) {
        volume.reserve(file, offset, size) catch :no_space {}
      } else {
        expect punch_now(edit volume, file, offset, size) == :written
      }
    }

    expect truncate_now(edit volume, 0, 0) == :written and sync_now(edit volume) == :synced
    if rng.chance(0.3) { volume = Volume.mount() }
    (runs, count) = (free_runs(volume, all), rng.between(0, volume.free_blocks()))
    var fewest = 0
    while runs[..fewest].sum() < count { fewest += 1 }

    volume.reserve(0, [0, 1, 50, 1 << 40][rng.below(4)] * block_size, count * block_size)
    expect volume.extents(0).size == fewest
  }
}
