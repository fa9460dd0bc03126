// Any recorders that README.md gives a limit for keep within it, however they share the volume.
// The arguments are the first seed and how many to try.

import random
import directio/device { Geometry }
import ./recording { Plan, Recorder, Recording, limit }

const block_size = 64

// How many times the recorders fill and drop all that they keep. Wear takes ten or so to show.
const laps = 30

// How the recorders divide the space. With `one_large`, a file keeps far more than the others.
type Shares = same_time | same_size | any_sizes | one_large

fn any_append_sizes(edit rng: random.Rng) -> List<Int> {
  count = if rng.chance(0.5) { 16 } else { rng.between(1, 16) }
  least = if rng.chance(0.5) { block_size } else { rng.between(block_size / 2, 4 * block_size) }
  style = rng.below(3)
  List.filled_by(count, i => match style {
    0 => rng.between(least, 4 * least)
    1 => rng.between(1, 4) * least
    else => if i == 0 { 4 * least } else { least }
  })
}

// Plans recorders that have at most this many blocks in all, even just before a trim.
fn any_plan(edit rng: random.Rng, blocks: Int) -> Plan {
  sizes = any_append_sizes(edit rng)
  shares = Shares.all[rng.below(Shares.all.size)]
  weights = List.filled_by(sizes.size, i => match shares {
    :same_time => sizes[i]
    :same_size => 1
    :any_sizes => rng.between(1, 30)
    :one_large => if i == 0 { rng.between(5, 200) } else { 1 }
  })

  // A file has up to two blocks that it only partly uses.
  room = (blocks - 2 * sizes.size) * block_size
  lap = room / sizes.sum()
  trim_every = rng.between(1, max(1, lap / if rng.chance(0.75) { 40 } else { 3 }))
  kept = room - trim_every * sizes.sum()
  is_staggered = rng.chance(0.3)
  recorders = List.filled_by(sizes.size, i => Recorder {
    file: u32(i),
    append_size: sizes[i],
    kept_rounds: max(1, kept * weights[i] / weights.sum() / sizes[i]),
    first_round: if is_staggered { rng.below(lap * laps / 3) } else { 0 },
  })

  // Some are mounted every few trims, which leaves little time to make up for what a mount forgets.
  trims_between = max(1, lap / trim_every / rng.between(1, 20))
  mount_every = if rng.chance(0.4) { some(trims_between * trim_every) } else { none }
  Plan { recorders, trim_every, mount_every }
}

// Writes a few large files and some small ones, which then stay as they are.
fn add_other_files(edit recording: Recording, edit rng: random.Rng) {
  (large_count, small_count) = (rng.between(0, 3), rng.between(0, 50))
  largest = recording.volume.free_blocks() / 6
  for i in 0..large_count + small_count {
    file = u32(100 + i)
    recording.volume.create(file)
    blocks = rng.between(1, if i < large_count { largest } else { 3 })
    recording.write(file, 0, List.filled(blocks * block_size, 1))
  }
}

// Returns the most extents that a recorder had.
fn record(seed: Int) -> Int {
  var rng = random.new(seed)
  var recording = Recording.new(Geometry { block_size, block_count: rng.between(15_000, 45_000) })
  spare = recording.volume.free_blocks() * (if rng.chance(0.8) { 10 } else { 30 }) / 100 + 1
  if rng.chance(0.3) { add_other_files(edit recording, edit rng) }

  blocks = recording.volume.free_blocks() - spare
  plan = any_plan(edit rng, blocks)
  lap = blocks * block_size / plan.recorders.sum(recorder => recorder.append_size)
  recording.run(plan, laps * lap)
}

fn argument(position: Int, usual: Int) -> Int {
  given = Env.args().get(position) else return usual
  given.to_int() else panic("the arguments are numbers")
}

fn main() {
  (first, count) = (argument(0, usual: 0), argument(1, usual: 60))
  var worst = 0
  for seed in first..first + count {
    most = record(seed)
    if most > limit { Console.print("seed {seed}: {most} extents") }
    worst = max(worst, most)
  }

  Console.print("{count} recordings: up to {worst} extents")
  if worst > limit { panic("a recorder has too many extents") }
}
