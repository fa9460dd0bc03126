// Recorders share a volume with files that are filled in other ways, keep a header, and recover
// from wear.

import directio { FileId }
import random
import directio/device { Geometry }
import ./recording { Plan, Recorder, Recording, limit }

const block_size = 64
const other_file: FileId = 9

// The limit that tests/few_extents.tests has for a file that's filled once.
const few = 32

// It has about 10,000 data blocks.
fn new_recording() -> Recording { Recording.new(Geometry { block_size, block_count: 31_000 }) }

// Four recorders, which have ten blocks for each round that they keep.
fn plan_of(kept_rounds: Int, header_size: Int = 0) -> Plan {
  recorders = List.filled_by(4, i => Recorder {
    file: u32(i),
    append_size: (i + 1) * block_size,
    kept_rounds,
    header_size,
  })

  Plan { recorders, trim_every: 5 }
}

fn check(what: Str, extents: Int, most: Int) {
  Console.print("{what}: {extents} extents")
  if extents > most { panic("that's too many extents") }
}

// `far_out` goes forward from a large offset, so the file looks like a recorder.
type Order = forward | backward | shuffled | far_out

fn fill_meanwhile(order: Order, mount_every: Int?) {
  var recording = new_recording(), rng = random.new(1), blocks = List.filled_by(2800, i => i)
  match order {
    :forward => {}
    :backward => blocks.reverse()
    :shuffled => rng.shuffle(edit blocks)
    :far_out => for edit block in blocks { block += 1_000_000 }
  }

  plan = Plan { ..plan_of(kept_rounds: 600), mount_every }
  var most = recording.run(plan, 3000)
  recording.volume.create(other_file)
  for block in blocks {
    recording.write(other_file, block * block_size, List.filled(block_size, 1))
    most = max(most, recording.run(plan, 2))
  }

  check("a file that's filled {order.name}", recording.volume.extents(other_file).size, few)
  check("the recorders beside it", most, limit)
}

fn keep_headers() {
  var recording = new_recording()
  check("with headers", recording.run(plan_of(kept_rounds: 890, header_size: 64), 50_000), limit)
}

// The recorders start out with every other block of the volume, and so an extent for each.
fn recover_from_wear() {
  var recording = new_recording()
  (plan, all) = (plan_of(kept_rounds: 890), recording.volume.free_blocks())
  recording.volume.create(other_file)
  recording.volume.reserve(other_file, 0, all * block_size)
  for block in 0..all by 2 { recording.punch(other_file, block * block_size, block_size) }
  recording.sync()
  if recording.run(plan, all / 20) < 1000 { panic("the volume isn't worn") }

  recording.volume.remove(other_file)
  recording.sync()
  _ = recording.run(plan, 10 * 890)
  check("ten laps after being worn", recording.run(plan, 10 * 890), limit)
}

fn main() {
  for order in Order.all {
    fill_meanwhile(order, mount_every: none)
    fill_meanwhile(order, mount_every: 50)
  }

  keep_headers()
  recover_from_wear()
}
