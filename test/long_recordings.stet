// Recorders at different rates keep few extents through long runs, on a volume that's nearly 90%
// full, and leave every free block usable.

import directio { Refusal }
import directio/device { Geometry }
import ./recording { Plan, Recorder, Recording, limit }

const four_sizes: List<Int> = [512, 1024, 1536, 2048]

fn plan_of(sizes: [Int], trim_every: Int, kept_rounds: Int) -> Plan {
  recorders = List.filled_by(sizes.size, i => Recorder {
    file: u32(i + 1),
    append_size: sizes[i],
    kept_rounds,
  })

  Plan { recorders, trim_every }
}

// Runs a plan on a new volume, which has 35,171 free blocks, and checks how it ends.
fn record(plan: Plan, rounds: Int, free_blocks: Int, most_extents: Int = limit) -> Recording {
  var recording = Recording.new(Geometry { block_size: 512, block_count: 40_000 })
  most = recording.run(plan, rounds)
  Console.print("{plan.recorders.size} files, {rounds} rounds: up to {most} extents")
  if most > most_extents { panic("a recorder has too many extents") }
  if recording.volume.free_blocks() != free_blocks { panic("the count of free blocks is wrong") }
  for recorder in plan.recorders {
    if not recording.plays_back(recorder) { panic("a recorder doesn't read as it was written") }
  }

  recording
}

fn use_every_free_block(edit recording: Recording) {
  recording.volume.create(5)
  recording.volume.reserve(5, 0, 2_135_552)
  if recording.volume.free_blocks() != 0 { panic("the reservation left some blocks free") }
  recording.write(1, 51_200_000, ['x']) catch Refusal.no_space { return }
  panic("a full volume took a write")
}

fn main() {
  usual = plan_of(four_sizes, trim_every: 20, kept_rounds: 3100)
  var first = record(usual, rounds: 100_000, free_blocks: 4171)
  use_every_free_block(edit first)
  _ = record(Plan { ..usual, mount_every: 1000 }, rounds: 100_000, free_blocks: 4171)

  sixteen = plan_of(List.filled_by(16, i => four_sizes[i % 4]), trim_every: 10, kept_rounds: 780)
  _ = record(sixteen, rounds: 30_000, free_blocks: 3971)

  ragged = plan_of([1316, 2632, 3948, 5264], trim_every: 20, kept_rounds: 1200)
  _ = record(ragged, rounds: 50_000, free_blocks: 4324)

  roomier = plan_of(four_sizes, trim_every: 20, kept_rounds: 2800)
  _ = record(roomier, rounds: 500_000, free_blocks: 7171)

  alone = plan_of([1316], trim_every: 20, kept_rounds: 12_000)
  _ = record(alone, rounds: 200_000, free_blocks: 4326, most_extents: 8)
}
