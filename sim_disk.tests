import sim
import tasks

const small = Geometry { block_size: 4, block_count: 3 }

fn SimDisk.write_now(edit self, block: Int, value: u8, is_ok: Bool = true) {
  with Device = edit self { Device.start_write(0, block, List.filled(4, value)) }
  @finish(@started.size - 1, is_ok)
}

test "commands finish in the order that's asked for" with Device = SimDisk.new(small, 9, 1) {
  Device.start_write(10, 0, [1, 2, 3, 4])
  Device.start_read(11, 1, 2)
  expect Device.poll() is none and Device.outstanding() == 2

  Device.finish(1)
  expect Device.poll() == Completion { tag: 11, reply: :bytes(List.filled(8, u8(9))) }
  expect Device.wait() == :ok(Completion { tag: 10, reply: :done })
  expect Device.contents[..5] == [1, 2, 3, 4, 9] and Device.outstanding() == 0
}

test "a failed write leaves each byte old or new, in every mix" {
  var seen = Set<List<u8>>()
  for seed in 0..1000 {
    var disk = SimDisk.new(small, 9, seed)
    disk.write_now(1, 1, is_ok: false)
    expect disk.contents[..4] == [9, 9, 9, 9] and disk.contents[8..] == [9, 9, 9, 9]
    seen.add(copy disk.contents[4..8])
  }

  expect seen.size == 16 and seen.all(block => block.all(byte => byte == 1 or byte == 9))
}

test "a crash leaves each byte of a write that's unflushed or in flight old or new, in every mix" {
  has_finished = each(true, false)
  var seen = Set<List<u8>>()
  for seed in 0..1000 {
    var disk = SimDisk.new(small, 9, seed)
    with Device = edit disk { Device.start_write(0, 1, [1, 1, 1, 1]) }
    if has_finished { disk.finish(0) }
    disk.crash()
    expect disk.contents[..4] == [9, 9, 9, 9] and disk.contents[8..] == [9, 9, 9, 9]
    seen.add(copy disk.contents[4..8])
  }

  expect seen.size == 16 and seen.all(block => block.all(byte => byte == 1 or byte == 9))
}

test "a crash keeps only the writes that finished before a successful flush started" {
  var seen = Set<(u8, u8, u8)>()
  for seed in 0..200 {
    var disk = SimDisk.new(small, 9, seed)
    disk.write_now(0, 1)
    with Device = edit disk { Device.start_flush(0) }
    disk.write_now(1, 2)
    disk.finish(0)
    disk.write_now(1, 3)
    with Device = edit disk { Device.start_flush(0) }
    disk.finish(0, is_ok: false)
    with Device = edit disk { Device.start_write(0, 2, [4, 4, 4, 4]) }

    disk.crash()
    expect disk.in_flight().is_empty() and disk.completions.is_empty()
    seen.add((disk.contents[0], disk.contents[4], disk.contents[8]))
  }

  expect seen == Set.of([(1, 9, 9), (1, 2, 9), (1, 3, 9), (1, 9, 4), (1, 2, 4), (1, 3, 4)])
}

// The other tests rely on these panics to notice a volume that breaks the port's rules.
type Misuse = shared_block | off_the_end | no_blocks | ragged | no_misuse

fn start_second_command(misuse: Misuse) {
  with Device = SimDisk.new(small, 9, 1) {
    Device.start_read(0, 0, 2)
    match misuse {
      :shared_block => Device.start_write(1, 1, [1, 1, 1, 1])
      :off_the_end => Device.start_read(1, 2, 2)
      :no_blocks => Device.start_read(1, 2, 0)
      :ragged => Device.start_write(1, 2, [1, 1, 1, 1, 1])
      :no_misuse => Device.start_write(1, 2, [1, 1, 1, 1])
    }
  }
}

test "a command that breaks one of the port's rules is a panic" {
  sim.allow_panics(1)
  misuse = each(Misuse.all)
  if misuse is :no_misuse {
    expect tasks.isolated(() => start_second_command(misuse)) succeeds
  } else {
    expect tasks.isolated(() => start_second_command(misuse)) fails tasks.StopReport {
      reason: :panic,
      ..,
    }
  }
}
