// Mounting and formatting on a device that fails some of its commands.

import directio { StartError, Volume }
import random
import directio/device { Device }
import directio/sim_disk { Command }
import ../test/calls { bytes_of, new_disk, read_now, sync_now, write_now }
import ./faulty { FaultyDisk }

fn sync_small_files() {
  var volume = Volume.format()
  for file in 0..1000 {
    volume.create(u32(file))
    expect write_now(edit volume, u32(file), 0, file.zero_pad(5)) == :written
  }

  expect sync_now(edit volume) == :synced
}

fn expect_small_files(edit volume: Volume) {
  for file in 0..1000 {
    expect read_now(edit volume, u32(file), 0, 99) == bytes_of(file.zero_pad(5))
  }
}

test "a volume with 1000 files mounts every time, when 1% of commands fail"
    with Device = new_disk() {
  set_time_limit(120s)
  sync_small_files()
  for round in 1..=200 {
    Device.failure_rate = 0.01
    Device.crash()
    var volume = Volume.mount()
    expect volume.damaged_files() == []
    Device.failure_rate = 0.0
    if round == 200 { expect_small_files(edit volume) }
  }
}

test "a large device is formatted every time, when 1% of commands fail"
    with Device = new_disk(block_size: 64, block_count: 100_000) {
  set_time_limit(120s)
  Device.failure_rate = 0.01
  for _ in 0..10 { expect Volume.format().files() == [] }
}

test "a format and a mount succeed if the first four tries of every command fail"
    with Device = FaultyDisk.new() {
  Device.plan(List.filled(2000, 4))
  expect Volume.format().files() == []

  Device.plan([])
  sync_small_files()
  Device.disk.crash()
  Device.plan(List.filled(2000, 4))
  var volume = Volume.mount()
  expect volume.damaged_files() == []
  Device.plan([])
  expect_small_files(edit volume)
}

type Startup = format | mount

fn Startup.run(self) -> Volume {
  match self {
    :format => Volume.format(max_files: 4)
    :mount => Volume.mount()
  }
}

test "a format or a mount gives up after five commands if they all fail"
    with Device = FaultyDisk.new() {
  _ = Volume.format()
  Device.plan([1000])
  expect each(Startup.all).run() fails StartError.device_failed
  expect Device.tries.size == 5
}

// Syncs some files, and crashes just after appending to them. Half of the disks have a log that
// takes several commands to read or wipe. Returns the disk, and what was synced to each file.
fn crashed_disk(seed: Int) -> (FaultyDisk, List<Text>) {
  var rng = random.new(seed)
  var device = FaultyDisk.new(block_size: 64, block_count: 80 + 720 * rng.below(2), seed)
  texts = List.filled_by(rng.below(5), file => "{file}".repeat(rng.below(200)))
  with Device = edit device {
    var volume = Volume.format(max_files: 4)
    for file, text in texts {
      volume.create(u32(file))
      expect write_now(edit volume, u32(file), 0, text) == :written
      expect sync_now(edit volume) == :synced
    }

    for file, text in texts {
      expect write_now(edit volume, u32(file), text.size, "unsynced") == :written
    }
  }

  device.disk.crash()
  device.plan([])
  (device, texts)
}

fn expect_after_crash(edit device: FaultyDisk, texts: [Text]) {
  device.disk.crash()
  device.plan([])
  with Device = edit device {
    var volume = Volume.mount()
    expect volume.files().size == texts.size
    for file, text in texts {
      expect read_now(edit volume, u32(file), 0, 999) == bytes_of(text)
    }
  }
}

fn repeated(commands: [Command], counts: [Int]) -> List<Command> {
  var tries = List<Command>()
  for i, count in counts { tries.grow_by(count, commands[i]) }
  tries
}

test "up to four failures of each command change nothing but the number of tries" (seed: Int) {
  startup = each(Startup.all)
  (crashed, texts) = crashed_disk(seed)
  var healthy = copy crashed, flaky = copy crashed, rng = random.new(seed)
  _ = with Device = edit healthy { startup.run() }

  failures = healthy.tries.map(_ => rng.below(5))
  flaky.plan(failures)
  with Device = edit flaky { expect startup.run().damaged_files() == [] }
  expect flaky.tries == repeated(healthy.tries, failures.map(count => count + 1))
  expect flaky.disk.contents == healthy.disk.contents
  expect_after_crash(edit flaky, if startup is :mount { texts } else { [] })
}

test "five failures of a flush or of a command on the log end it, unless smaller reads can follow" (
  seed: Int,
) {
  startup = each(Startup.all)
  (crashed, texts) = crashed_disk(seed)
  var healthy = copy crashed, flaky = copy crashed, rng = random.new(seed)
  _ = with Device = edit healthy { startup.run() }

  // Only the files' blocks come after the last flush.
  last_flush = healthy.tries.find_last_where(command => command.kind is :flushing)
    else panic("both end their commit with a flush")
  failures = List.filled_by(rng.below(last_flush + 1), _ => rng.below(5))
  flaky.plan(failures + [5])
  tries = repeated(healthy.tries, failures.map(count => count + 1) + [5])
  failed = healthy.tries[failures.size]
  if failed.kind is :reading and failed.count > 1 {
    with Device = edit flaky { expect startup.run().damaged_files() == [] }
    expect flaky.tries[..=tries.size] == tries + [Command { ..failed, count: 1 }]
    expect flaky.disk.contents == healthy.disk.contents
  } else {
    with Device = edit flaky { expect startup.run() fails StartError.device_failed }
    expect flaky.tries == tries
  }

  if startup is :mount { expect_after_crash(edit flaky, texts) }
}
