// A simulated device that does the worst that the Device port allows. It finishes commands in any
// order, tears the writes that fail, and loses any part of what wasn't flushed when the power goes.
// It panics if its caller breaks one of the port's rules.

pub module

import random
import ./device { Completion, Device, Geometry, Reply }

pub type Kind = reading | writing | flushing

// A flush has no blocks.
pub data Command { tag: Int, kind: Kind, block: Int, count: Int }

type Started {
  command: Command,
  bytes: List<u8>,
  earlier_writes: Int,  // How many writes had finished when it started.
}

// A write that isn't durable yet, with the bytes that it replaced.
type Unflushed { block: Int, bytes: List<u8> }

// What's stored of a torn block. `scattered` can give any mix, but would hardly ever give the rest.
type Tear = nothing | whole | first_part | last_part | one_byte | all_but_one_byte | scattered

pub type SimDisk {
  // The chance that a command fails, when the disk chooses which to finish.
  pub failure_rate: F64 = 0.0,

  // What reads would see now.
  pub readonly contents: List<u8>,

  block_size: Int,
  is_busy: List<Bool>,
  started: List<Started> = [],
  completions: Deque<Completion> = Deque(),
  unflushed: Deque<Unflushed> = Deque(),
  finished_writes: Int = 0,
  rng: random.Rng,
}

// Makes a disk whose every byte is `leftover`, as if an earlier owner had filled it. The same seed
// gives the same order, failures and torn writes.
pub fn SimDisk.new(geometry: Geometry, leftover: u8, seed: Int) -> SimDisk {
  require geometry.block_size > 0, geometry.block_count >= 0

  SimDisk {
    contents: List.filled(geometry.block_size * geometry.block_count, leftover),
    block_size: geometry.block_size,
    is_busy: List.filled(geometry.block_count, false),
    rng: random.new(seed),
  }
}

// Lists the commands that have started and not finished, in no particular order.
pub fn SimDisk.in_flight(self) -> List<Command> { @started.map(each => each.command) }

// Finishes the command at this position of `in_flight`, so that `Device.poll` finds its completion.
pub fn SimDisk.finish(edit self, position: Int, is_ok: Bool = true) {
  require 0 <= position < @started.size

  Started { command, bytes, earlier_writes } = @started.swap_remove(position)
  @is_busy[command.block..command.block + command.count].fill(false)
  var reply: Reply = if is_ok { :done } else { :failed }
  match command.kind {
    :reading => if is_ok {
      at = command.block * @block_size
      reply = :bytes(copy @contents[at..at + command.count * @block_size])
    }
    :writing => @cache(command.block, bytes, is_ok)
    :flushing => if is_ok {
      while @unflushed.size > @finished_writes - earlier_writes { @unflushed.pop_front() }
    }
  }

  @completions.push_back(Completion { tag: command.tag, reply })
}

// Cuts the power and restores it. Any part of each write that was in flight or unflushed is lost,
// and no command that had started is ever reported.
pub fn SimDisk.crash(edit self) {
  var writes = List<Unflushed>()
  for each in @started.take() {
    if each.command.kind is :writing {
      writes.push(Unflushed { block: each.command.block, bytes: each.bytes })
    }
  }

  // Undoing a write, newest first, leaves its record holding what was written.
  while @unflushed.pop_back() is some(newest) {
    var undone = newest
    @exchange(undone.block, edit undone.bytes)
    writes.push(undone)
  }

  for write in reverse writes { @tear(write.block, write.bytes) }
  @completions.clear()
  @is_busy.fill(false)
}

fn SimDisk.cache(edit self, block: Int, take bytes: List<u8>, is_whole: Bool) {
  var replaced = bytes
  @exchange(block, edit replaced)
  if not is_whole { @tear(block, replaced) }
  @unflushed.push_back(Unflushed { block, bytes: replaced })
  @finished_writes += 1
}

fn SimDisk.exchange(edit self, block: Int, edit bytes: [u8]) {
  at = block * @block_size
  edit stored = @contents[at..at + bytes.size]
  for i in 0..bytes.size { swap(edit stored[i], edit bytes[i]) }
}

// Stores any of a write's bytes. Each block is torn in its own way.
fn SimDisk.tear(edit self, block: Int, bytes: [u8]) {
  for index in 0..bytes.size / @block_size {
    edit stored = @contents.chunk(block + index, @block_size)
    written = bytes.chunk(index, @block_size)
    cut = @rng.below(@block_size)
    tear = Tear.all[@rng.below(Tear.all.size)]
    for i, byte in written {
      is_stored = match tear {
        :nothing => false
        :whole => true
        :first_part => i < cut
        :last_part => i >= cut
        :one_byte => i == cut
        :all_but_one_byte => i != cut
        :scattered => @rng.chance(0.5)
      }

      if is_stored { stored[i] = byte }
    }
  }
}

fn SimDisk.start(edit self, command: Command, take bytes: List<u8>) {
  if command.kind is not :flushing {
    if command.block < 0 or not 0 < command.count <= @is_busy.size - command.block {
      panic("a command has to cover some blocks, all of them on the disk")
    }

    edit blocks = @is_busy[command.block..command.block + command.count]
    if blocks.has(true) { panic("two commands in flight share a block") }
    blocks.fill(true)
  }

  @started.push(Started { command, bytes, earlier_writes: @finished_writes })
}

pub SimDisk is Device {
  fn geometry(self) -> Geometry {
    Geometry { block_size: @block_size, block_count: @is_busy.size }
  }

  fn start_read(edit self, tag: Int, block: Int, count: Int) {
    @start(Command { tag, kind: :reading, block, count }, [])
  }

  fn start_write(edit self, tag: Int, block: Int, take bytes: List<u8>) {
    if bytes.size % @block_size != 0 { panic("a write has to fill its blocks") }
    @start(Command { tag, kind: :writing, block, count: bytes.size / @block_size }, bytes)
  }

  fn start_flush(edit self, tag: Int) {
    @start(Command { tag, kind: :flushing, block: 0, count: 0 }, [])
  }

  fn outstanding(self) -> Size { @started.size + @completions.size }

  // Nothing finishes by itself, so this only finds what `finish` has finished.
  fn poll(edit self) -> Completion? { @completions.pop_front() }

  // Unless a completion is ready, this finishes a command at random.
  fn wait(edit self) -> Device.wait {
    if @completions.is_empty() and not @started.is_empty() {
      position = @rng.below(@started.size)
      is_ok = not @rng.chance(@failure_rate)
      @finish(position, is_ok)
    }

    :ok(@completions.pop_front() else panic("waiting with no command outstanding would hang"))
  }
}
