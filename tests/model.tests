// What a volume should hold after some requests. It's told what was submitted, how that ended and
// where the blocks are, and never calls the volume.

import directio { Ending, FileId, Outcome, RequestId }
import ./plain { PlainFile }

// Times are counts of the events so far. What a mount found dates from 0.
pub type Time = Int
pub const forever_later: Time = 1 << 60

pub type Action = write(List<u8>) | read | punch | truncate

pub data Ended { ending: Ending, at: Time }

// A truncate's range goes from its length to the end of the longest file.
pub data Submitted {
  request: RequestId,
  offset: Int,
  action: Action,
  size: Int,
  ended: Ended? = none,
}

fn Submitted.was_written(self, by_time: Time) -> Bool {
  @ended is some(ended) and ended.ending == :written and ended.at < by_time
}

type Extended { length: Int, at: Time }

// A block is `dropped` while a punch or a truncate is to give it back. It's `retired` once it has
// been given back or its file removed, and `covered` once a sync has begun after that.
type Stage = held | dropped(RequestId) | retired | covered | freed

// A removal doesn't set `given_back_at`, since a crash that undoes it restores every block.
type Block {
  device_block: Int,
  reserved_at: Time,
  given_back_at: Time? = none,
  stage: Stage = :held,
}

// The device block that each of a file's blocks is in.
pub type Places = Map<Int, Int>

// One file, from its creation or the last mount until its removal.
pub type Life {
  pub readonly file: FileId,
  block_size: Int,
  first_bytes: List<u8> = [],
  created_at: Time = 0,
  removed_at: Time = forever_later,
  pub readonly history: List<Submitted> = [],
  extends: List<Extended> = [],
  blocks: Map<Int, Block> = Map(),  // The latest block that the file had at each place.
  pub readonly is_damaged: Bool = false,
}

// A file as a mount found it.
pub data Found { file: FileId, bytes: List<u8>, places: Places, is_damaged: Bool }

type Sync { began_at: Time, ending: Ending? = none }

pub type Model {
  block_size: Int,
  now: Time = 0,
  pub readonly lives: List<Life> = [],
  syncs: Map<RequestId, Sync> = Map(),
}

pub fn Model.new(block_size: Int) -> Model { Model { block_size } }

pub fn Model.tick(edit self) -> Time {
  @now += 1
  @now
}

pub fn Model.life(self, file: FileId) -> edit Life {
  @lives.last_where(life => life.file == file) else panic("the file was created")
}

pub fn Model.create(edit self, file: FileId) {
  created_at = @tick()
  @lives.push(Life { file, block_size: @block_size, created_at })
}

pub fn Model.is_syncing(self) -> Bool { @syncs.any((_, sync) => sync.ending is none) }

pub fn Model.sync(edit self, request: RequestId) {
  if not @is_syncing() { @move_blocks(:retired, :covered) }
  @syncs[request] = Sync { began_at: @tick() }
}

// Takes all the outcomes that the volume has ready. Each has to end a request that's in progress.
pub fn Model.end(edit self, outcomes: [Outcome]) {
  var sync_ending: Ending? = none
  for outcome in outcomes {
    ended = Ended { ending: outcome.ending, at: @tick() }
    if edit @syncs.get(outcome.request) is some(sync) {
      expect sync.ending is none
      sync.ending = outcome.ending
      sync_ending = outcome.ending
    } else {
      edit life = @lives.first_where(
        each => each.history.any(one => one.request == outcome.request)
      ) else panic("the request was submitted")
      life.end(outcome.request, ended)
    }
  }

  if sync_ending == :synced { @move_blocks(:covered, :freed) }

  // Syncs that came during another begin when that one ends.
  if sync_ending is not none and @is_syncing() { @move_blocks(:retired, :covered) }
}

fn Model.move_blocks(edit self, from: Stage, to: Stage) {
  for edit life in @lives {
    for _, edit block in life.blocks {
      if block.stage == from { block.stage = to }
    }
  }
}

// The device blocks that no file has, and that aren't free yet.
pub fn Model.retired_blocks(self) -> List<Int> {
  @lives
    .flat_map(life => life.blocks.values())
    .filter(block => block.stage is :retired | :covered)
    .map(block => block.device_block)
}

pub fn Model.expect_right_reads(self) {
  for life in @lives { _ = life.replay(forever_later) }
}

// Checks what a mount found against the last sync that succeeded, and starts a new history from it.
pub fn Model.recover(edit self, files: [Found]) {
  var synced_at: Time = 1
  for _, sync in @syncs {
    if sync.ending == :synced { synced_at = max(synced_at, sync.began_at) }
  }

  for life in @lives {
    is_durable = life.created_at < synced_at and life.removed_at == forever_later
    if is_durable { expect files.any(found => found.file == life.file) }
  }

  for found in files {
    expect @lives.any(life => life.could_leave(found, synced_at))
  }

  @syncs.clear()
  @lives = files.map(found => Life {
    file: found.file,
    block_size: @block_size,
    first_bytes: found.bytes,
    blocks: Map.of(
      found.places.entry_list(),
      place => (place.key, Block { device_block: place.value, reserved_at: 0 }),
    ),
    is_damaged: found.is_damaged,
  })
}

// Whether a crash could leave this file as it was found.
fn Life.could_leave(self, found: Found, synced_at: Time) -> Bool {
  @file == found.file
    and @removed_at > synced_at
    and @has_had_length(found.bytes.size, since: synced_at)
    and @replay(synced_at).find_wrong(0, found.bytes) is none
    and @blocks.all(
      (at, block) => block.given_back_at is not none
        or block.reserved_at > synced_at
        or found.places.has(at)
    )
    and found.places.all(
      (at, _) => @blocks.get(at) is some(block)
        and (block.given_back_at else forever_later) > synced_at
    )
}

pub fn Life.submit(edit self, submitted: Submitted) {
  @history.push(submitted)
  if submitted.action is :punch { @drop_blocks(submitted) }
}

// A truncate does nothing to its file's blocks or damage unless it succeeds.
fn Life.end(edit self, request: RequestId, ended: Ended) {
  edit submitted = @history.first_where(each => each.request == request) else panic("it's here")
  expect submitted.ended is none
  submitted.ended = ended
  if submitted.action is :truncate and ended.ending == :written {
    @drop_blocks(submitted)
    @is_damaged = false
  }
}

pub fn Life.extend(edit self, length: Int, at: Time) { @extends.push(Extended { length, at }) }

pub fn Life.remove(edit self, at: Time) {
  @removed_at = at
  for _, edit block in @blocks {
    if block.is_held() { block.stage = :retired }
  }
}

pub fn Life.is_busy(self) -> Bool { @history.any(each => each.ended is none) }

// The requests in progress whose ranges share a block with this one.
pub fn Life.touching(self, offset: Int, size: Int) -> List<Submitted> {
  @history.filter(
    each => each.ended is none
      and size > 0
      and each.size > 0
      and each.offset / @block_size <= (offset + size - 1) / @block_size
      and offset / @block_size <= (each.offset + each.size - 1) / @block_size
  )
}

pub fn Life.meets_truncate(self, offset: Int, size: Int) -> Bool {
  @touching(offset, size).any(each => each.action is :truncate)
}

// Whether this length is beyond that of a damaged file.
pub fn Life.would_uncover_damage(self, length: Int) -> Bool {
  @is_damaged and length > @first_bytes.size
}

fn Block.is_held(self) -> Bool { @stage is :held | :dropped(_) }

// The blocks that these bytes are in.
fn Life.blocks_of(self, offset: Int, size: Int) -> List<Int> {
  var blocks = List.filled_by(size, i => (offset + i) / @block_size)
  blocks.dedup()
  blocks
}

// How many free blocks these bytes need. A file takes again each block that it has given back
// there, if no sync has freed it.
pub fn Life.count_needed(self, offset: Int, size: Int) -> Int {
  @blocks_of(offset, size).count(at => (@blocks.get(at)?.stage else :freed) is :freed)
}

// A write or a reservation has been accepted, and has left the file's blocks at these places.
pub fn Life.reserve(edit self, offset: Int, size: Int, places: Places, now: Time) {
  for at in @blocks_of(offset, size) {
    device_block = places.get(at) else panic("the volume gave it a block")
    if edit @blocks.get(at) is some(block) and block.stage is not :freed {
      expect block.device_block == device_block
      if block.is_held() {
        block.stage = :held
        continue
      }
    }

    @blocks[at] = Block { device_block, reserved_at: now }
  }
}

fn Life.drop_blocks(edit self, by: Submitted) {
  for at, edit block in @blocks {
    is_whole = by.offset <= at * @block_size and (at + 1) * @block_size <= by.offset + by.size
    if is_whole and block.stage is :held { block.stage = :dropped(by.request) }
  }
}

// Checks where the file's blocks are now. It only loses one to a punch or a truncate, and has lost
// it by the time that ends.
pub fn Life.follow_blocks(edit self, places: Places, now: Time) {
  for at, edit block in @blocks {
    if not block.is_held() { continue }
    if places.get(at) is some(device_block) {
      expect device_block == block.device_block
      if block.stage is :dropped(request) {
        expect @history.any(each => each.request == request and each.ended is none)
      }
    } else {
      expect block.stage is :dropped(_)
      block.stage = :retired
      block.given_back_at = now
    }
  }

  expect places.size == @blocks.count((_, block) => block.is_held())
}

pub fn Life.length(self, time: Time = forever_later) -> Int {
  var length = @first_bytes.size, truncated_at: Time = 0
  for each in @history {
    if not each.was_written(time) { continue }
    if each.action is :write(_) and each.size > 0 { length = max(length, each.offset + each.size) }
    if each.action is :truncate {
      length = each.offset
      truncated_at = (each.ended else panic("it has succeeded")).at
    }
  }

  for each in @extends {
    if truncated_at < each.at < time { length = max(length, each.length) }
  }

  length
}

// Whether the file has had this length at any time from `since` on.
fn Life.has_had_length(self, length: Int, since: Time) -> Bool {
  changes = @history.filter_map(each => each.ended?.at) + @extends.map(each => each.at)
  @length(since) == length or changes.any(at => at >= since and @length(at + 1) == length)
}

// Goes through the file's requests in submission order, and checks each read. Only the requests
// that had succeeded by `time` are sure to be in the file.
fn Life.replay(self, time: Time) -> PlainFile {
  var file = PlainFile.new()
  file.apply(0, @first_bytes, is_certain: true)
  for each in @history {
    match each.action {
      :write(bytes) => file.apply(each.offset, bytes, is_certain: each.was_written(time))
      :punch => {
        end = each.offset + each.size
        file.zero(each.offset, end, is_certain: each.was_written(time))

        // Even one that fails clears its whole blocks.
        has_ended = each.ended is some(ended) and ended.at < time
        file.zero(each.offset.round_up(@block_size), end - end % @block_size, is_certain: has_ended)
      }
      :truncate => {
        has_succeeded = each.was_written(forever_later)
        end = if has_succeeded {
          each.offset + each.size
        } else {
          each.offset.round_up(@block_size)
        }

        file.zero(each.offset, end, is_certain: each.was_written(time))
      }
      :read => if each.ended?.ending is some(:bytes(bytes)) {
        expect bytes.size == each.size and file.find_wrong(each.offset, bytes) is none
      }
    }
  }

  file
}
