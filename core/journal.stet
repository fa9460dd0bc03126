// Makes the catalog durable, while reads and writes carry on.
//
// A commit flushes the device, writes the catalog's changes to the log, and flushes again. The
// first flush is what keeps old contents hidden: the log never calls a block written until the
// bytes that were written there are durable. When its half of the log is full, a commit writes a
// snapshot to the other half instead, under the next generation.

import ../device { Device, Reply }
import ./catalog { Catalog }
import ./layout { Layout }
import ./outcome { Ending, Outcome, RequestId }
import ./records { Position }
import ./snapshot { snapshot }

// The journal has at most one command in flight, and no other command has a negative tag.
pub const tag = -1

// Where the last commit that succeeded ended.
pub data Head { is_second_half: Bool, position: Position }

type Stage = flushing_data | writing_log | flushing_log

type Commit {
  syncs: List<RequestId>,
  stage: Stage = :flushing_data,
  block: Int = 0,
  bytes: List<u8> = [],  // It's empty if there's nothing to log.
  head: Head,            // What the head becomes if this succeeds.
  batch: Int,            // The last batch of retired blocks that it frees if it succeeds.
}

pub type Journal {
  pub readonly layout: Layout,
  head: Head,

  // It's false after a crash or a failure, which may have left part of a commit beyond the head.
  can_append: Bool = false,
  commit: Commit? = none,
  waiting: List<RequestId> = [],  // The syncs that came too late for that commit.
}
  claim 0 <= @head.position.blocks_used <= @layout.half_size
  claim if @commit is some(commit) {
    0 <= commit.head.position.blocks_used <= @layout.half_size
      and (commit.bytes.is_empty() or is_spare(@layout, @head, commit.block, commit.bytes.size))
  }
  claim if @commit is some(commit) and commit.stage is :writing_log { not commit.bytes.is_empty() }
  // A commit's head is just past its blocks.
  claim if @commit is some(commit) and not commit.bytes.is_empty() {
    commit.block * @layout.block_size + commit.bytes.size
      == commit.head.next_block(@layout) * @layout.block_size
  }

spec fn Head.next_block(self, layout: Layout) -> Int {
  layout.half(@is_second_half).start + @position.blocks_used
}

// This many bytes, from this block on, are in the log and clear of all that's been committed to the
// head's half. So writing them, even in part, harms no file and no earlier sync.
spec fn is_spare(layout: Layout, head: Head, block: Int, size: Int) -> Bool {
  (own, other) = (layout.half(head.is_second_half), layout.half(not head.is_second_half))
  end = block * layout.block_size + size
  (own.start + head.position.blocks_used <= block and end <= own.end * layout.block_size)
    or (other.start <= block and end <= other.end * layout.block_size)
}

pub fn Journal.new(layout: Layout, head: Head) -> Journal {
  proved require 0 <= head.position.blocks_used <= layout.half_size

  Journal { layout, head }
}

pub fn Journal.sync(edit self, request: RequestId, edit catalog: Catalog) {
  claim identical(catalog.files, old catalog.files)
  claim Device.start_write never called, Catalog.release never called
  claim @head == old @head
  claim if (old @commit) is not none {
    identical(@commit, old @commit) and @waiting == old @waiting + [request]
  }

  claim if (old @commit) is none {
    @commit is some(commit) and commit.stage is :flushing_data and Device.start_flush called
  }

  @waiting.push(request)
  if @commit is none { @begin(edit catalog) }
}

// Takes the device's reply to the journal's command.
pub fn Journal.complete(
  edit self,
  reply: Reply,
  edit catalog: Catalog,
  edit outcomes: Deque<Outcome>,
) {
  claim identical(catalog.files, old catalog.files)

  // Records reach the log only once the flush that began their commit has succeeded.
  claim before Device.start_write(_, _, _) {
    reply is :done and (old @commit) is some(commit) and commit.stage is :flushing_data
  }

  // They're the records that were fixed before that flush, and they overwrite nothing that's
  // needed.
  claim before Device.start_write(_, block, bytes) {
    (old @commit)?.bytes == bytes and is_spare(old @layout, old @head, block, bytes.size)
  }

  // The syncs of this commit, and no others, end when it does. They succeed only if it has.
  claim (old @commit) is some(commit)
    and outcomes.items()
      == (old outcomes).items()
        + if reply is not :done {
          commit.outcomes(:failed)
        } else if commit.is_at_last_flush() {
          commit.outcomes(:synced)
        } else {
          []
        }

  // The head moves past a commit just when that succeeds, so later commits keep clear of it.
  claim (old @commit) is some(commit)
    and @head == if reply is :done and commit.is_at_last_flush() { commit.head } else { old @head }

  // Blocks are freed only once a commit's last flush has succeeded, and only if they were retired
  // before that commit began.
  claim before Catalog.release(_, batch) {
    reply is :done
      and (old @commit) is some(commit)
      and batch == commit.batch
      and commit.is_at_last_flush()
  }

  // A commit takes on no more syncs or retired blocks once it has begun, and keeps its head.
  claim if @commit is some(commit) and commit.stage is not :flushing_data {
    (old @commit) is some(earlier)
      and commit.syncs == earlier.syncs
      and commit.batch == earlier.batch
      and commit.head == earlier.head
  }

  // A stage that's named for a flush really has started one, and the last follows the log's write.
  claim if @commit is some(commit) and commit.stage is not :writing_log {
    Device.start_flush called
  }

  claim if @commit is some(commit) and commit.stage is :flushing_log {
    reply is :done and (old @commit) is some(earlier) and earlier.stage is :writing_log
  }

  edit commit = @commit else panic("the journal has a command in flight")
  if reply is not :done {
    @end(:failed, edit catalog, edit outcomes)
  } else if commit.stage is :flushing_data and not commit.bytes.is_empty() {
    commit.stage = :writing_log
    Device.start_write(tag, commit.block, commit.bytes)
  } else if commit.stage is :writing_log {
    commit.stage = :flushing_log
    Device.start_flush(tag)
  } else {
    @end(:synced, edit catalog, edit outcomes)
  }
}

// Repeats the journal's command, in place of being given the reply that it failed.
pub fn Journal.start_again(self) {
  // It's the command of the stage that the commit is at, so it overwrites nothing that's needed.
  claim before Device.start_write(_, block, bytes) {
    @commit is some(commit)
      and commit.stage is :writing_log
      and block == commit.block
      and bytes == commit.bytes
      and is_spare(@layout, @head, block, bytes.size)
  }

  claim if @commit?.stage == :writing_log {
    Device.start_write called
  } else {
    Device.start_flush called
  }

  commit = @commit else panic("the journal has a command in flight")
  if commit.stage is :writing_log {
    Device.start_write(tag, commit.block, commit.bytes)
  } else {
    Device.start_flush(tag)
  }
}

// The records are fixed before the flush starts, since it doesn't cover writes that finish later.
fn Journal.begin(edit self, edit catalog: Catalog) {
  // It covers the syncs that have come so far, and the blocks that removals, punches and truncates
  // have retired.
  claim @commit is some(commit)
    and commit.syncs == old @waiting
    and commit.batch == old catalog.retired.open_batch < catalog.retired.open_batch
  claim @waiting.is_empty()

  // If it has nothing to log, it won't move the head.
  claim @commit is some(commit) and (not commit.bytes.is_empty() or commit.head == @head)

  var commit = Commit { syncs: @waiting.take(), head: @head, batch: catalog.close_batch() }
  room = @layout.half_size - @head.position.blocks_used
  if catalog.take_changes() is some(changes)
      and @can_append
      and (changes.is_empty() or records.blocks_needed(changes.size, @layout) <= room) {
    if not changes.is_empty() { commit.log(changes, @layout) }
  } else {
    commit.head = Head {
      is_second_half: not @head.is_second_half,
      position: Position { generation: @head.position.generation + 1 },
    }

    commit.log(snapshot(catalog), @layout)
  }

  @commit = commit
  Device.start_flush(tag)
}

spec fn Commit.is_at_last_flush(self) -> Bool {
  @stage is :flushing_log or (@stage is :flushing_data and @bytes.is_empty())
}

spec fn Commit.outcomes(self, ending: Ending) -> [Outcome] {
  @syncs.map(request => Outcome { request, ending })
}

fn Commit.log(edit self, changes: [records.Record], layout: Layout) {
  @block = layout.half(@head.is_second_half).start + @head.position.blocks_used
  @bytes = records.encode_commit(changes, layout, edit @head.position)
  if @head.position.blocks_used > layout.half_size { panic("a half of the log holds any snapshot") }
}

fn Journal.end(edit self, ending: Ending, edit catalog: Catalog, edit outcomes: Deque<Outcome>) {
  commit = @commit.take() else panic("a commit is in progress")
  @can_append = ending is :synced
  if ending is :synced {
    @head = commit.head
    catalog.release(commit.batch)
  }

  for request in commit.syncs { outcomes.push_back(Outcome { request, ending }) }
  if not @waiting.is_empty() { @begin(edit catalog) }
}
