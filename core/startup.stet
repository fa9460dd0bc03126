// The steps of a format and of each kind of mount, in order.

import ../device { Device }
import ./catalog { Catalog }
import ./errors { StartError }
import ./journal { Head, Journal }
import ./layout { Layout }
import ./outcome { Outcome }
import ./records { Position }
import ./recovery { Recovered, is_all_trimmed, recover }
import ./retrying {
  blocks_per_command, discard_completions, expect_done, flush, wait_for_success, write_blocks,
}
import ./span { Span }
import ./tails { zero_tail, zero_tails }

// Only a read-only volume has no journal.
pub data Started { layout: Layout, catalog: Catalog, journal: Journal? }

pub spec fn Started.is_consistent(self) -> Bool {
  (@journal is not some(journal) or journal.layout == @layout)
    and @catalog.space.whole == @layout.data_blocks()
}

// The first block is wiped first and written last, so a crash leaves the old volume, the new one
// or none. The log is wiped too, or an old volume's records could pass for this one's.
pub fn format(max_files: u32) -> Started {
  claim if succeeds { result.is_consistent() and result.journal is not none }

  layout = Layout.plan(Device.geometry(), max_files) else fail StartError.too_small
  discard_completions()
  wipe(Span { start: 0, end: 1 }, layout)
  flush()
  wipe(Span { start: 1, end: layout.data_blocks().start }, layout)

  // A snapshot goes to the half that the head isn't in, under the next generation. So with this
  // head, the log begins in its first half, at generation 1.
  head = Head { is_second_half: true, position: Position { generation: 0 } }
  started = start(layout, Catalog.new(layout.data_blocks(), max_files), head)
  write_blocks(0, layout.first_block())
  flush()
  started
}

// Recovers the last commit that's whole. A mount that fails or crashes can just be tried again.
pub fn mount() -> Started {
  claim if succeeds { result.is_consistent() and result.journal is not none }

  // Once it turns to the files' blocks, only an interruption can stop it.
  claim if fails StartError(_) { zero_tail never called }

  // It reports all of the damage that it found.
  claim if succeeds {
    last zero_tails returned damaged and identical(result.catalog.damaged, damaged)
  }

  claim if succeeds { is_all_trimmed(result.catalog, result.layout) }

  Recovered { layout, catalog, head } = recover()
  var started = start(layout, catalog, head)
  damaged = zero_tails(started.catalog, layout)
  started.catalog.set_damaged(damaged)
  started
}

// No file can grow, so whatever a crash left beyond a length stays hidden without being zeroed.
pub fn mount_read_only() -> Started {
  claim if succeeds {
    result.is_consistent() and result.journal is none and result.catalog.damaged.is_empty()
  }

  claim if succeeds { is_all_trimmed(result.catalog, result.layout) }

  Recovered { layout, catalog, .. } = recover()
  Started { layout, catalog, journal: none }
}

// Commits a snapshot, so that nothing is ever appended to a log that a crash has cut short. If
// only the program crashed, the newest commit may not be durable yet, but this one's first flush
// makes it so before the other half is overwritten.
fn start(layout: Layout, take catalog: Catalog, head: Head) -> Started {
  proved require catalog.space.whole == layout.data_blocks()
  proved require 0 <= head.position.blocks_used <= layout.half_size

  claim if succeeds {
    result.is_consistent()
      and result.journal is not none
      and result.layout == layout
      and identical(result.catalog.files, catalog.files)
  }

  // The journal is only told that a command is done once a wait for that one has succeeded.
  claim before Journal.complete(_, _, _, _) {
    wait_for_success.calls.size == Journal.complete.calls.size + 1
      and last wait_for_success returned :done
  }

  var journal = Journal.new(layout, head), outcomes = Deque<Outcome>()
  journal.sync(0, edit catalog)
  while outcomes.is_empty() {
    expect_done(() => journal.start_again())
    journal.complete(:done, edit catalog, edit outcomes)
  }

  Started { layout, catalog, journal }
}

fn wipe(blocks: Span, layout: Layout) {
  for block in blocks.start..blocks.end by blocks_per_command {
    count = min(blocks_per_command, blocks.end - block)
    write_blocks(block, List.filled(count * layout.block_size, 0))
  }
}
