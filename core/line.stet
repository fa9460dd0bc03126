// The order in which pieces of requests get their turns on a file's blocks.
//
// A piece either has its blocks to itself or stands behind one earlier piece. It lies wholly within
// that one, so all that's ahead of it, however indirectly, shares its every block.

part proofs/line

import ./file { FileId }
import ./file_runs { FileRuns }
import ./outcome { RequestId }
import ./span { Span }

// What a piece is in line for.
pub data Ticket { request: RequestId, file: FileId, blocks: Span }

type Place { ticket: Ticket, waiters: List<Int> = [] }

// Pieces are known by small numbers, which the caller chooses.
pub type Line {
  places: List<Place?> = [],
  last: FileRuns<Int> = FileRuns.new(),  // The newest piece on each block.
  ready: Deque<Int> = Deque(),           // Pieces whose turn has come, and that haven't been told.
}
  claim is_nested(@places)
  claim has_right_waiters(@places)
  claim knows_the_last(@places, @last)
  claim are_ready(@places, @ready.items())

pub spec fn Line.ticket(self, piece: Int) -> Ticket? { ticket_in(@places, piece) }

// Whether no piece of an earlier request shares a block with this one.
pub spec fn Line.is_first(self, piece: Int) -> Bool { is_first_in(@places, piece) }

// Whether `next_turn` has returned this piece.
pub spec fn Line.has_turn(self, piece: Int) -> Bool {
  opaque
  @is_first(piece) and not @ready.items().has(piece)
}

// Whether this piece's turn has come, and `next_turn` is yet to return it.
pub spec fn Line.is_due(self, piece: Int) -> Bool { @ready.items().has(piece) }

pub spec fn Line.is_behind(self, piece: Int, other: Int) -> Bool {
  @ticket(piece) is some(a) and @ticket(other) is some(b) and b.request < a.request
}

pub spec fn Line.has_given_all_turns(self) -> Bool { @ready.size == 0 }

pub spec fn Ticket.shares_a_block(self, other: Ticket) -> Bool {
  @file == other.file and @blocks.overlaps(other.blocks)
}

spec fn ticket_in(places: [Place?], piece: Int) -> Ticket? {
  opaque
  if 0 <= piece < places.size { places[piece]?.ticket } else { none }
}

spec fn is_ahead(places: [Place?], earlier: Int, later: Int) -> Bool {
  ticket_in(places, earlier) is some(a)
    and ticket_in(places, later) is some(b)
    and a.shares_a_block(b)
    and a.request < b.request
}

spec fn is_first_in(places: [Place?], piece: Int) -> Bool {
  opaque
  ticket_in(places, piece) is not none and every other: Int { not is_ahead(places, other, piece) }
}

// If two pieces share a block, one is of a later request, and lies wholly within the other.
spec fn is_nested(places: [Place?]) -> Bool {
  opaque
  every i: Int {
    if ticket_in(places, i) is some(a) {
      a.blocks.start < a.blocks.end and every j: Int {
        if i != j
            and ticket_in(places, j) is some(b)
            and a.shares_a_block(b)
            and a.request <= b.request {
          a.request < b.request and b.blocks.is_within(a.blocks)
        }
      }
    }
  }
}

// Two pieces that have their turns never share a block, and neither is behind any other.
pub proof fn turns_are_in_order(line: Line, piece: Int, other: Int) {
  require line.has_turn(piece), piece != other

  claim line.ticket(piece) is some(ticket)
    and if line.ticket(other) is some(rival) and rival.shares_a_block(ticket) {
      ticket.request < rival.request and not line.has_turn(other)
    }
}

pub proof fn only_those_ahead_hold_back(line: Line, piece: Int) {
  require line.has_given_all_turns()

  claim if line.ticket(piece) is some(ticket) and not line.has_turn(piece) {
    any other: Int {
      line.ticket(other) is some(rival)
        and rival.shares_a_block(ticket)
        and rival.request < ticket.request
    }
  }
}

pub proof fn later_lies_within(line: Line, piece: Int, later: Int) {
  claim if line.ticket(piece) is some(a)
      and line.ticket(later) is some(b)
      and a.shares_a_block(b)
      and a.request < b.request {
    b.blocks.start < b.blocks.end and b.blocks.is_within(a.blocks)
  }
}

pub fn Line.new() -> Line {
  claim result.has_given_all_turns()
  claim every piece: Int { result.ticket(piece) is none and not result.has_turn(piece) }

  Line {}
}

// Whether a piece is in line for any block of a file.
pub fn Line.has_piece_of(self, file: FileId) -> Bool {
  claim result == any piece: Int { @ticket(piece)?.file == file }

  proof last_blocks_are_held(@places, @last, file)
  @last.has_any(file)
}

// Whether a piece is in line for this block of a file, or for a later one.
pub fn Line.has_piece_from_block(self, file: FileId, block: Int) -> Bool {
  claim result == any piece: Int {
    @ticket(piece) is some(ticket) and ticket.file == file and block < ticket.blocks.end
  }

  proof last_blocks_are_held(@places, @last, file)
  @last.has_any_from(file, block)
}

pub fn Line.forget(edit self, file: FileId) {
  require not @has_piece_of(file)

  claim @has_same_others(old self, -1)
    and @has_given_all_turns() == (old self).has_given_all_turns()

  @last.forget(file)
}

// Every piece but this one has the ticket that it had, and has its turn just if it had it.
pub spec fn Line.has_same_others(self, was: Line, piece: Int) -> Bool {
  every other: Int {
    other == piece
      or (@ticket(other) == was.ticket(other) and @has_turn(other) == was.has_turn(other))
  }
}

// Puts a piece in line for as long a first part of the wanted blocks as has the same piece last in
// line, or none. It returns that part.
pub fn Line.join(edit self, piece: Size, wanted: Ticket) -> Span {
  proved require @ticket(piece) is none
  proved require every other: Int {
    if @ticket(other) is some(ticket) and ticket.shares_a_block(wanted) {
      ticket.request < wanted.request
    }
  }

  claim result.start == wanted.blocks.start < result.end <= wanted.blocks.end
  claim @ticket(piece) == Ticket { ..wanted, blocks: result } and not @has_turn(piece)
  claim @has_same_others(old self, piece)
  claim every other: Int { other == piece or @is_due(other) == (old self).is_due(other) }

  part = @last.set_first_part(wanted.file, wanted.blocks, piece)
  ticket = Ticket { ..wanted, blocks: part.span }
  @places.grow_to(piece + 1, none)
  @places[piece] = Place { ticket }
  if part.value is some(ahead) {
    (@places[ahead] else panic("the last piece is in line")).waiters.push(piece)
  } else {
    @ready.push_back(piece)
  }

  proof joined(old @places, @places, old @last, @last, piece, ticket, part.value)
  part.span
}

// Returns a piece whose turn has come, which it does once for each.
pub fn Line.next_turn(edit self) -> Int? {
  claim if result is some(piece) {
    @has_turn(piece)
      and not (old self).has_turn(piece)
      and @ticket(piece) is not none
      and @ticket(piece) == (old self).ticket(piece)
      and @has_same_others(old self, piece)
  } else {
    @has_given_all_turns() and @has_same_others(old self, -1)
  }

  claim every piece: Int {
    (old self).is_due(piece) == (@is_due(piece) or result == piece)
  }

  @ready.pop_front()
}

// Ends a piece's turn. The waiters' blocks pass to them, and the rest become free.
pub fn Line.leave(edit self, piece: Int) {
  proved require @has_turn(piece)

  claim @ticket(piece) is none and not @has_turn(piece)
  claim @has_same_others(old self, piece)

  // Only pieces of later requests become due.
  claim every other: Int {
    if @is_due(other) {
      (old self).is_due(other) or (old self).is_behind(other, piece)
    }
  }

  Place { ticket, waiters } = @places[piece].take() else panic("the piece is in line")
  prove is_removed(old @places, @places, piece),
    ticket_in(old @places, piece) == ticket,
    waiters_in(old @places, piece) == waiters
  proof waiters_are_first(old @places, @places, piece)
  kept = waiters.map(waiter => (@places[waiter] else panic("a waiter is in line")).ticket.blocks)
  spec passed_on = kept
  clear_gaps(edit @last, ticket.file, ticket.blocks, kept)
  proof last_after_leaving(old @places, @places, old @last, @last, piece, ticket, passed_on)
  for i, waiter in waiters {
    invariant @ready.items() == (old @ready).items() + waiters[..i]

    @ready.push_back(waiter)
  }

  proof ready_after_leaving(old @places, @places, (old @ready).items(), piece)
}

// Clears those of a file's blocks that aren't in any of the kept spans.
fn clear_gaps(edit last: FileRuns<Int>, file: FileId, blocks: Span, take kept: List<Span>) {
  proved require every span in kept { span.start < span.end and span.is_within(blocks) }
  proved require every j in 0..kept.size {
    every i in 0..j { not kept[i].overlaps(kept[j]) }
  }

  claim every id: FileId {
    every block: Int {
      last.get(id, block)
        == if id == file and blocks.has(block) and not (old kept).any(span => span.has(block)) {
          none
        } else {
          (old last).get(id, block)
        }
    }
  }

  in_order = kept.sorted_by(span => span.start)
  var free_from = blocks.start

  for i, span in in_order {
    invariant free_from == if i == 0 { blocks.start } else { in_order[i - 1].end }
    invariant every id: FileId {
      every block: Int {
        last.get(id, block)
          == if id == file
              and blocks.start <= block < free_from
              and not in_order.any(each => each.has(block)) {
                none
              } else {
                (old last).get(id, block)
              }
      }
    }

    if free_from < span.start { last.clear(file, Span { start: free_from, end: span.start }) }
    free_from = span.end
  }

  if free_from < blocks.end { last.clear(file, Span { ..blocks, start: free_from }) }
}
