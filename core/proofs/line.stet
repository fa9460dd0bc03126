// What a Line's fields have to say about its tickets, and why joining and leaving keep that true.

part of line

spec fn waiters_in(places: [Place?], piece: Int) -> [Int] {
  opaque
  if 0 <= piece < places.size and places[piece] is some(place) { place.waiters } else { [] }
}

spec fn holds(places: [Place?], piece: Int, file: FileId, block: Int) -> Bool {
  ticket_in(places, piece) is some(ticket) and ticket.file == file and ticket.blocks.has(block)
}

spec fn are_apart(places: [Place?], one: Int, other: Int) -> Bool {
  ticket_in(places, one) is some(a)
    and ticket_in(places, other) is some(b)
    and not a.blocks.overlaps(b.blocks)
}

// A piece's waiters are behind it and share no block. Whatever else is behind it is behind a
// waiter.
spec fn has_right_waiters(places: [Place?]) -> Bool {
  opaque
  every piece: Int { are_right_waiters(places, piece, waiters_in(places, piece)) }
}

spec fn are_right_waiters(places: [Place?], piece: Int, waiters: [Int]) -> Bool {
  (every waiter in waiters { is_ahead(places, piece, waiter) })
    and (every j in 0..waiters.size {
      every i in 0..j { are_apart(places, waiters[i], waiters[j]) }
    })
    and every later: Int {
      if is_ahead(places, piece, later) {
        waiters.any(waiter => waiter == later or is_ahead(places, waiter, later))
      }
    }
}

spec fn knows_the_last(places: [Place?], last: FileRuns<Int>) -> Bool {
  opaque
  every file: FileId {
    every block: Int {
      (last.get(file, block) is not some(newest) or holds(places, newest, file, block))
        and every piece: Int {
          if holds(places, piece, file, block) {
            last.get(file, block) is some(newest)
              and (piece == newest or is_ahead(places, piece, newest))
          }
        }
    }
  }
}

spec fn are_ready(places: [Place?], ready: [Int]) -> Bool {
  (every piece in ready { is_first_in(places, piece) }) and every j in 0..ready.size {
    every i in 0..j { ready[i] != ready[j] }
  }
}

spec fn is_added(was: [Place?], now: [Place?], piece: Size, ticket: Ticket, ahead: Int?) -> Bool {
  every other: Int {
    ticket_in(now, other) == (if other == piece { some(ticket) } else { ticket_in(was, other) })
      and waiters_in(now, other)
        == if other == ahead { waiters_in(was, other) + [piece] } else { waiters_in(was, other) }
  }
}

spec fn is_removed(was: [Place?], now: [Place?], piece: Int) -> Bool {
  every other: Int {
    if other == piece {
      ticket_in(now, other) is none and waiters_in(now, other).size == 0
    } else {
      ticket_in(now, other) == ticket_in(was, other)
        and waiters_in(now, other) == waiters_in(was, other)
    }
  }
}

// A piece's last block has some piece last in line, and such a piece holds that block.
proof fn last_blocks_are_held(places: [Place?], last: FileRuns<Int>, file: FileId) {
  require is_nested(places), knows_the_last(places, last)

  claim every piece: Int {
    if ticket_in(places, piece) is some(ticket) and ticket.file == file {
      last.get(file, ticket.blocks.end - 1) is not none
    }
  }

  claim every block: Int {
    last.get(file, block) is not some(piece) or holds(places, piece, file, block)
  }
}

// All that shares a block with a new piece is the one that it waits for, or is ahead of that one.
proof fn joined(
  was: [Place?],
  now: [Place?],
  old_last: FileRuns<Int>,
  last: FileRuns<Int>,
  piece: Size,
  ticket: Ticket,
  ahead: Int?,
) {
  require is_nested(was), has_right_waiters(was), knows_the_last(was, old_last)
  require ticket_in(was, piece) is none, ticket.blocks.start < ticket.blocks.end
  require every other: Int {
    if ticket_in(was, other) is some(each) and each.shares_a_block(ticket) {
      each.request < ticket.request
    }
  }

  require every block in ticket.blocks.start..ticket.blocks.end {
    old_last.get(ticket.file, block) == ahead
  }

  require is_added(was, now, piece, ticket, ahead),
    last.is_set(old_last, ticket.file, ticket.blocks, piece)

  claim is_nested(now), has_right_waiters(now), knows_the_last(now, last)
  claim is_first_in(now, piece) == (ahead is none)
  claim every other: Int {
    other == piece or is_first_in(now, other) == is_first_in(was, other)
  }

  if ahead is some(other) {
    prove holds(was, other, ticket.file, ticket.blocks.start),
      holds(was, other, ticket.file, ticket.blocks.end - 1)
    prove is_ahead(now, other, piece)
  }

  prove every other: Int {
    if ticket_in(was, other) is some(each) and each.shares_a_block(ticket) {
      ahead is some(newest) and (other == newest or is_ahead(was, other, newest))
    }
  } by {
    if ticket_in(was, other) is some(each) {
      prove if each.shares_a_block(ticket) {
        holds(was, other, ticket.file, max(each.blocks.start, ticket.blocks.start))
      }
    }
  }

  prove is_nested(now)
  prove every other: Int { are_right_waiters(now, other, waiters_in(now, other)) } by {
    prove are_right_waiters(was, other, waiters_in(was, other))
  }
}

// Anything else ahead of a waiter would be behind another waiter, and those share no block.
proof fn waiters_are_first(was: [Place?], now: [Place?], piece: Int) {
  require is_nested(was),
    has_right_waiters(was),
    is_first_in(was, piece),
    is_removed(was, now, piece)

  claim is_nested(now), has_right_waiters(now)
  claim are_right_waiters(was, piece, waiters_in(was, piece))
  claim every other: Int {
    other == piece
      or is_first_in(now, other) == (is_first_in(was, other) or waiters_in(was, piece).has(other))
  }

  prove every waiter in waiters_in(was, piece) {
    every other: Int { other == piece or not is_ahead(was, other, waiter) }
  }
}

// A block that no waiter has is wanted by nobody, and on the rest the leaver wasn't the last.
proof fn last_after_leaving(
  was: [Place?],
  now: [Place?],
  old_last: FileRuns<Int>,
  last: FileRuns<Int>,
  piece: Int,
  ticket: Ticket,
  kept: [Span],
) {
  require is_nested(was),
    knows_the_last(was, old_last),
    is_first_in(was, piece),
    is_removed(was, now, piece)
  require ticket_in(was, piece) == ticket, are_right_waiters(was, piece, waiters_in(was, piece))
  require kept.size == waiters_in(was, piece).size
  require every i, waiter in waiters_in(was, piece) { ticket_in(was, waiter)?.blocks == kept[i] }
  require every file: FileId {
    every block: Int {
      last.get(file, block)
        == if file == ticket.file
            and ticket.blocks.has(block)
            and not kept.any(span => span.has(block)) {
              none
            } else {
              old_last.get(file, block)
            }
    }
  }

  claim knows_the_last(now, last)

  prove every block in ticket.blocks.start..ticket.blocks.end {
    every other: Int {
      if other != piece and holds(was, other, ticket.file, block) {
        is_ahead(was, piece, other) and kept.any(span => span.has(block))
      }
    }
  }
}

proof fn ready_after_leaving(was: [Place?], now: [Place?], ready: [Int], piece: Int) {
  require is_nested(was),
    has_right_waiters(was),
    is_first_in(was, piece),
    is_removed(was, now, piece)
  require are_ready(was, ready), not ready.has(piece)

  claim are_ready(now, ready + waiters_in(was, piece))
  claim every waiter in waiters_in(was, piece) { not is_first_in(was, waiter) }

  waiters_are_first(was, now, piece)
}
