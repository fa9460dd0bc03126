// What holds of the requests, pieces and commands between the steps of a call.

part of transfers

// `current` is a piece that has its turn, and that may be between commands.
spec fn Transfers.is_sound(self, catalog: Catalog, current: Int?) -> Bool {
  opaque
  are_commands_counted(@pieces, @commands)
    and are_pieces_counted(@requests, @pieces)
    and is_no_piece_lost(@requests, @pieces)
    and are_truncates_alone(@requests, @truncates, @block_size)
    and (every slot: Int {
      @requests.get(slot) is not some(request) or request.access.id <= @newest
    })
    and (every slot: Int { @is_piece_sound(catalog, slot) })
    and (every slot: Int {
      slot == current or not @line.has_turn(slot) or @sees_to_edges(catalog, slot)
    })
    and (every command in @commands.slots {
      command is not some(each) or @is_command_sound(catalog, each)
    })
    and every slot: Int {
      @line.has_turn(slot) == (slot == current or (@pieces.get(slot)?.commands_left else 0) > 0)
    }
}

spec fn Transfers.is_piece_sound(self, catalog: Catalog, slot: Int) -> Bool {
  piece = @pieces.get(slot) else return @line.ticket(slot) is none
  request = @requests.get(piece.request) else return false
  @line.ticket(slot)
      == Ticket { request: request.access.id, file: request.access.file, blocks: piece.blocks }
    and 0 <= request.access.start < request.access.end
    and (request.access.end <= piece.blocks.end * @block_size or @split.has(piece.request))
    and @suits_its_kind(slot, piece, request.access)
    and (piece.shift is not some(shift)
      or catalog.has_blocks(request.access.file, piece.blocks, shift))
    and request.access.touches(piece.blocks.start, @block_size)
    and request.access.touches(piece.blocks.end - 1, @block_size)
    and (piece.shift is none or piece.is_sent or piece.is_filled(request, @block_size))
    and (piece.read_first is none or catalog.is_written(request.access.file, piece.blocks.start))
    and (piece.read_last is none or catalog.is_written(request.access.file, piece.blocks.end - 1))
    and (@line.has_turn(slot)
      or (@is_unsent(slot) and piece.read_first is none and piece.read_last is none))
    and (piece.shift is not none
      or (not piece.is_sent and piece.read_first is none and piece.read_last is none))
}

// No earlier punch is to give back a write's blocks. A piece that zeroes only learns where its
// block is once it has its turn.
spec fn Transfers.suits_its_kind(self, slot: Int, piece: Piece, access: Access) -> Bool {
  match access.kind {
    :read => piece.shift is none
    :write => piece.shift is not none and is_kept(@outgoing, access, piece.blocks)
    :punch | :truncate => (piece.shift is none or @line.has_turn(slot))
      and (piece.blocks.end == piece.blocks.start + 1
        or access.has_whole(piece.blocks, @block_size))
  }
}

spec fn is_kept(outgoing: Outgoing, write: Access, blocks: Span) -> Bool {
  every block in blocks.start..blocks.end {
    outgoing.get(write.file, block) is not some(punch) or punch >= write.id
  }
}

spec fn access_in(requests: Slab<Request>, slot: Int) -> Access? { requests.get(slot)?.access }

spec fn has_same_accesses(now: Slab<Request>, was: Slab<Request>) -> Bool {
  every slot: Int { access_in(now, slot) == access_in(was, slot) }
}

spec fn has_no_new_access(now: Slab<Request>, was: Slab<Request>) -> Bool {
  every slot: Int {
    access_in(now, slot) is none or access_in(now, slot) == access_in(was, slot)
  }
}

spec fn has_only_added(now: Slab<Request>, was: Slab<Request>, added: Access) -> Bool {
  opaque
  every slot: Int {
    access_in(now, slot) is not some(access) or access == added or access_in(was, slot) == access
  }
}

// The map has just the truncates in progress, and no other request touches their blocks.
spec fn are_truncates_alone(
  requests: Slab<Request>,
  truncates: Map<FileId, Int>,
  block_size: Int,
) -> Bool {
  opaque
  (every file: FileId {
    truncates.get(file) is not some(slot)
      or (access_in(requests, slot) is some(access) and access.truncates(file))
  })
    and every slot: Int {
      if access_in(requests, slot) is some(access) and truncates.get(access.file) != slot {
        access.kind is not :truncate
          and if truncates.get(access.file) is some(other)
              and access_in(requests, other) is some(truncate) {
                not has_byte_from(access.start, access.end, truncate.start, block_size)
              }
      }
    }
}

spec fn is_due_from(line: Line, first: RequestId) -> Bool {
  every slot: Int {
    if line.is_due(slot) and line.ticket(slot) is some(ticket) { ticket.request >= first }
  }
}

spec fn are_listed_from(requests: Slab<Request>, first: RequestId, by: [Access]) -> Bool {
  every slot: Int {
    if access_in(requests, slot) is some(access) and access.id >= first { by.has(access) }
  }
}

// Submitting a request gives no turn to a piece of any other.
spec fn Transfers.is_only_newest_due(self, access: Access) -> Bool {
  is_due_from(@line, access.id) and are_listed_from(@requests, access.id, [access])
}

spec fn are_commands_counted(pieces: Slab<Piece>, commands: Slab<Command>) -> Bool {
  every slot: Int {
    (pieces.get(slot)?.commands_left else 0)
      == commands.slots.count(command => command?.piece == slot)
  }
}

spec fn are_pieces_counted(requests: Slab<Request>, pieces: Slab<Piece>) -> Bool {
  every slot: Int {
    (requests.get(slot)?.pieces_left else 0) == pieces.slots.count(piece => piece?.request == slot)
  }
}

spec fn Transfers.has_no_idle_request(self, but: Int?) -> Bool {
  every slot: Int {
    slot == but
      or @requests.get(slot) is not some(request)
      or (request.pieces_left > 0 and request.is_wholly_cut(@block_size))
  }
}

// The newest request is being cut into pieces, and has got as far as the block `next`.
spec fn Transfers.is_lining_up(
  self,
  catalog: Catalog,
  slot: Int,
  access: Access,
  next: Int,
) -> Bool {
  @is_sound(catalog, none)
    and @has_no_idle_request(slot)
    and @requests.get(slot)?.access == access
    and access.id == @newest
    and 0 <= access.start < access.end
    and @requests.get(slot) is some(request)
    and (access.kind is not :write or request.has_its_bytes() or access.end <= next * @block_size)
    and (access.kind is not :write or every block: Int {
      if block < next and access.touches(block, @block_size) {
        request.cut.any(span => span.has(block))
      }
    })
    and every piece: Int {
      @line.ticket(piece) is not some(ticket)
        or ticket.request < access.id
        or ticket.blocks.end <= next
    }
}

spec fn Transfers.is_command_sound(self, catalog: Catalog, command: Command) -> Bool {
  match command.purpose {
    :fetch(blocks) => @may_fetch(catalog, command.piece, blocks)
    :store => @is_storer(command.piece) and @pieces.get(command.piece)?.is_sent == true
  }
}

// These blocks are the piece's, and are written. If it will store, they're one block.
spec fn Transfers.may_fetch(self, catalog: Catalog, slot: Int, blocks: Span) -> Bool {
  @pieces.get(slot) is some(piece)
    and blocks.start < blocks.end
    and blocks.is_within(piece.blocks)
    and (@is_read(slot)
      or (@is_storer(slot) and blocks.end == blocks.start + 1 and not piece.is_sent))
    and every block in blocks.start..blocks.end { catalog.is_written(@file_of(slot), block) }
}

spec fn Transfers.is_fetching(self, slot: Int, block: Int) -> Bool {
  @commands.slots.any(
    command => command is some(each)
      and each.piece == slot
      and each.purpose is :fetch(blocks)
      and blocks.has(block)
  )
}

// The command with this tag is writing this block of this file.
pub spec fn Transfers.is_storing(self, tag: Int, id: FileId, block: Int) -> Bool {
  @commands.get(tag) is some(command)
    and command.purpose is :store
    and @file_of(command.piece) == id
    and @blocks_of(command.piece).has(block)
}

// The piece is going to store its blocks.
spec fn Transfers.is_storer(self, slot: Int) -> Bool {
  @pieces.get(slot) is some(piece) and piece.shift is not none
}

spec fn Transfers.is_read(self, slot: Int) -> Bool {
  @access_of(slot) is some(access) and access.kind is :read
}

spec fn Transfers.request_of(self, slot: Int) -> Access {
  @access_of(slot) else Access { id: 0, kind: :read, file: 0, start: 0, end: 0 }
}

spec fn Transfers.file_of(self, slot: Int) -> FileId { @access_of(slot)?.file else 0 }

spec fn Transfers.blocks_of(self, slot: Int) -> Span {
  @pieces.get(slot)?.blocks else Span { start: 0, end: 0 }
}

// Only the piece's count of commands has changed.
spec fn Transfers.has_same_job(self, was: Transfers, slot: Int) -> Bool {
  identical(@requests, was.requests)
    and @pieces.get(slot) is some(piece)
    and was.pieces.get(slot) is some(earlier)
    and identical(piece, Piece { ..earlier, commands_left: piece.commands_left })
}

spec fn Transfers.is_unsent(self, slot: Int) -> Bool {
  @pieces.get(slot) is some(piece) and not piece.is_sent and not piece.has_failed
}

spec fn Request.has_its_bytes(self) -> Bool {
  @given is some(given) and @bytes == given and given.size == @access.end - @access.start
}

// If this piece is yet to be stored, each ragged edge in a written block has been read back, or is
// being read.
spec fn Transfers.sees_to_edges(self, catalog: Catalog, slot: Int) -> Bool {
  piece = @pieces.get(slot) else return true
  if not @is_storer(slot) or piece.is_sent or piece.has_failed { return true }

  (first, last) = (piece.blocks.start, piece.blocks.end - 1)
  file = @file_of(slot)
  (piece.front == 0
      or not catalog.is_written(file, first)
      or piece.read_first is not none
      or @is_fetching(slot, first))
    and (piece.back == 0
      or not catalog.is_written(file, last)
      or piece.read_last is not none
      or @is_fetching(slot, last))
}

// The piece has its share of a write's bytes, or else zeros. Each edge is zeros or what was read
// there.
spec fn Piece.is_filled(self, request: Request, block_size: Int) -> Bool {
  (low, high) = (@blocks.start * block_size, @blocks.end * block_size)
  @front == max(0, request.access.start - low) < block_size
    and @back == max(0, high - request.access.end) < block_size
    and @bytes.size == high - low >= block_size
    and @front + @back < @bytes.size
    and are_in_place(
      @bytes,
      @front,
      @back,
      request.given,
      low - request.access.start,
      @read_first,
      @read_last,
      block_size,
    )
}

spec fn are_in_place(
  bytes: [u8],
  front: Int,
  back: Int,
  given: List<u8>?,
  skipped: Int,
  first: List<u8>?,
  last: List<u8>?,
  block_size: Int,
) -> Bool {
  opaque
  every i, byte in bytes {
    if i < front {
      byte_or_zero(first, i) == byte
    } else if i >= bytes.size - back {
      byte_or_zero(last, i - (bytes.size - block_size)) == byte
    } else {
      byte_or_zero(given, skipped + i) == byte
    }
  }
}

spec fn byte_or_zero(source: List<u8>?, i: Int) -> u8? {
  if source is some(bytes) { bytes.get(i) } else { 0 }
}

proof fn ready_to_store(request: Request, piece: Piece, block_size: Int, catalog: Catalog) {
  require piece.is_filled(request, block_size)
  require piece.front == 0
    or (piece.read_first is not none) == catalog.is_written(request.access.file, piece.blocks.start)
  require piece.back == 0
    or (piece.read_last is not none)
      == catalog.is_written(request.access.file, piece.blocks.end - 1)

  claim every i, byte in piece.bytes {
    request.byte_to_store(piece, i, block_size, catalog) == byte
  }
}

proof fn command_has_turn(transfers: Transfers, catalog: Catalog, tag: Int, command: Command) {
  require transfers.is_sound(catalog, none), transfers.commands.get(tag) == command

  claim transfers.line.has_turn(command.piece), transfers.is_command_sound(catalog, command)
  claim transfers.is_piece_sound(catalog, command.piece),
    transfers.sees_to_edges(catalog, command.piece)
  claim are_commands_counted(transfers.pieces, transfers.commands)
}

proof fn current_has_turn(transfers: Transfers, catalog: Catalog, slot: Int) {
  require transfers.is_sound(catalog, slot)

  claim transfers.line.has_turn(slot), transfers.is_piece_sound(catalog, slot)
  claim are_commands_counted(transfers.pieces, transfers.commands)
}

proof fn edge_is_in_flight(transfers: Transfers, catalog: Catalog, slot: Int) {
  require transfers.is_sound(catalog, slot)
  require transfers.is_fetching(slot, transfers.blocks_of(slot).start)

  claim transfers.pieces.get(slot) is some(piece) and piece.commands_left > 0
}

proof fn back_in_flight(transfers: Transfers, catalog: Catalog, slot: Int) {
  require transfers.is_sound(catalog, slot), transfers.sees_to_edges(catalog, slot)

  claim transfers.pieces.get(slot) is some(piece)
    and (piece.commands_left == 0 or transfers.is_sound(catalog, none))
}

// A piece that has its turn can change itself, its commands and its blocks without upsetting
// others.
proof fn piece_changed(
  was: Transfers,
  now: Transfers,
  old_catalog: Catalog,
  catalog: Catalog,
  current: Int?,
  slot: Int,
) {
  require was.is_sound(old_catalog, current),
    was.line.has_turn(slot),
    current is none or current == slot
  require identical(now.outgoing, was.outgoing),
    identical(now.truncates, was.truncates),
    identical(now.split, was.split)
  require identical(now.line, was.line), now.newest == was.newest, now.block_size == was.block_size
  require was.pieces.get(slot) is some(earlier)
    and now.pieces.get(slot) is some(piece)
    and identical(now.pieces.slots, was.pieces.slots.with_item_at(slot, some(piece)))
    and piece.request == earlier.request
    and piece.blocks == earlier.blocks
  require every other: Int {
    is_same_request(now.requests.get(other), was.requests.get(other))
  }

  require every command: Command {
    command.piece == slot
      or now.commands.slots.has(some(command)) == was.commands.slots.has(some(command))
  }

  require are_commands_counted(now.pieces, now.commands), now.is_piece_sound(catalog, slot)
  require every command in now.commands.slots {
    if command is some(each) and each.piece == slot {
      now.is_command_sound(catalog, each)
        or (was.commands.slots.has(command)
          and now.is_storer(slot) == was.is_storer(slot)
          and now.pieces.get(slot)?.is_sent == was.pieces.get(slot)?.is_sent)
    }
  }

  require every id: FileId {
    every block: Int {
      catalog.placement(id, block)?.shift == old_catalog.placement(id, block)?.shift
        and (catalog.is_written(id, block) == old_catalog.is_written(id, block)
          or (id == was.file_of(slot)
            and was.blocks_of(slot).has(block)
            and catalog.is_written(id, block)))
    }
  }

  claim now.is_sound(catalog, slot)

  unfold was.is_sound(old_catalog, current)
  prove are_pieces_counted(now.requests, now.pieces)
  accesses_kept(was.requests, now.requests, now.truncates, now.block_size)
  prove is_no_piece_lost(now.requests, now.pieces) by {
    unfold is_no_piece_lost(was.requests, was.pieces)
    prove every other: Int {
      every span: Span {
        is_pending(now.pieces, other, span) == is_pending(was.pieces, other, span)
      }
    }
  }

  prove every other: Int {
    (other == slot or now.is_storer(other) == was.is_storer(other))
      and now.access_of(other) == was.access_of(other)
  }

  prove every other: Int { now.is_piece_sound(catalog, other) } by {
    prove was.is_piece_sound(old_catalog, other)
  }

  prove every other: Int {
    other == slot or not now.line.has_turn(other) or now.sees_to_edges(catalog, other)
  } by {
    line.turns_are_in_order(was.line, slot, other)
    prove was.is_piece_sound(old_catalog, other),
      was.is_piece_sound(old_catalog, slot),
      was.sees_to_edges(old_catalog, other)
    prove every block: Int {
      if was.is_fetching(other, block) { now.is_fetching(other, block) }
    }
  }

  prove every command in now.commands.slots {
    command is not some(each) or now.is_command_sound(catalog, each)
  } by {
    if command is some(each) {
      prove now.is_read(each.piece) == was.is_read(each.piece),
        now.file_of(each.piece) == was.file_of(each.piece)
      if was.commands.slots.has(command) { prove was.is_command_sound(old_catalog, each) }
      cases each.piece == slot
    }
  }
}

// Only a read's bytes may differ, and any other request may have stored more.
spec fn is_same_request(now: Request?, was: Request?) -> Bool {
  a = now else return was is none
  b = was else return false
  a.access == b.access
    and a.given == b.given
    and a.pieces_left == b.pieces_left
    and a.has_failed == b.has_failed
    and a.cut == b.cut
    and (every span in b.stored { a.stored.has(span) })
}

// The file has a block for each of these bytes, and no punch that's waiting will give one back.
pub spec fn Transfers.has_reserved(
  self,
  catalog: Catalog,
  file: FileId,
  start: Int,
  end: Int,
) -> Bool {
  every block: Int {
    if start < end and block * @block_size < end and start < (block + 1) * @block_size {
      catalog.placement(file, block) is not none and @outgoing.get(file, block) is none
    }
  }
}

// If this is a write, each of its blocks has been given to a piece.
spec fn Request.is_wholly_cut(self, block_size: Int) -> Bool {
  every block: Int {
    if @access.kind is :write
        and @access.start < @access.end
        and @access.touches(block, block_size) {
      @cut.any(span => span.has(block))
    }
  }
}

// Unless a write has failed, each piece that it was cut into has been stored or is still there.
spec fn is_no_piece_lost(requests: Slab<Request>, pieces: Slab<Piece>) -> Bool {
  opaque
  every slot: Int {
    if requests.get(slot) is some(request)
        and request.access.kind is :write
        and not request.has_failed {
      every span in request.cut { request.stored.has(span) or is_pending(pieces, slot, span) }
    }
  }
}

spec fn is_pending(pieces: Slab<Piece>, request: Int, blocks: Span) -> Bool {
  pieces.slots.any(
    piece => piece is some(each) and each.request == request and each.blocks == blocks
  )
}

proof fn none_is_left(transfers: Transfers, catalog: Catalog, slot: Int) {
  require transfers.is_sound(catalog, none), transfers.requests.get(slot)?.pieces_left == 0

  claim every piece in transfers.pieces.slots { piece?.request != slot }
  claim if transfers.requests.get(slot) is some(request)
      and request.access.kind is :write
      and not request.has_failed {
    every span in request.cut { request.stored.has(span) }
  }
}

proof fn accesses_kept(
  was: Slab<Request>,
  now: Slab<Request>,
  truncates: Map<FileId, Int>,
  block_size: Int,
) {
  require are_truncates_alone(was, truncates, block_size), has_same_accesses(now, was)

  claim are_truncates_alone(now, truncates, block_size)
}

proof fn truncates_are_listed(transfers: Transfers, catalog: Catalog) {
  require transfers.is_sound(catalog, none)

  claim every file: FileId {
    transfers.truncates.get(file) is not some(slot)
      or (access_in(transfers.requests, slot) is some(access) and access.truncates(file))
  }

  claim every slot: Int {
    if access_in(transfers.requests, slot) is some(access) and access.kind is :truncate {
      transfers.truncates.get(access.file) == slot
    }
  }
}

// A request in progress has a piece in line. Unless it's split, that piece ends where it does.
proof fn requests_are_in_line(transfers: Transfers, catalog: Catalog, file: FileId, length: Int) {
  spec block_size = transfers.block_size

  require transfers.is_at_rest(catalog), length >= 0

  claim every slot: Int {
    if access_in(transfers.requests, slot) is some(access) and access.file == file {
      any piece: Int {
        transfers.line.ticket(piece) is some(ticket)
          and ticket.file == file
          and (transfers.split.has(slot)
            or not has_byte_from(access.start, access.end, length, block_size)
            or length / block_size < ticket.blocks.end)
      }
    }
  } by {
    if access_in(transfers.requests, slot) is some(access) {
      prove are_pieces_counted(transfers.requests, transfers.pieces)
      prove transfers.pieces.slots.any(piece => piece?.request == slot)
      if transfers.pieces.slots.find_where(piece => piece?.request == slot) is some(piece) {
        prove transfers.is_piece_sound(catalog, piece)
      }
    }
  }

  claim every piece: Int {
    if transfers.line.ticket(piece) is some(ticket)
        and ticket.file == file
        and length / block_size < ticket.blocks.end {
      transfers.is_truncate_barred(file, length)
    }
  } by {
    last_byte_decides(
      transfers.request_of(piece).start,
      transfers.request_of(piece).end,
      length,
      block_size,
    )
  }
}

proof fn request_added(
  was: Transfers,
  now: Transfers,
  catalog: Catalog,
  slot: Int,
  access: Access,
) {
  require was.is_sound(catalog, none), was.admits(access), now.block_size == was.block_size
  require access_in(was.requests, slot) is none
  require every other: Int {
    access_in(now.requests, other)
      == if other == slot { some(access) } else { access_in(was.requests, other) }
  }

  require every file: FileId {
    now.truncates.get(file)
      == if access.truncates(file) { some(slot) } else { was.truncates.get(file) }
  }

  claim are_truncates_alone(now.requests, now.truncates, now.block_size)
}

// A truncate's blocks have no other request's pieces, so it can give them back.
proof fn request_removed(
  was: Transfers,
  now: Transfers,
  old_catalog: Catalog,
  catalog: Catalog,
  slot: Int,
  access: Access,
) {
  require was.is_sound(old_catalog, none), was.requests.get(slot)?.pieces_left == 0
  require access_in(was.requests, slot) == access
  require identical(now, Transfers {
    ..was,
    requests: now.requests,
    truncates: now.truncates,
    split: now.split,
    outcomes: now.outcomes,
  })

  require every other: Int {
    identical(now.requests.get(other), if other == slot { none } else { was.requests.get(other) })
  }

  require every other: Int {
    other == slot or now.split.has(other) == was.split.has(other)
  }

  require every file: FileId {
    now.truncates.get(file) == if access.truncates(file) { none } else { was.truncates.get(file) }
  }

  require every id: FileId {
    every block: Int {
      catalog.placement(id, block) == old_catalog.placement(id, block)
        or (access.truncates(id) and access.start <= block * was.block_size)
    }
  }

  claim now.is_sound(catalog, none)

  none_is_left(was, old_catalog, slot)
  unfold was.is_sound(old_catalog, none)
  unfold are_truncates_alone(was.requests, was.truncates, was.block_size)
  prove are_truncates_alone(now.requests, now.truncates, now.block_size)
  prove is_no_piece_lost(now.requests, now.pieces)
  prove every other: Int { was.keeps_blocks_of(other, old_catalog, catalog) } by {
    prove was.is_piece_sound(old_catalog, other)
    last_byte_decides(
      was.request_of(other).start,
      was.request_of(other).end,
      access.start,
      was.block_size,
    )
  }

  prove every other: Int { now.access_of(other) == was.access_of(other) }
  prove every other: Int { now.is_piece_sound(catalog, other) } by {
    prove was.is_piece_sound(old_catalog, other), was.keeps_blocks_of(other, old_catalog, catalog)
  }

  prove every other: Int {
    not now.line.has_turn(other) or now.sees_to_edges(catalog, other)
  } by {
    prove was.is_piece_sound(old_catalog, other), was.keeps_blocks_of(other, old_catalog, catalog)
  }

  prove every command in now.commands.slots {
    command is not some(each) or now.is_command_sound(catalog, each)
  }
}

spec fn Transfers.keeps_blocks_of(self, slot: Int, was: Catalog, now: Catalog) -> Bool {
  every block in @blocks_of(slot).start..@blocks_of(slot).end {
    now.placement(@file_of(slot), block) == was.placement(@file_of(slot), block)
  }
}

// Any other piece on a punch's blocks is behind it. If that's a write, its blocks are kept.
proof fn blocks_cleared(
  was: Transfers,
  now: Transfers,
  old_catalog: Catalog,
  catalog: Catalog,
  slot: Int,
) {
  require was.is_sound(old_catalog, slot),
    identical(now, Transfers { ..was, outgoing: now.outgoing })
  require was.pieces.get(slot) is some(piece) and piece.commands_left == 0 and piece.shift is none
  require has_cleared(
    was.request_of(slot),
    was.blocks_of(slot),
    was.outgoing,
    now.outgoing,
    old_catalog,
    catalog,
  )

  claim now.is_sound(catalog, slot)

  unfold was.is_sound(old_catalog, slot)
  prove was.is_piece_sound(old_catalog, slot)
  prove every other: Int {
    other == slot
      or not was.line.has_turn(other)
      or was.keeps_blocks_of(other, old_catalog, catalog)
  } by {
    line.turns_are_in_order(was.line, slot, other)
    prove was.is_piece_sound(old_catalog, other)
  }

  prove every other: Int { now.is_piece_sound(catalog, other) } by {
    prove was.is_piece_sound(old_catalog, other)
    if other != slot { line.turns_are_in_order(was.line, slot, other) }
  }

  prove every other: Int {
    other == slot or not now.line.has_turn(other) or now.sees_to_edges(catalog, other)
  } by {
    prove was.is_piece_sound(old_catalog, other)
  }

  prove every command in now.commands.slots {
    command is not some(each) or (each.piece != slot and was.line.has_turn(each.piece))
  }

  prove every command in now.commands.slots {
    command is not some(each) or now.is_command_sound(catalog, each)
  }
}
