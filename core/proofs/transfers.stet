// What holds of the requests, pieces and commands between the steps of a call.

part of transfers

// `current` is a piece that has its turn, and that may be between commands.
spec fn Transfers.is_sound(self, catalog: Catalog, current: Int?) -> Bool {
  are_commands_counted(@pieces, @commands)
    and are_pieces_counted(@requests, @pieces)
    and (every slot: Int {
      @requests.get(slot) is not some(request) or request.access.id <= @newest
    })
    and (every slot: Int { @is_piece_sound(catalog, slot) })
    and (every command in @commands.slots {
      command is not some(each) or @is_command_sound(catalog, each)
    })
    and every slot: Int {
      @line.has_turn(slot) == (slot == current or (@pieces.get(slot)?.commands_left else 0) > 0)
    }
}

spec fn Transfers.is_piece_sound(self, catalog: Catalog, slot: Int) -> Bool {
  piece = @pieces.get(slot) else return @line.ticket(slot) is none
  request = @requests.get(piece.request) else return false
  @line.ticket(slot)
      == Ticket { request: request.access.id, file: request.access.file, blocks: piece.blocks }
    and catalog.has_blocks(request.access.file, piece.blocks, piece.shift)
}

spec fn are_commands_counted(pieces: Slab<Piece>, commands: Slab<Command>) -> Bool {
  every slot: Int {
    (pieces.get(slot)?.commands_left else 0)
      == commands.slots.count(command => command?.piece == slot)
  }
}

spec fn are_pieces_counted(requests: Slab<Request>, pieces: Slab<Piece>) -> Bool {
  every slot: Int {
    (requests.get(slot)?.pieces_left else 0) == pieces.slots.count(piece => piece?.request == slot)
  }
}

spec fn Transfers.has_no_idle_request(self, but: Int?) -> Bool {
  every slot: Int {
    slot == but or @requests.get(slot) is not some(request) or request.pieces_left > 0
  }
}

// The newest request is being cut into pieces, and has got as far as the block `next`.
spec fn Transfers.is_lining_up(
  self,
  catalog: Catalog,
  slot: Int,
  access: Access,
  next: Int,
) -> Bool {
  @is_sound(catalog, none)
    and @has_no_idle_request(slot)
    and @requests.get(slot)?.access == access
    and access.id == @newest
    and every piece: Int {
      @line.ticket(piece) is not some(ticket)
        or ticket.request < access.id
        or ticket.blocks.end <= next
    }
}

spec fn Transfers.is_command_sound(self, catalog: Catalog, command: Command) -> Bool {
  match command.purpose {
    :fetch(blocks) => @may_fetch(catalog, command.piece, blocks)
    :store => @is_write(command.piece)
  }
}

// These blocks are the piece's, and are written. For a write, they're one block.
spec fn Transfers.may_fetch(self, catalog: Catalog, slot: Int, blocks: Span) -> Bool {
  @pieces.get(slot) is some(piece)
    and blocks.start < blocks.end
    and blocks.is_within(piece.blocks)
    and (not @is_write(slot) or blocks.end == blocks.start + 1)
    and every block in blocks.start..blocks.end { catalog.is_written(@file_of(slot), block) }
}

spec fn Transfers.is_fetching(self, slot: Int, block: Int) -> Bool {
  @commands.slots.any(
    command => command is some(each)
      and each.piece == slot
      and each.purpose is :fetch(blocks)
      and blocks.has(block)
  )
}

// The command with this tag is writing this block of this file.
pub spec fn Transfers.is_storing(self, tag: Int, id: FileId, block: Int) -> Bool {
  @commands.get(tag) is some(command)
    and command.purpose is :store
    and @file_of(command.piece) == id
    and @blocks_of(command.piece).has(block)
}

spec fn Transfers.is_write(self, slot: Int) -> Bool {
  @pieces.get(slot) is some(piece)
    and @requests.get(piece.request) is some(request)
    and request.is_write
}

spec fn Transfers.file_of(self, slot: Int) -> FileId { @access_of(slot)?.file else 0 }

spec fn Transfers.blocks_of(self, slot: Int) -> Span {
  @pieces.get(slot)?.blocks else Span { start: 0, end: 0 }
}

// Only the piece's count of commands has changed.
spec fn Transfers.has_same_job(self, was: Transfers, slot: Int) -> Bool {
  identical(@requests, was.requests)
    and @pieces.get(slot) is some(piece)
    and was.pieces.get(slot) is some(earlier)
    and identical(piece, Piece { ..earlier, commands_left: piece.commands_left })
}
