// The reads, writes, punches and truncates that are in progress.
//
// A request is cut into pieces, each of which is consecutive on the device and waits in line for
// its blocks by itself.
//
// A punch has two kinds of piece. One clears whole blocks in the catalog, with no command. The
// other is a partly covered block, which it treats as a write of zeros if it's written when its
// turn comes.
//
// A truncate starts as a punch of the rest of the block that it cuts. No other request can touch
// that block or a later one meanwhile, so if that succeeds, it gives the later ones back at once.

part proofs/transfers

import ../device { Device, Reply }
import ./access {
  Access, changes_add_up, has_byte_from, is_cleared, keeps_lengths, last_byte_decides, may_change,
  reaches,
}
import ./catalog { Catalog }
import ./edges
import ./errors { Refusal }
import ./file { FileId }
import ./file_runs { FileRuns }
import ./line { Line, Ticket }
import ./outcome { Ending, Outcome, RequestId }
import ./slab { Slab }
import ./span { Span, covering }

type Request {
  access: Access,
  pieces_left: Int = 0,
  has_failed: Bool = false,

  // A write's bytes, until its pieces have them. For a read, what has been fetched so far.
  bytes: List<u8> = [],
  given: ProofOnly<List<u8>?> = proof_only(none),  // The bytes that a write was called with.

  // The blocks of each of its pieces, and of each whose store the device has reported as done.
  cut: ProofOnly<List<Span>> = proof_only([]),
  stored: ProofOnly<List<Span>> = proof_only([]),

  // What the device has returned for a read.
  fetched: ProofOnly<List<Fetched>> = proof_only([]),
}
  claim @access.kind is not :read or is_gathered(@bytes, @access, @fetched)
  claim (@given is not none) == (@access.kind is :write)

// Some blocks' bytes, which start at the byte `low` of the file.
data Fetched { low: Int, bytes: List<u8> }

// A read holds nothing but zeros and what was fetched, each byte in its place.
spec fn is_gathered(bytes: [u8], access: Access, fetched: [Fetched]) -> Bool {
  opaque
  bytes.size <= access.end - access.start and every at in access.start..access.end {
    (bytes.get(at - access.start) else 0) == fetched_byte(fetched, at)
  }
}

spec fn fetched_byte(fetched: [Fetched], at: Int) -> u8 {
  newest = fetched.last() else return 0
  newest.bytes.get(at - newest.low) else fetched_byte(fetched[..fetched.size - 1], at)
}

type Piece {
  request: Int,
  blocks: Span,
  commands_left: Int = 0,
  has_failed: Bool = false,

  // Where its blocks are on the device, if it's going to store them. Any other piece looks that up
  // when its turn comes.
  shift: Int? = none,

  // The whole blocks that it will store, and how many bytes at each end of them are outside its
  // request's range. Within the range, they're a write's bytes, or a punch's or a truncate's zeros.
  bytes: List<u8> = [],
  front: Size = 0,
  back: Size = 0,

  // What the device returned for the first and last of those, and whether it has been sent them.
  read_first: ProofOnly<List<u8>?> = proof_only(none),
  read_last: ProofOnly<List<u8>?> = proof_only(none),
  is_sent: ProofOnly<Bool> = proof_only(false),
}

// What a command is for. The span is of the file's blocks. A piece that will store, whether for a
// write, a punch or a truncate, only fetches an edge's block.
type Purpose = fetch(Span) | store

type Command { piece: Int, purpose: Purpose }

// The punch that's to give each block back when its turn comes. A block is only kept under the
// newest punch that covers it. An earlier one may have a write behind it, and if it hasn't, the
// newest gets its turn within the same call.
type Outgoing = FileRuns<RequestId>

pub type Transfers {
  pub readonly block_size: Int,
  requests: Slab<Request> = Slab.new(),
  pieces: Slab<Piece> = Slab.new(),
  commands: Slab<Command> = Slab.new(),  // A command's slot is its tag.
  line: Line = Line.new(),               // A piece has the same number there as here.
  outgoing: Outgoing = FileRuns.new(),
  truncates: Map<FileId, Int> = Map(),  // The slot of each file's truncate in progress.

  // The slots of the requests that have had a piece that stops short of their end. Every other
  // request has its last block in line for as long as it's in progress.
  split: Set<Int> = Set(),

  // The number of the last request that was submitted.
  pub readonly newest: ProofOnly<RequestId> = proof_only(-1),

  // The requests that have ended, until they're collected.
  pub outcomes: Deque<Outcome> = Deque(),
} where block_size > 0

// What holds between calls. The next three lemmas say what it means for the order of requests.
pub spec fn Transfers.is_at_rest(self, catalog: Catalog) -> Bool {
  @is_sound(catalog, none) and @has_no_idle_request(none) and @line.has_given_all_turns()
}

// A piece only has a command in flight once every earlier piece on its blocks has ended, and no
// later one has a command in flight then.
pub proof fn overlaps_go_in_order(transfers: Transfers, catalog: Catalog, slot: Int, other: Int) {
  require transfers.is_at_rest(catalog), transfers.is_in_flight(slot), other != slot

  claim if transfers.share_a_block(slot, other) {
    transfers.is_earlier(slot, other) and not transfers.is_in_flight(other)
  }

  line.turns_are_in_order(transfers.line, slot, other)
}

// A piece is only ever held back by an earlier one that shares a block with it.
pub proof fn nothing_else_holds_back(transfers: Transfers, catalog: Catalog, slot: Int) {
  require transfers.is_at_rest(catalog), transfers.pieces.get(slot) is not none

  claim transfers.is_in_flight(slot) or any other: Int {
    transfers.share_a_block(slot, other) and transfers.is_earlier(other, slot)
  }

  line.only_those_ahead_hold_back(transfers.line, slot)
}

// What holds back a piece that's ahead of this one shares a block with this one too.
pub proof fn none_holds_back_by_way_of_another(
  transfers: Transfers,
  catalog: Catalog,
  first: Int,
  second: Int,
  third: Int,
) {
  require transfers.is_at_rest(catalog)
  require transfers.share_a_block(first, second), transfers.is_earlier(first, second)
  require transfers.share_a_block(second, third), transfers.is_earlier(second, third)

  claim transfers.share_a_block(first, third)

  line.later_lies_within(transfers.line, first, second)
}

// The requests in progress.
pub spec fn Transfers.accesses(self) -> [Access] {
  opaque

  claim every slot: Int {
    access_in(@requests, slot) is not some(access) or result.has(access)
  }

  claim every access in result {
    any slot: Int { access_in(@requests, slot) == access }
  }

  @requests.slots.filter_map(request => request?.access)
}

pub spec fn Transfers.has_no_more_than(self, was: Transfers) -> Bool {
  every access in @accesses() { was.accesses().has(access) }
}

pub spec fn Transfers.has_only_reads(self) -> Bool {
  every access in @accesses() { access.kind is :read }
}

// Some of these bytes are in the blocks of a truncate of this file that's in progress.
pub spec fn Transfers.is_truncating(self, file: FileId, start: Int, end: Int) -> Bool {
  @accesses()
    .any(other => other.truncates(file) and has_byte_from(start, end, other.start, @block_size))
}

// A request in progress has bytes in the blocks of a truncate to this length, or is a truncate too.
pub spec fn Transfers.is_truncate_barred(self, file: FileId, length: Int) -> Bool {
  @accesses().any(
    other => other.file == file
      and (other.kind is :truncate or has_byte_from(other.start, other.end, length, @block_size))
  )
}

// This request can be submitted next.
pub spec fn Transfers.admits(self, access: Access) -> Bool {
  @newest < access.id
    and if access.kind is :truncate {
      not @is_truncate_barred(access.file, access.start)
    } else {
      not @is_truncating(access.file, access.start, access.end)
    }
}

spec fn Transfers.is_in_flight(self, slot: Int) -> Bool {
  @commands.slots.any(command => command?.piece == slot)
}

spec fn Transfers.access_of(self, slot: Int) -> Access? {
  @requests.get((try @pieces.get(slot)).request)?.access
}

spec fn Transfers.is_earlier(self, slot: Int, other: Int) -> Bool {
  @access_of(slot) is some(a) and @access_of(other) is some(b) and a.id < b.id
}

spec fn Transfers.share_a_block(self, slot: Int, other: Int) -> Bool {
  @pieces.get(slot) is some(a)
    and @pieces.get(other) is some(b)
    and a.blocks.overlaps(b.blocks)
    and @access_of(slot)?.file == @access_of(other)?.file
}

pub fn Transfers.new(block_size: Int) -> Transfers {
  claim result.newest < 0 and every catalog: Catalog { result.is_at_rest(catalog) }

  Transfers { block_size }
}

// Gives a file blocks for these bytes, and keeps any punch that's waiting from giving them back.
pub fn Transfers.reserve(edit self, file: FileId, start: Int, end: Int, edit catalog: Catalog)
    fails Refusal {
  proved require @is_at_rest(catalog)

  claim @is_at_rest(catalog) and identical(@accesses(), (old self).accesses())
  claim if succeeds {
    @has_reserved(catalog, file, start, end)
  } else {
    identical(self, old self) and identical(catalog, old catalog)
  }

  claim if fails :no_space {
    (old catalog).lacks_space(file, covering(start, end, @block_size))
  }

  if start == end { return }
  blocks = covering(start, end, @block_size)
  catalog.reserve(file, blocks)
  @outgoing.clear(file, blocks)
}

// Submits a write, whose blocks have been reserved.
pub fn Transfers.write(edit self, access: Access, take bytes: List<u8>, edit catalog: Catalog) {
  require bytes.size == access.end - access.start
  proved require access.kind is :write,
    @has_reserved(catalog, access.file, access.start, access.end)
  proved require @is_at_rest(catalog), @admits(access)

  claim @is_at_rest(catalog) and @newest == access.id
  claim catalog.has_only_lengthened(old catalog) and catalog.has_same_damage(old catalog)

  spec given = bytes
  @submit(Request { access, bytes, given: proof_only(some(given)) }, edit catalog)
}

pub fn Transfers.read(edit self, access: Access, edit catalog: Catalog) {
  require access.start <= access.end
  proved require access.kind is :read, @is_at_rest(catalog), @admits(access)

  // The whole result is held in memory, and its holes cost as much as its data.
  proved require access.end - access.start <= 1 << 30

  claim @is_at_rest(catalog) and @newest == access.id
  claim catalog.has_only_lengthened(old catalog) and catalog.has_same_damage(old catalog)
  claim Device.start_write never called
  claim if (old self).has_only_reads() { @has_only_reads() }

  @submit(Request { access }, edit catalog)
}

// Submits a punch or a truncate.
pub fn Transfers.zero(edit self, access: Access, edit catalog: Catalog) {
  proved require access.kind is :punch | :truncate, @is_at_rest(catalog), @admits(access)

  claim @is_at_rest(catalog) and @newest == access.id
  claim may_change([access], old catalog, catalog, @block_size)

  @submit(Request { access }, edit catalog)
}

// Whether a file has a truncate in progress.
pub fn Transfers.has_truncate(self, file: FileId, catalog: ProofOnly<Catalog>) -> Bool {
  proved require @is_at_rest(catalog)

  claim result == @accesses().any(access => access.truncates(file))

  proof truncates_are_listed(self, catalog)
  @truncates.has(file)
}

// Whether any of these bytes is in a block of a truncate that's in progress.
pub fn Transfers.meets_truncate(
  self,
  file: FileId,
  start: Int,
  end: Int,
  catalog: ProofOnly<Catalog>,
) -> Bool {
  proved require @is_at_rest(catalog)

  claim result == @is_truncating(file, start, end)

  proof truncates_are_listed(self, catalog)
  slot = @truncates.get(file) else return false
  reaches(start, end, @requests.at(slot).access.start, @block_size)
}

// Whether a request in progress keeps a file from being truncated to this length. The line alone
// can't say, since it has no pieces for a request's holes, or for the parts of it that have ended.
pub fn Transfers.bars_truncate(
  self,
  file: FileId,
  length: Int,
  catalog: ProofOnly<Catalog>,
) -> Bool {
  proved require @is_at_rest(catalog), length >= 0

  claim result == @is_truncate_barred(file, length)

  proof truncates_are_listed(self, catalog)
  proof requests_are_in_line(self, catalog, file, length)
  if not @line.has_piece_of(file) { return false }
  if @truncates.has(file) or @line.has_piece_from_block(file, length / @block_size) { return true }
  @split.any(slot => {
    access = @requests.at(slot).access
    access.file == file and reaches(access.start, access.end, length, @block_size)
  })
}

// Removes a file from the catalog, unless it has a request in progress.
pub fn Transfers.remove_file(edit self, file: FileId, edit catalog: Catalog) fails Refusal {
  proved require @is_at_rest(catalog)

  claim @is_at_rest(catalog)
  claim if fails {
    identical(self, old self) and identical(catalog, old catalog)
  }

  claim (fails :file_busy) == any slot: Int { (old @line).ticket(slot)?.file == file }

  if @line.has_piece_of(file) { fail :file_busy }
  catalog.remove(file)
  @line.forget(file)
  @outgoing.forget(file)
}

// Takes the device's reply to one of the commands that were started here.
pub fn Transfers.complete(edit self, tag: Int, take reply: Reply, edit catalog: Catalog) {
  proved require @is_at_rest(catalog)

  claim @is_at_rest(catalog)
  claim (old self).marks_only_stored((old self).accesses(), old catalog, catalog, tag, reply)
  claim keeps_lengths((old self).accesses(), old catalog, catalog)
  claim @has_no_more_than(old self)
  claim if (old self).has_only_reads() { Device.start_write never called }

  spec by = @accesses()
  Command { piece: slot, purpose } = @take_reply(tag, reply, edit catalog)
  spec replied = catalog
  piece = @pieces.at(slot)
  if piece.commands_left > 0 { return }
  if purpose is :fetch(_) and piece.will_store() and not piece.has_failed {
    @start_store(slot, proof_only(catalog))
  } else {
    spec access = @request_of(slot)
    @finish_piece(slot, edit catalog)
    spec finished = catalog
    @start_ready(proof_only(by), proof_only(Int.min_value()), edit catalog)
    proof {
      changes_add_up(by, [access], replied, replied, finished, @block_size)
      changes_add_up(by, by, replied, finished, catalog, @block_size)
    }
  }
}

// No block moves, and one becomes written exactly if the device reports that its store succeeded.
// But a block that one of these requests drops may have been cleared instead.
pub spec fn Transfers.marks_only_stored(
  self,
  by: [Access],
  was: Catalog,
  now: Catalog,
  tag: Int,
  reply: Reply,
) -> Bool {
  every id: FileId {
    every block: Int {
      (now.placement(id, block)?.shift == was.placement(id, block)?.shift
          and now.is_written(id, block)
            == (was.is_written(id, block) or (reply is :done and @is_storing(tag, id, block))))
        or (is_cleared(was, now, id, block)
          and by.any(access => access.drops(id, block, @block_size)))
    }
  }
}

// Passes a reply to its command's piece, and returns that command.
fn Transfers.take_reply(edit self, tag: Int, take reply: Reply, edit catalog: Catalog) -> Command {
  proved require @is_at_rest(catalog)

  claim @is_sound(catalog, result.piece) and @sees_to_edges(catalog, result.piece)
  claim @has_no_idle_request(none)
  claim @pieces.get(result.piece) is some(piece)
    and if @is_storer(result.piece) { piece.is_sent == (result.purpose is :store) }
  claim (old self).marks_only_stored([], old catalog, catalog, tag, reply)
  claim catalog.has_same_lengths(old catalog) and has_same_accesses(@requests, old @requests)

  // A piece fails exactly if one of its commands does, and only a store that's done counts as
  // stored.
  claim (old @commands).get(tag) == result
  claim @pieces.get(result.piece) is some(piece)
    and (old @pieces).get(result.piece) is some(earlier)
    and piece.has_failed == (earlier.has_failed or reply is :failed)
    and @requests.get(piece.request) is some(request)
    and (old @requests).get(piece.request) is some(was)
    and request.stored
      == if result.purpose is :store and reply is not :failed {
        was.stored + [piece.blocks]
      } else {
        was.stored
      }

  // A read is only given the device's reply, and for the place that was fetched.
  claim before Request.gather(_, low, stored) {
    reply == :bytes(stored)
      and (old @commands).get(tag)?.purpose is some(:fetch(blocks))
      and low == blocks.start * old @block_size
      and stored.size == (blocks.end - blocks.start) * old @block_size
  }

  claim if reply is :bytes(_) and not @is_storer(result.piece) { Request.gather called }

  // An edge is only kept from the device's reply for that block.
  claim before Piece.keep_edges(_, block, stored, _) {
    reply == :bytes(stored)
      and (old @commands).get(tag)?.purpose is some(:fetch(blocks))
      and block == blocks.start
  }

  command = @commands.remove(tag)
  proof command_has_turn(old self, catalog, tag, command)
  edit piece = @pieces.at(command.piece)
  edit request = @requests.at(piece.request)
  piece.commands_left -= 1
  match (command.purpose, take reply) {
    (_, :failed) => piece.has_failed = true
    (:fetch(blocks), :bytes(stored))
      if stored.size == blocks.count() * @block_size => if piece.will_store() {
        prove catalog.is_written(request.access.file, blocks.start)
        piece.keep_edges(blocks.start, stored, proof_only(request))
      } else {
        request.gather(blocks.start * @block_size, stored)
      }
    (:store, :done) => {
      catalog.mark_written(request.access.file, piece.blocks, piece.store_shift())
      request.stored = proof_only(request.stored + [piece.blocks])
    }
    else => panic("the device's reply doesn't suit its command")
  }

  proof piece_changed(old self, self, old catalog, catalog, none, command.piece)
  command
}

fn Transfers.submit(edit self, take request: Request, edit catalog: Catalog) {
  proved require @is_at_rest(catalog), @admits(request.access), request.pieces_left == 0
  proved require request.cut.size == 0
  proved require if request.access.kind is :write {
    request.has_its_bytes()
      and @has_reserved(catalog, request.access.file, request.access.start, request.access.end)
  }

  claim @is_at_rest(catalog) and @newest == request.access.id
  claim may_change([request.access], old catalog, catalog, @block_size)
  claim if request.access.kind is :read { Device.start_write never called }
  claim has_only_added(@requests, old @requests, request.access)

  access = request.access
  @newest = proof_only(access.id)
  slot = @requests.add(request)
  if access.kind is :truncate { @truncates[access.file] = slot }
  proof request_added(old self, self, catalog, slot, access)
  if access.start < access.end {
    var rest = covering(access.start, access.end, @block_size)
    while not rest.is_empty() {
      invariant @is_lining_up(catalog, slot, access, rest.start)
      invariant every block in rest.start..rest.end { access.touches(block, @block_size) }
      invariant access.end <= rest.end * @block_size
      invariant if access.kind is :write {
        @has_reserved(catalog, access.file, access.start, access.end)
      }

      invariant @is_only_newest_due(access) and has_only_added(@requests, old @requests, access)

      // A write meets no holes. Every earlier write has reserved its blocks, so a hole is zeros.
      (blocks, maybe_shift) = catalog.open_file(access.file).first_stretch(rest)
      if maybe_shift is some(shift) {
        @line_up(slot, blocks, shift, proof_only(access), proof_only(catalog))
      }

      rest = rest.after(blocks)
    }
  }

  if access.kind is :write { @requests.at(slot).bytes = [] }
  prove @has_no_idle_request(slot)
  prove @requests.get(slot) is some(whole) and whole.is_wholly_cut(@block_size)
  if @requests.at(slot).pieces_left == 0 { @finish_request(slot, edit catalog) }
  spec finished = catalog
  @start_ready(proof_only([access]), proof_only(access.id), edit catalog)
  proof changes_add_up([access], [access], old catalog, finished, catalog, @block_size)
}

// Makes a piece for each part of these blocks that has a different piece last in line, or none.
fn Transfers.line_up(
  edit self,
  request_slot: Int,
  blocks: Span,
  shift: Int,
  access: ProofOnly<Access>,
  catalog: ProofOnly<Catalog>,
) {
  proved require @is_lining_up(catalog, request_slot, access, blocks.start)
  proved require blocks.start < blocks.end, catalog.has_blocks(access.file, blocks, shift)
  proved require every block in blocks.start..blocks.end { access.touches(block, @block_size) }
  proved require if access.kind is :write {
    @has_reserved(catalog, access.file, access.start, access.end)
  }

  proved require @is_only_newest_due(access)

  claim @is_lining_up(catalog, request_slot, access, blocks.end) and @is_only_newest_due(access)
  claim access.kind is :punch or identical(@outgoing, old @outgoing)
  claim has_same_accesses(@requests, old @requests)

  var rest = blocks
  while not rest.is_empty() {
    invariant blocks.start <= rest.start <= rest.end == blocks.end
    invariant @is_lining_up(catalog, request_slot, access, rest.start)
      and @is_only_newest_due(access)
    invariant access.kind is :punch or identical(@outgoing, old @outgoing)
    invariant has_same_accesses(@requests, old @requests)

    edit request = @requests.at(request_slot)
    slot = @pieces.add(Piece { request: request_slot, blocks: rest })
    edit piece = @pieces.at(slot)
    piece.blocks = @line.join(slot, Ticket {
      request: request.access.id,
      file: request.access.file,
      blocks: request.access.first_part(rest, @block_size),
    })

    prove access.touches(piece.blocks.start, @block_size),
      access.touches(piece.blocks.end - 1, @block_size)
    if request.access.kind is :write {
      piece.shift = shift
      request.share_bytes(edit piece, @block_size)
    } else if request.access.kind is :punch and request.access.covers(piece.blocks, @block_size) {
      @outgoing.set(request.access.file, piece.blocks, request.access.id)
    }

    if piece.blocks.end * @block_size < request.access.end { @split.add(request_slot) }
    request.pieces_left += 1
    request.cut = proof_only(request.cut + [piece.blocks])
    rest = rest.after(piece.blocks)
  }
}

// Only now are the pieces' blocks known to be written or not, since that depends on how the pieces
// ahead of them ended. `by` has the requests that can get turns, which are those from `first` on.
fn Transfers.start_ready(
  edit self,
  by: ProofOnly<List<Access>>,
  first: ProofOnly<RequestId>,
  edit catalog: Catalog,
) {
  proved require @is_sound(catalog, none), @has_no_idle_request(none)
  proved require is_due_from(@line, first), are_listed_from(@requests, first, by)

  claim @is_at_rest(catalog) and may_change(by, old catalog, catalog, @block_size)
  claim has_no_new_access(@requests, old @requests)
  claim if by.all(access => access.kind is :read) { Device.start_write never called }

  while @line.next_turn() is some(slot) {
    invariant @is_sound(catalog, none) and @has_no_idle_request(none)
    invariant is_due_from(@line, first) and has_no_new_access(@requests, old @requests)

    // Each piece that gets a turn is of a request in `by`, so what it changes is allowed.
    invariant may_change(by, old catalog, catalog, @block_size)

    spec access = @request_of(slot)
    spec before = catalog
    prove @is_sound(catalog, slot), @pieces.get(slot)?.commands_left == 0, @is_unsent(slot)
    proof current_has_turn(self, catalog, slot)
    kind = @requests.at(@pieces.at(slot).request).access.kind
    if kind is :write {
      @fetch_edges(slot, catalog)
      if @pieces.at(slot).commands_left == 0 { @start_store(slot, proof_only(catalog)) }
    } else {
      if kind is :read { @fetch_written(slot, catalog) } else { @start_zeroing(slot, edit catalog) }
      proof back_in_flight(self, catalog, slot)
      spec started = catalog
      proof changes_add_up(by, [access], old catalog, before, started, @block_size)
      if @pieces.at(slot).commands_left == 0 {
        @finish_piece(slot, edit catalog)
        proof changes_add_up(by, [access], old catalog, started, catalog, @block_size)
      }
    }
  }
}

// A partly covered block that isn't written reads as zeros already, so it needs nothing.
fn Transfers.start_zeroing(edit self, slot: Int, edit catalog: Catalog) {
  spec zeroing = (old self).request_of(slot)
  spec blocks = (old self).blocks_of(slot)

  proved require @is_sound(catalog, slot), zeroing.kind is :punch | :truncate
  proved require @pieces.get(slot) is some(piece)
    and piece.commands_left == 0
    and piece.shift is none
    and @is_unsent(slot)

  claim @is_sound(catalog, slot) and @sees_to_edges(catalog, slot)
  claim identical(@requests, old @requests) and @request_of(slot) == zeroing
  claim may_change([zeroing], old catalog, catalog, @block_size)

  // Either its blocks now read as zeros, or it's going to store its one, and is reading that back.
  claim @pieces.get(slot) is some(piece)
    and if piece.shift is none {
      every block in blocks.start..blocks.end { not catalog.is_written(zeroing.file, block) }
    } else {
      piece.commands_left > 0
    }

  proof current_has_turn(self, catalog, slot)
  edit piece = @pieces.at(slot)
  access = @requests.at(piece.request).access
  prove access == zeroing, piece.blocks == blocks
  prove access.has_whole(blocks, @block_size) or blocks.end == blocks.start + 1
  prove catalog.placement(access.file, blocks.start)
    == catalog.files.get(access.file)?.extents.get(blocks.start)
  if access.covers(piece.blocks, @block_size) {
    clear_blocks(access, piece.blocks, edit @outgoing, edit catalog)
    proof blocks_cleared(old self, self, old catalog, catalog, slot)
    prove every block in blocks.start..blocks.end { access.drops(access.file, block, @block_size) }
  } else if catalog.open_file(access.file).placement(piece.blocks.start) is some(placement)
      and placement.is_written {
    piece.shift = placement.shift
    piece.fill_with_zeros(@requests.at(piece.request), @block_size)
    proof piece_changed(old self, self, catalog, catalog, slot, slot)
    @fetch_edges(slot, catalog)
    proof edge_is_in_flight(self, catalog, slot)
  }
}

// Gives back those of a punch's blocks that nothing later wants, and makes the rest unwritten.
fn clear_blocks(punch: Access, blocks: Span, edit outgoing: Outgoing, edit catalog: Catalog) {
  proved require blocks.start <= blocks.end

  claim has_cleared(punch, blocks, old outgoing, outgoing, old catalog, catalog)
  claim catalog.has_same_lengths(old catalog) and identical(catalog.space, old catalog.space)

  var rest = blocks
  while not rest.is_empty() {
    invariant blocks.start <= rest.start <= rest.end == blocks.end
    invariant has_cleared(
      punch,
      Span { ..blocks, end: rest.start },
      old outgoing,
      outgoing,
      old catalog,
      catalog,
    )

    part = outgoing.first_part(punch.file, rest)
    if part.value == punch.id {
      catalog.give_back(punch.file, part.span)
      outgoing.clear(punch.file, part.span)
    } else {
      catalog.unwrite(punch.file, part.span)
    }

    rest = rest.after(part.span)
  }
}

// Each of these blocks is now a hole if this punch was to give it back, and is otherwise unwritten
// where it was. No other block has changed.
spec fn has_cleared(
  punch: Access,
  blocks: Span,
  old_outgoing: Outgoing,
  outgoing: Outgoing,
  was: Catalog,
  now: Catalog,
) -> Bool {
  every id: FileId {
    every block: Int {
      if id == punch.file and blocks.has(block) and old_outgoing.get(id, block) == punch.id {
        now.placement(id, block) is none and outgoing.get(id, block) is none
      } else if id == punch.file and blocks.has(block) {
        now.placement(id, block)?.shift == was.placement(id, block)?.shift
          and not now.is_written(id, block)
          and outgoing.get(id, block) == old_outgoing.get(id, block)
      } else {
        now.placement(id, block) == was.placement(id, block)
          and outgoing.get(id, block) == old_outgoing.get(id, block)
      }
    }
  }
}

// An edge in an unwritten block keeps the zeros that it was padded with.
fn Transfers.fetch_edges(edit self, slot: Int, catalog: Catalog) {
  proved require @is_sound(catalog, slot), @is_storer(slot), @is_unsent(slot)

  claim @is_sound(catalog, slot) and @has_same_job(old self, slot) and @sees_to_edges(catalog, slot)

  piece = @pieces.at(slot)
  if piece.front == 0 and piece.back == 0 { return }
  file = catalog.open_file(@requests.at(piece.request).access.file)
  (first, last) = (piece.blocks.start, piece.blocks.end - 1)
  keeps_front = piece.front > 0 and file.is_written(first)
  keeps_back = piece.back > 0 and file.is_written(last)
  shift = piece.store_shift()
  if keeps_front {
    @start_fetch(slot, Span { start: first, end: first + 1 }, shift, proof_only(catalog))
  }

  if keeps_back and not (keeps_front and first == last) {
    @start_fetch(slot, Span { start: last, end: last + 1 }, shift, proof_only(catalog))
  }
}

fn Transfers.fetch_written(edit self, slot: Int, catalog: Catalog) {
  spec blocks = (old self).blocks_of(slot)

  proved require @is_sound(catalog, slot), @is_read(slot)

  claim @is_sound(catalog, slot) and @has_same_job(old self, slot)

  // A read misses no written block.
  claim every block in blocks.start..blocks.end {
    if catalog.is_written(@file_of(slot), block) { @is_fetching(slot, block) }
  }

  file = catalog.open_file(@requests.at(@pieces.at(slot).request).access.file)
  var rest = @pieces.at(slot).blocks
  while not rest.is_empty() {
    invariant @is_sound(catalog, slot) and @has_same_job(old self, slot)
    invariant blocks.start <= rest.start and rest.end == blocks.end

    // The written blocks before `rest` are being fetched.
    invariant every block in blocks.start..rest.start {
      if catalog.is_written(@file_of(slot), block) { @is_fetching(slot, block) }
    }

    part = file.extents.first_part(rest)
    prove every block in rest.start..part.span.end {
      catalog.placement(@file_of(slot), block) == part.value
    }

    if part.value is some(placement) and placement.is_written {
      @start_fetch(slot, part.span, placement.shift, proof_only(catalog))
    }

    rest = rest.after(part.span)
  }
}

// This is the only way that a file's blocks are read once a volume is mounted.
fn Transfers.start_fetch(
  edit self,
  slot: Int,
  blocks: Span,
  shift: Int,
  catalog: ProofOnly<Catalog>,
) {
  proved require @is_sound(catalog, slot), @may_fetch(catalog, slot, blocks)
  proved require catalog.has_blocks(@file_of(slot), blocks, shift)

  // It's this piece's turn, and the device only reads blocks that are written and are its file's.
  claim before Device.start_read(_, first, count) {
    (old @line).has_turn(slot)
      and count == blocks.end - blocks.start
      and every block in blocks.start..blocks.end {
        catalog.placement((old self).file_of(slot), block) is some(placement)
          and placement.is_written
          and blocks.start + placement.shift == first
      }
  }

  claim Device.start_read.calls.size == 1
  claim every Device.start_read(tag, _, _) returned _ {
    (old @commands).get(tag) is none
      and @commands.get(tag) == Command { piece: slot, purpose: :fetch(blocks) }
  }

  claim @is_sound(catalog, slot) and @has_same_job(old self, slot)
  claim every block: Int {
    @is_fetching(slot, block) == (blocks.has(block) or (old self).is_fetching(slot, block))
  }

  tag = @new_tag(slot, :fetch(blocks))
  proof piece_changed(old self, self, catalog, catalog, slot, slot)
  Device.start_read(tag, blocks.start + shift, blocks.count())
}

// This is the only way that a file's blocks are written once a volume is mounted.
fn Transfers.start_store(edit self, slot: Int, catalog: ProofOnly<Catalog>) {
  proved require @is_sound(catalog, slot), @is_storer(slot), @sees_to_edges(catalog, slot)
  proved require @pieces.get(slot) is some(piece)
    and piece.commands_left == 0
    and not piece.is_sent
    and not piece.has_failed

  // It's this piece's turn, and the device is given the whole of its blocks, in its file's place.
  claim before Device.start_write(_, first, bytes) {
    (old @line).has_turn(slot)
      and (old @pieces).get(slot) is some(piece)
      and catalog.has_blocks((old self).file_of(slot), piece.blocks, first - piece.blocks.start)
      and bytes.size == (piece.blocks.end - piece.blocks.start) * old @block_size
  }

  // Each byte in the request's range is the caller's for a write, and otherwise zero. Outside it,
  // it's zero in an unwritten block, and what was read from the device in a written one.
  claim before Device.start_write(_, _, bytes) {
    (old @pieces).get(slot) is some(piece)
      and (old @requests).get(piece.request) is some(request)
      and every i, byte in bytes {
        request.byte_to_store(piece, i, old @block_size, catalog) == byte
      }
  }

  claim Device.start_write.calls.size == 1
  claim every Device.start_write(tag, _, _) returned _ {
    (old @commands).get(tag) is none
      and @commands.get(tag) == Command { piece: slot, purpose: :store }
  }

  claim @is_sound(catalog, none)

  proof current_has_turn(self, catalog, slot)
  proof if @pieces.get(slot) is some(piece) and @requests.get(piece.request) is some(request) {
    ready_to_store(request, piece, @block_size, catalog)
  }

  tag = @new_tag(slot, :store)
  edit piece = @pieces.at(slot)
  piece.is_sent = proof_only(true)
  Device.start_write(tag, piece.blocks.start + piece.store_shift(), piece.bytes.take())
  proof piece_changed(old self, self, catalog, catalog, slot, slot)
}

spec fn Request.byte_to_store(
  self,
  piece: Piece,
  i: Int,
  block_size: Int,
  catalog: Catalog,
) -> u8? {
  at = piece.blocks.start * block_size + i
  if @access.start <= at < @access.end { return byte_or_zero(@given, at - @access.start) }

  is_front = at < @access.start
  block = if is_front { piece.blocks.start } else { piece.blocks.end - 1 }
  if not catalog.is_written(@access.file, block) { return 0 }
  (try if is_front { piece.read_first } else { piece.read_last }).get(at - block * block_size)
}

fn Transfers.new_tag(edit self, piece: Int, purpose: Purpose) -> Int {
  @pieces.at(piece).commands_left += 1
  @commands.add(Command { piece, purpose })
}

fn Transfers.finish_piece(edit self, slot: Int, edit catalog: Catalog) {
  proved require @is_sound(catalog, slot),
    @has_no_idle_request(none),
    @pieces.get(slot)?.commands_left == 0
  proved require @pieces.get(slot) is some(piece)
    and @requests.get(piece.request) is some(request)
    and (piece.shift is none or piece.has_failed or request.stored.has(piece.blocks))

  claim @is_sound(catalog, none) and @has_no_idle_request(none)
  claim may_change([(old self).request_of(slot)], old catalog, catalog, @block_size)
  claim has_no_new_access(@requests, old @requests)
  claim every other: Int {
    if @line.is_due(other) {
      @line.ticket(other) == (old @line).ticket(other)
        and ((old @line).is_due(other) or (old @line).is_behind(other, slot))
    }
  }

  // Its request fails if it has failed, and for no other new reason.
  claim (old @pieces).get(slot) is some(piece)
    and (old @requests).get(piece.request) is some(was)
    and (was.has_failed or piece.has_failed)
      == if @requests.get(piece.request) is some(request) {
        request.has_failed
      } else {
        @outcomes.items().last()?.ending == :failed
      }

  piece = @pieces.remove(slot)
  edit request = @requests.at(piece.request)
  @line.leave(slot)
  if piece.has_failed { request.has_failed = true }
  request.pieces_left -= 1
  if request.pieces_left == 0 { @finish_request(piece.request, edit catalog) }
}

fn Transfers.finish_request(edit self, slot: Int, edit catalog: Catalog) {
  proved require @is_sound(catalog, none),
    @has_no_idle_request(slot),
    @requests.get(slot)?.pieces_left == 0
  proved require @requests.get(slot) is some(request) and request.is_wholly_cut(@block_size)

  claim @is_sound(catalog, none) and @has_no_idle_request(none)
  claim has_no_new_access(@requests, old @requests)
  claim access_in(old @requests, slot) is some(access)
    and may_change([access], old catalog, catalog, @block_size)

  claim (old @requests).get(slot) is some(request)
    and @outcomes.items().last() is some(outcome)
    and @outcomes.items() == (old @outcomes).items() + [outcome]
    and request.has_right_outcome(outcome, old catalog, catalog, @block_size)

  proof none_is_left(self, catalog, slot)
  var request = @requests.remove(slot)
  access = request.access
  _ = @split.swap_remove(slot)
  if access.kind is :truncate { _ = @truncates.swap_remove(access.file) }
  ending: Ending = match access.kind {
    _ if request.has_failed => :failed
    :read => {
      proof unfold is_gathered(request.bytes, access, request.fetched)
      request.bytes.grow_to(access.end - access.start, 0)
      :bytes(take request.bytes)
    }
    :write => {
      if access.start < access.end { catalog.lengthen(access.file, access.end) }
      :written
    }
    :punch => :written
    :truncate => {
      catalog.truncate(access.file, access.start, @block_size)
      :written
    }
  }

  @outcomes.push_back(Outcome { request: access.id, ending })
  proof request_removed(old self, self, old catalog, catalog, slot, access)
}

// A request fails just if a piece did. A write only succeeds if the device has stored all of its
// blocks, and then moves the length forward to where it ends. A truncate that succeeds sets the
// length, and gives back every block beyond it. Nothing else changes a length or a block here. A
// read gives what was fetched for it, and zeros elsewhere.
spec fn Request.has_right_outcome(
  self,
  outcome: Outcome,
  was: Catalog,
  now: Catalog,
  block_size: Int,
) -> Bool {
  has_written = @access.kind is :write and not @has_failed and @access.start < @access.end
  outcome.request == @access.id
    and (outcome.ending is :failed) == @has_failed
    and (outcome.ending is :written) == (@access.kind is not :read and not @has_failed)
    and (outcome.ending is :bytes(_)) == (@access.kind is :read and not @has_failed)
    and (outcome.ending is not :bytes(bytes)
      or (bytes.size == @access.end - @access.start
        and every i, byte in bytes { byte == fetched_byte(@fetched, @access.start + i) }))
    and (every block: Int {
      if has_written and @access.touches(block, block_size) { @stored.any(span => span.has(block)) }
    })
    and if @access.kind is :truncate and not @has_failed {
      now.has_truncated(was, @access.file, @access.start, block_size)
    } else {
      now.has_same_blocks(was) and now.has_same_damage(was) and every id: FileId {
        if has_written and id == @access.file {
          was.length(id) is some(length) and now.length(id) == max(length, @access.end)
        } else {
          now.length(id) == was.length(id)
        }
      }
    }
}

// Gives a piece its share of a write's bytes. If that's all of them, they aren't copied.
fn Request.share_bytes(edit self, edit piece: Piece, block_size: Int) {
  proved require @access.kind is :write,
    @has_its_bytes(),
    block_size > 0,
    piece.blocks.start < piece.blocks.end
  proved require @access.start < @access.end, piece.read_first is none, piece.read_last is none
  proved require @access.touches(piece.blocks.start, block_size),
    @access.touches(piece.blocks.end - 1, block_size)

  claim piece.is_filled(self, block_size)
  claim @has_its_bytes() or @access.end <= piece.blocks.end * block_size

  (low, high) = (piece.blocks.start * block_size, piece.blocks.end * block_size)
  (start, end) = (max(low, @access.start), min(high, @access.end))
  share = if end - start == @bytes.size {
    @bytes.take()
  } else {
    copy @bytes[start - @access.start..end - @access.start]
  }

  piece.front = start - low
  piece.back = high - end
  piece.bytes = edges.padded(share, piece.front, piece.back)
}

// Adds to a read what it asked for of some blocks, which start at the byte `low` of the file.
fn Request.gather(edit self, low: Int, take stored: List<u8>) {
  claim @fetched == old @fetched + [Fetched { low, bytes: stored }]

  high = low + stored.size
  @fetched = proof_only(@fetched + [Fetched { low, bytes: stored }])
  if low == @access.start and high == @access.end {
    @bytes = stored
    return
  }

  (start, end) = (max(low, @access.start), min(high, @access.end))
  @bytes.grow_to(@access.end - @access.start, 0)
  @bytes[start - @access.start..end - @access.start].copy_from(stored[start - low..end - low])
}

// Makes a partly covered block's piece into a write of zeros.
fn Piece.fill_with_zeros(edit self, request: Request, block_size: Int) {
  proved require request.given is none, @read_first is none, @read_last is none
  proved require block_size > 0, @blocks.end == @blocks.start + 1
  proved require request.access.start < request.access.end,
    request.access.touches(@blocks.start, block_size)

  claim @is_filled(request, block_size)

  @front = max(0, request.access.start - @blocks.start * block_size)
  @back = max(0, @blocks.end * block_size - request.access.end)
  @bytes = List.filled(block_size, 0)
}

// Whether a piece ends by storing its blocks, so that all it fetches is their edges. A write's
// does, and so does a punch's or a truncate's once its turn has found a partly covered block
// written.
fn Piece.will_store(self) -> Bool { @shift is not none }

fn Piece.store_shift(self) -> Int { @shift else panic("the piece stores its blocks") }

fn Piece.keep_edges(edit self, block: Int, stored: [u8], request: ProofOnly<Request>) {
  claim @read_first == if block == @blocks.start { some(stored) } else { old @read_first }
  claim @read_last == if block == @blocks.end - 1 { some(stored) } else { old @read_last }
  claim if (old self).is_filled(request, stored.size) { @is_filled(request, stored.size) }

  if block == @blocks.start {
    edges.keep_front(edit @bytes, @front, stored)
    @read_first = proof_only(some(stored))
  }

  if block == @blocks.end - 1 {
    edges.keep_back(edit @bytes, @back, stored)
    @read_last = proof_only(some(stored))
  }
}
