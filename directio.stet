// Uncached file reads and writes, on a device that finishes its commands in any order.
//
// `write`, `read`, `punch` and `truncate` submit a request and return its number at once. `poll`
// and `wait` pass the device's completions to the volume, and return each request's outcome as it
// ends.

pub module

import ./core/access { Access, keeps_lengths }
import ./core/catalog { Catalog }
import ./core/errors
import ./core/file { max_length }
import ./core/journal { Journal }
import ./core/outcome
import ./core/recovery
import ./core/span { covering }
import ./core/startup { Started }
import ./core/tails
import ./core/transfers { Transfers }
import ./device { Completion, Device }

// Whatever is added later, the device is only reached by way of the functions that have claims
// about it, and only a reply from the device makes a block written, apart from a mount's replay.
claim never uses Device.start_read except [Transfers.start_fetch, recovery.recover, tails.zero_tail]

claim never uses Device.start_write except [
  Transfers.start_store,
  Journal.complete,
  startup.format,
  startup.mount,
]

claim never uses Catalog.mark_written except [Transfers.complete]
claim never uses Catalog.restore except [recovery.recover]

// A command only counts as in flight if the device was given it, and a read's bytes and a piece's
// edges only come from the device's replies.
claim never uses Transfers.new_tag except [Transfers.start_fetch, Transfers.start_store]
claim never uses transfers.Request.gather except [Transfers.take_reply]
claim never uses transfers.Piece.keep_edges except [Transfers.take_reply]

// Blocks are only freed by a commit, or as a mount replays one.
claim never uses Catalog.release except [Journal.complete, recovery.recover]

// A length only moves when a request ends, a file is extended, or a mount replays it.
claim never uses Catalog.set_length except [
  Transfers.finish_request,
  Volume.extend,
  recovery.recover,
]

// Blocks are only given back at a punch's turn or a truncate's end, or as a mount replays that.
claim never uses Catalog.give_back except [
  transfers.clear_blocks,
  Transfers.finish_request,
  recovery.recover,
]

// A block only becomes unwritten at a punch's turn, or in a mount.
claim never uses Catalog.unwrite except [transfers.clear_blocks, recovery.recover]
claim never uses transfers.clear_blocks except [Transfers.start_zeroing]

const max_read_size = 1 << 30

// A file is named by a number that its creator chooses.
pub type FileId = file.FileId
pub type Refusal = errors.Refusal
pub type RequestId = outcome.RequestId
pub type Ending = outcome.Ending
pub type Outcome = outcome.Outcome
pub type StartError = errors.StartError
pub type Interrupted = device.Interrupted

// A run of a file's blocks that are consecutive on the device. Unwritten blocks read as zeros.
pub data Extent { file_block: Int, device_block: Int, count: Int, is_written: Bool }

// The files on one device. Every call has to have that device as the provider of Device, and
// nothing else may use it meanwhile.
pub unique type Volume {
  pub readonly block_size: Int,
  catalog: Catalog,
  transfers: Transfers,
  journal: Journal?,  // A read-only volume has none.
  next_request: RequestId = 0,
}
  claim @transfers.is_at_rest(@catalog)
  claim @transfers.newest < @next_request
  claim @transfers.block_size == @block_size
  // The files' blocks are the ones that the log keeps clear of.
  claim if @journal is some(log) {
    @catalog.space.whole == log.layout.data_blocks() and @block_size == log.layout.block_size
  }
  // A read-only volume stays so, and never sends a write or a flush.
  claim if @is_read_only() { @transfers.has_only_reads() }
  claim every method { @is_read_only() == (old self).is_read_only() }
  claim every method {
    if (old self).is_read_only() {
      Device.start_write never called and Device.start_flush never called
    }
  }
  // A call that's refused changes nothing.
  claim every pub method except [wait] {
    if fails { identical(self, old self) }
  }
  // Only the device's replies make a block written.
  claim every pub method except [poll, wait] {
    every id: FileId {
      every block: Int {
        if @catalog.is_written(id, block) { (old @catalog).is_written(id, block) }
      }
    }
  }
  // Only a mount finds damage. Only a removal or a truncate ends it, or makes a file shorter.
  claim every method except [remove, truncate, poll, wait, complete] {
    @catalog.has_not_shrunk(old @catalog) and @catalog.has_same_damage(old @catalog)
  }
  claim every method except [remove, truncate] {
    keeps_lengths((old @transfers).accesses(), old @catalog, @catalog)
  }
  // A file is only extended when the caller asks for that.
  claim every method except [extend] { Volume.extend never called }

// Makes an empty volume that covers the device, and waits until it's durable. It doesn't erase the
// data blocks, and doesn't need to.
pub fn Volume.format(max_files: u32 = 1024) -> Volume fails StartError | Interrupted uses Device {
  claim if succeeds { not result.is_read_only() }

  Volume.of(startup.format(max_files))
}

// Opens the volume that's on the device, whether or not it was left by a crash. It writes to the
// device, and waits for it. A file whose last block keeps failing doesn't stop it, but is listed by
// `damaged_files`.
pub fn Volume.mount() -> Volume fails StartError | Interrupted uses Device {
  claim if succeeds {
    last startup.mount returned started
      and identical(result.catalog.damaged, started.catalog.damaged)
  }

  claim if succeeds { not result.is_read_only() }

  Volume.of(startup.mount())
}

// Opens the volume as `mount` would, but sends the device no write or flush, then or later. No file
// is damaged. Each call that would change a file is refused with `read_only`, and a sync fails.
pub fn Volume.mount_read_only() -> Volume fails StartError | Interrupted uses Device {
  claim Device.start_write never called, Device.start_flush never called
  claim if succeeds { result.is_read_only() and result.catalog.damaged.is_empty() }

  Volume.of(startup.mount_read_only())
}

pub fn Volume.create(edit self, file: FileId) fails Refusal {
  claim (fails :read_only) == (old self).is_read_only()

  @check_writable()
  @catalog.create(file)
}

// Removes a file that has no request in progress. Its blocks are free once a later sync succeeds.
pub fn Volume.remove(edit self, file: FileId) fails Refusal {
  claim (fails :read_only) == (old self).is_read_only()
  claim every other: FileId {
    @catalog.damaged.has(other) == ((old @catalog.damaged).has(other) and (fails or other != file))
  }

  @check_writable()
  @transfers.remove_file(file, edit @catalog)
}

// Sets blocks aside for a range of bytes, so that writes there can't be refused for lack of space.
// They read as zeros, and the file's length doesn't change.
pub fn Volume.reserve(edit self, file: FileId, offset: Int, size: Int) fails Refusal {
  claim if succeeds {
    @transfers.has_reserved(@catalog, file, offset, offset + size)
  }

  claim (fails :read_only) == (old self).is_read_only()
  claim (fails :file_busy) == (old self).overlaps_truncate(file, offset, size)
  claim if fails :no_space { (old self).lacks_space(file, offset, size) }

  @check_access(file, offset, size)
  @transfers.reserve(file, offset, offset + size, edit @catalog)
}

// Moves a file's length forward to `length`, unless it's already there. It takes no block, and the
// added part reads as zeros wherever nothing was written. It's refused while the file has a
// truncate in progress, and if it would lengthen a damaged file.
pub fn Volume.extend(edit self, file: FileId, length: Int) fails Refusal uses nothing {
  claim if (old self).is_read_only() {
    fails :read_only
  } else if length < 0 or length > 1 << 56 {
    fails :out_of_range
  } else if (old @catalog).length(file) is not some(present) {
    fails :no_such_file
  } else if (old @transfers).accesses().any(access => access.truncates(file)) {
    fails :file_busy
  } else if length > present and (old @catalog.damaged).has(file) {
    fails :damaged_file
  } else {
    succeeds and @catalog.length(file) == max(present, length)
  }

  claim every other: FileId {
    other == file or @catalog.length(other) == (old @catalog).length(other)
  }

  // It never uncovers the end of a damaged file's last block.
  claim every id in old @catalog.damaged { @catalog.length(id) == (old @catalog).length(id) }

  // It changes no block, and no request or sync in progress.
  claim @catalog.has_same_blocks(old @catalog)
    and identical(@catalog.space, old @catalog.space)
    and identical(@catalog.retired, old @catalog.retired)
  claim identical(@transfers, old @transfers)
    and identical(@journal, old @journal)
    and @next_request == old @next_request

  @check_writable()
  check_range(length, 0)
  is_longer = length > @length(file)
  if @transfers.has_truncate(file, proof_only(@catalog)) { fail :file_busy }

  // Only the length hides what a crash may have left in the rest of a damaged file's last block.
  if is_longer and @catalog.damaged.has(file) { fail :damaged_file }
  @catalog.lengthen(file, length)
}

// Submits a write, of any size at any offset. If it succeeds, the file's length moves forward to
// its end. If it fails, any of its bytes may have been written, and the length stays. A damaged
// file can only be written within its length.
pub fn Volume.write(edit self, file: FileId, offset: Int, take bytes: List<u8>) -> RequestId
    fails Refusal uses Device {
  claim before Transfers.write(_, access, given, _) {
    access == Access {
      id: old @next_request,
      kind: :write,
      file,
      start: offset,
      end: offset + bytes.size,
    } and given == bytes
  }

  claim if succeeds { Transfers.write called and result == old @next_request }

  // No write that could lengthen a damaged file is ever submitted.
  claim before Transfers.write(_, access, _, _) {
    not (old @catalog.damaged).has(access.file)
      or access.start == access.end
      or ((old @catalog).length(access.file) is some(length) and access.end <= length)
  }

  claim (fails :read_only) == (old self).is_read_only()
  claim (fails :file_busy) == (old self).overlaps_truncate(file, offset, bytes.size)
  claim if fails :no_space { (old self).lacks_space(file, offset, bytes.size) }
  claim (fails :damaged_file)
    == ((old @catalog.damaged).has(file)
      and not (old self).is_read_only()
      and offset >= 0
      and bytes.size > 0
      and not (old self).overlaps_truncate(file, offset, bytes.size)
      and (old @catalog).length(file) is some(length)
      and length < offset + bytes.size <= 1 << 56)

  @check_access(file, offset, bytes.size)
  if @catalog.damaged.has(file) and not bytes.is_empty() and offset + bytes.size > @length(file) {
    fail :damaged_file
  }

  @transfers.reserve(file, offset, offset + bytes.size, edit @catalog)
  id = @new_request()
  access = Access { id, kind: :write, file, start: offset, end: offset + bytes.size }
  @transfers.write(access, bytes, edit @catalog)
  id
}

// Submits a read, which stops at the length that the file has now. Within that length, it sees
// every write that was submitted before it, and none that's submitted after it. It's
// refused if it would give more than 2^30 bytes, holes included.
pub fn Volume.read(edit self, file: FileId, offset: Int, size: Int) -> RequestId fails Refusal
    uses Device {
  claim if offset >= 0 and size >= 0 and (old @catalog).length(file) is some(length) {
    if (old @transfers).is_truncating(file, offset, max(offset, min(offset + size, length))) {
      fails :file_busy
    } else if min(offset + size, length) - offset <= 1 << 30 {
      succeeds
    } else {
      fails :too_large
    }
  } else {
    fails :out_of_range or fails :no_such_file
  }

  claim before Transfers.read(_, access, _) {
    (old @catalog).length(file) is some(length)
      and access.id == old @next_request
      and access.file == file
      and access.start == offset
      and access.end == max(offset, min(offset + size, length))
  }

  claim if succeeds { Transfers.read called and result == old @next_request }

  if offset < 0 or size < 0 { fail :out_of_range }
  result_size = min(size, max(0, @length(file) - offset))
  if @transfers.meets_truncate(file, offset, offset + result_size, proof_only(@catalog)) {
    fail :file_busy
  }

  if result_size > max_read_size { fail :too_large }
  id = @new_request()
  access = Access { id, kind: :read, file, start: offset, end: offset + result_size }
  @transfers.read(access, edit @catalog)
  id
}

// Submits a punch, which makes a range zeros and leaves the length alone. It takes its turn on each
// block as a write does. The blocks that are wholly in the range are given back, unless a later
// write or reservation covers them by then, and are free once a later sync succeeds. Until then, a
// write or a reservation there takes them again. If it fails, those blocks are still cleared, and
// each of its other bytes is as before or zero.
pub fn Volume.punch(edit self, file: FileId, offset: Int, size: Int) -> RequestId fails Refusal
    uses Device {
  claim if (old self).is_read_only() {
    fails :read_only
  } else if offset < 0 or size < 0 or offset + size > 1 << 56 {
    fails :out_of_range
  } else if (old @catalog).length(file) is none {
    fails :no_such_file
  } else if (old @transfers).is_truncating(file, offset, offset + size) {
    fails :file_busy
  } else {
    succeeds and result == old @next_request and Transfers.zero called
  }

  claim before Transfers.zero(_, access, _) {
    access
      == Access { id: old @next_request, kind: :punch, file, start: offset, end: offset + size }
  }

  @check_access(file, offset, size)
  id = @new_request()
  access = Access { id, kind: :punch, file, start: offset, end: offset + size }
  @transfers.zero(access, edit @catalog)
  id
}

// Submits a truncate. If it succeeds, the file has this length and isn't damaged, and the blocks
// wholly beyond that are given back. If it fails, the length and the blocks stay, and each byte in
// the rest of the block that it cuts is as before or zero.
//
// Its blocks are the one that byte number `length` falls in, and all later ones. It's refused with
// `file_busy` while another request's range touches one. Until it ends, such requests are refused,
// and so is every extend of the file.
pub fn Volume.truncate(edit self, file: FileId, length: Int) -> RequestId fails Refusal
    uses Device {
  claim if (old self).is_read_only() {
    fails :read_only
  } else if length < 0 or length > 1 << 56 {
    fails :out_of_range
  } else if (old @catalog).length(file) is not some(present) {
    fails :no_such_file
  } else if (old @transfers).is_truncate_barred(file, length) {
    fails :file_busy
  } else if length > present {
    fails :past_end
  } else {
    succeeds and result == old @next_request and Transfers.zero called
  }

  // What it zeroes is the rest of the block that it cuts, if it cuts one.
  claim before Transfers.zero(_, access, _) {
    access.id == old @next_request
      and access.truncates(file)
      and access.start == length
      and length <= access.end < length + old @block_size
      and access.end % old @block_size == 0
  }

  claim keeps_lengths(
    [Access { id: 0, kind: :truncate, file, start: length, end: length }],
    old @catalog,
    @catalog,
  )

  @check_writable()
  check_range(length, 0)
  is_past_end = length > @length(file)
  if @transfers.bars_truncate(file, length, proof_only(@catalog)) { fail :file_busy }
  if is_past_end { fail :past_end }
  id = @new_request()
  access = Access { id, kind: :truncate, file, start: length, end: length.round_up(@block_size) }
  @transfers.zero(access, edit @catalog)
  id
}

// Submits a sync. If it succeeds, all that had ended before this call will survive a crash: writes,
// punches, truncates, lengths, reservations and files. It doesn't wait for requests in progress, or
// they for it. On a read-only volume, it fails.
pub fn Volume.sync(edit self) -> RequestId uses Device {
  id = @new_request()
  if edit @journal is some(log) {
    log.sync(id, edit @catalog)
  } else {
    @transfers.outcomes.push_back(Outcome { request: id, ending: :failed })
  }

  id
}

// Deals with all the completions that the device has ready, and returns the outcome of a request
// that has ended, if there is one. It never waits.
pub fn Volume.poll(edit self) -> Outcome? uses Device {
  claim @transfers.has_no_more_than(old @transfers)

  while Device.poll() is some(completion) {
    invariant @transfers.has_no_more_than(old @transfers)
    invariant keeps_lengths((old @transfers).accesses(), old @catalog, @catalog)

    @complete(completion)
  }

  @transfers.outcomes.pop_front()
}

// Waits for a request to end, and returns its outcome. It returns none once all have been returned.
// If it's interrupted, nothing is lost, and it can be called again.
pub fn Volume.wait(edit self) -> Outcome? fails Interrupted uses Device {
  loop {
    invariant @transfers.has_no_more_than(old @transfers)
    invariant keeps_lengths((old @transfers).accesses(), old @catalog, @catalog)

    if @poll() is some(ended) { return ended }
    if Device.outstanding() == 0 { return none }
    @complete(device.next_completion())
  }
}

// Lists the files, in ascending order.
pub fn Volume.files(self) -> List<FileId> { @catalog.files.keys().sorted() }

// Lists the files whose last block the mount had to read or write, and couldn't, in ascending
// order. A file leaves the list when it's truncated or removed.
pub fn Volume.damaged_files(self) -> List<FileId> {
  claim every file: FileId { result.has(file) == @catalog.damaged.has(file) }

  @catalog.damaged.keys().sorted()
}

pub fn Volume.length(self, file: FileId) -> Int fails Refusal { @catalog.file(file).length }

// Lists a file's extents, in order. The gaps between them are holes, which read as zeros.
pub fn Volume.extents(self, file: FileId) -> List<Extent> fails Refusal {
  @catalog.file(file).extents.list().map(run => Extent {
    file_block: run.span.start,
    device_block: run.span.start + run.value.shift,
    count: run.span.count(),
    is_written: run.value.is_written,
  })
}

pub fn Volume.free_blocks(self) -> Int { @catalog.space.free_count }

fn Volume.of(take started: Started) -> Volume {
  proved require started.is_consistent()

  claim identical(result.catalog.damaged, started.catalog.damaged)
  claim result.is_read_only() == (started.journal is none)

  Started { layout, catalog, journal } = take started
  Volume {
    block_size: layout.block_size,
    catalog,
    transfers: Transfers.new(layout.block_size),
    journal,
  }
}

fn Volume.new_request(edit self) -> RequestId {
  @next_request += 1
  @next_request - 1
}

fn Volume.complete(edit self, take completion: Completion) {
  // A reply goes unchanged to the one whose command it answers.
  claim before Journal.complete(_, reply, _, _) {
    completion.tag == journal.tag and reply == completion.reply
  }

  claim before Transfers.complete(_, tag, reply, _) {
    tag == completion.tag and reply == completion.reply
  }

  claim if completion.tag == journal.tag {
    Journal.complete called
  } else {
    Transfers.complete called
  }

  claim @transfers.has_no_more_than(old @transfers)

  if completion.tag == journal.tag {
    edit log = @journal else panic("a read-only volume starts no commit")
    log.complete(completion.reply, edit @catalog, edit @transfers.outcomes)
  } else {
    @transfers.complete(completion.tag, take completion.reply, edit @catalog)
  }
}

spec fn Volume.is_read_only(self) -> Bool { @journal is none }

// A write, a reservation or a punch is in range, and touches the blocks of a truncate in progress.
spec fn Volume.overlaps_truncate(self, file: FileId, offset: Int, size: Int) -> Bool {
  not @is_read_only()
    and offset >= 0
    and size >= 0
    and offset + size <= 1 << 56
    and @catalog.length(file) is not none
    and @transfers.is_truncating(file, offset, offset + size)
}

// A range needs more new blocks than `free_blocks` counts.
spec fn Volume.lacks_space(self, file: FileId, offset: Int, size: Int) -> Bool {
  offset >= 0
    and size > 0
    and @catalog.lacks_space(file, covering(offset, offset + size, @block_size))
}

// Makes the checks that a write, a reservation and a punch all start with.
fn Volume.check_access(self, file: FileId, offset: Int, size: Int) fails Refusal {
  @check_writable()
  check_range(offset, size)
  _ = @catalog.file(file)
  if @transfers.meets_truncate(file, offset, offset + size, proof_only(@catalog)) {
    fail :file_busy
  }
}

fn Volume.check_writable(self) fails Refusal {
  if @journal is none { fail :read_only }
}

fn check_range(offset: Int, size: Int) fails Refusal {
  claim succeeds == (offset >= 0 and size >= 0 and offset + size <= 1 << 56)

  if offset < 0 or size < 0 or size > max_length - offset { fail :out_of_range }
}
