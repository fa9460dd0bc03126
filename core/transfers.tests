import ../device { Geometry }
import ../sim_disk { SimDisk }
import ./access { Kind }

// Blocks are 4 bytes, and the disk starts full of question marks. The one file has a block for each
// of the disk's, under the same number.
type Rig { disk: SimDisk, catalog: Catalog, transfers: Transfers, next_id: Int = 0 }

fn Rig.new() -> Rig {
  var catalog = Catalog.new(Span { start: 0, end: 8 }, 1)
  catalog.create(0)
  catalog.reserve(0, Span { start: 0, end: 8 })
  disk = SimDisk.new(Geometry { block_size: 4, block_count: 8 }, '?', 1)
  Rig { disk, catalog, transfers: Transfers.new(4) }
}

fn Rig.access(edit self, kind: Kind, start: Int, size: Int) -> Access {
  @next_id += 1
  Access { id: @next_id, kind, file: 0, start, end: start + size }
}

fn Rig.write(edit self, start: Int, text: Str) {
  access = @access(:write, start, text.size)
  with Device = edit @disk { @transfers.write(access, copy text.bytes, edit @catalog) }
}

fn Rig.read(edit self, start: Int, size: Int) {
  access = @access(:read, start, size)
  with Device = edit @disk { @transfers.read(access, edit @catalog) }
}

// Finishes the command that starts at a block.
fn Rig.finish(edit self, block: Int, is_ok: Bool = true) {
  position = @disk.in_flight().find_where(each => each.block == block) else panic("not started")
  @disk.finish(position, is_ok)
  completion = with Device = edit @disk { Device.poll() else panic("it just finished") }
  with Device = edit @disk {
    @transfers.complete(completion.tag, completion.reply, edit @catalog)
  }
}

fn Rig.endings(self) -> List<Ending> { @transfers.outcomes.map(outcome => outcome.ending) }

fn Rig.in_flight(self) -> Text {
  @disk.in_flight()
    .sorted_by(each => each.block)
    .map(each => "{each.kind.name} {each.block}..{each.block + each.count}")
    .join(", ")
}

fn Rig.on_disk(self) -> Text { @disk.contents.replace([0], ".").utf8_lossy() }

test "a ragged write to unwritten blocks is padded with zeros, and reads nothing" {
  var rig = Rig.new()
  rig.write(2, "abc")
  expect rig.in_flight() == "writing 0..2"
  rig.finish(0)
  expect rig.on_disk().starts_with("..abc...????") and rig.catalog.file(0).length == 5
}

test "a ragged write to written blocks keeps both of its edges" {
  var rig = Rig.new()
  rig.write(0, "abcdefghijkl")
  rig.finish(0)
  rig.write(3, "XXXXXX")
  expect rig.in_flight() == "reading 0..1, reading 2..3"
  rig.finish(2)
  rig.finish(0)
  expect rig.in_flight() == "writing 0..3"
  rig.finish(0)
  expect rig.on_disk().starts_with("abcXXXXXXjkl")
}

test "a write whose edge can't be read fails, and writes nothing" {
  var rig = Rig.new()
  rig.write(0, "abcd")
  rig.finish(0)
  rig.write(1, "X")
  rig.finish(0, is_ok: false)
  expect rig.in_flight() == ""
    and rig.endings() == [:written, :failed]
    and rig.on_disk().starts_with("abcd")
}

test "two writes to one block take turns, and the second keeps the first only if it succeeded" {
  var rig = Rig.new()
  is_ok = each(true, false)
  rig.write(0, "ab")
  rig.write(3, "d")
  expect rig.in_flight() == "writing 0..1"
  rig.finish(0, is_ok)
  while rig.in_flight() != "" { rig.finish(0) }
  expect rig.on_disk().starts_with(if is_ok { "ab.d" } else { "...d" })
}

test "a write isn't held back by way of one that overlaps both it and a stalled write" {
  var rig = Rig.new()
  rig.write(0, "aaaaaaaa")
  rig.write(4, "bbbbbbbb")
  rig.write(8, "cccccccc")
  expect rig.in_flight() == "writing 0..2, writing 2..3, writing 3..4"
  rig.finish(3)
  rig.finish(2)
  rig.finish(2)
  expect rig.transfers.outcomes.map(outcome => outcome.request) == [3]

  rig.finish(0)
  rig.finish(1)
  expect rig.on_disk().starts_with("aaaabbbbcccccccc")
}

test "a read waits for earlier writes, and gets zeros where one failed or none was made" {
  var rig = Rig.new()
  rig.write(0, "aaaa")
  rig.write(4, "bbbb")
  rig.read(2, 8)
  rig.finish(1, is_ok: false)
  rig.finish(0)
  expect rig.in_flight() == "reading 0..1"
  rig.finish(0)
  expect rig.endings() == [:failed, :written, :bytes(['a', 'a', 0, 0, 0, 0, 0, 0])]
}

test "a write that fails in any piece doesn't move the length" {
  var rig = Rig.new()
  rig.write(0, "a")
  rig.write(0, "bbbbbbbb")
  rig.finish(1)
  rig.finish(0)
  expect rig.catalog.file(0).length == 1
  rig.finish(0, is_ok: false)
  expect rig.catalog.file(0).length == 1 and rig.endings() == [:written, :failed]
}
