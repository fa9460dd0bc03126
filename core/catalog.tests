import random
import ./file { max_length }
import ./records { ExtentRecord, Malformed }
import ./replay { replay }
import ./snapshot { snapshot }

fn span(start: Int, end: Int) -> Span { Span { start, end } }

fn catalog_of(block_count: Int, file_count: u32) -> Catalog {
  var catalog = Catalog.new(span(100, 100 + block_count), Int(file_count))
  for id in 0..file_count { catalog.create(u32(id)) }
  catalog
}

// A letter for each block of each extent: w if it's written, and u if it isn't.
fn Catalog.picture(self, id: FileId) -> Text {
  @file(id).extents
    .list()
    .map(run => (if run.value.is_written { "w" } else { "u" }).repeat(run.span.count()))
    .join(" ")
}

test "an unwritten extent splits as its parts are written, and ends as one again" {
  var catalog = catalog_of(50, 1)
  catalog.reserve(0, span(0, 6))
  expect catalog.picture(0) == "uuuuuu"
  catalog.mark_written(0, span(2, 3), 100)
  expect catalog.picture(0) == "uu w uuu"
  catalog.mark_written(0, span(4, 6), 100)
  expect catalog.picture(0) == "uu w u ww"
  catalog.mark_written(0, span(0, 4), 100)
  expect catalog.picture(0) == "wwwwww"
}

test "reserving fills only the holes, and does nothing if they don't all fit" {
  var catalog = catalog_of(6, 1)
  catalog.reserve(0, span(2, 4))
  catalog.mark_written(0, span(2, 4), 100)
  expect catalog.reserve(0, span(0, 7)) fails :no_space
  expect catalog.picture(0) == "ww" and catalog.space.free_count == 4

  catalog.reserve(0, span(0, 6))
  expect catalog.picture(0) == "uu ww uu" and catalog.space.free_count == 0
}

test "files that are filled side by side, in any order, have one extent each" (seed: Int) {
  var catalog = catalog_of(1000, 3), rng = random.new(seed)
  var order = List.filled_by(3 * 60, i => (u32(i % 3), i / 3))
  rng.shuffle(edit order)
  for (id, block) in order { catalog.reserve(id, span(block, block + 1)) }
  for _, file in catalog.files { expect file.extents.list().size == 1 }
}

test "blocks that are given back become a hole, and are only free once they're released" {
  var catalog = catalog_of(10, 1)
  catalog.reserve(0, span(0, 4))
  catalog.reserve(0, span(6, 10))
  catalog.mark_written(0, span(0, 3), 100)
  catalog.give_back(0, span(2, 7))
  expect catalog.picture(0) == "ww uuu" and catalog.space.free_count == 2
  catalog.release(catalog.close_batch())
  expect catalog.space.is_all_free(span(102, 107)) and catalog.space.free_count == 5

  catalog.give_back(0, span(0, max_length))
  catalog.release(catalog.close_batch())
  expect catalog.picture(0) == "" and catalog.space.free_count == 10
}

test "after a replay, an append takes an idle run, and keeps out of the other files' room" {
  var catalog = catalog_of(100, 3)
  replay(edit catalog, extent(0, 0, 100, 1))
  replay(edit catalog, extent(1, 0, 101, 1))
  replay(edit catalog, extent(1, 30, 131, 1))
  replay(edit catalog, extent(1, 31, 165, 1))
  replay(edit catalog, extent(2, 0, 199, 1))
  catalog.find_rooms()

  // File 1 may grow into the runs from 102 and 166, but not into the one from 132.
  catalog.reserve(0, span(1, 2))
  expect catalog.file(0).placement(1)?.shift == 132 - 1
}

test "the length never moves back" {
  var catalog = catalog_of(1, 1)
  catalog.lengthen(0, 900)
  catalog.lengthen(0, 100)
  expect catalog.file(0).length == 900
}

test "refusals" {
  var catalog = catalog_of(1, 1)
  expect catalog.create(0) fails :file_exists
  expect catalog.create(1) fails :too_many_files
  expect catalog.reserve(1, span(0, 1)) fails :no_such_file
}

fn extent(file: FileId, file_block: Size, device_block: Size, count: Size) -> Record {
  :extent(ExtentRecord { file, file_block, device_block, count, is_written: true })
}

test "a log that would share, move or invent a block or a file is refused" {
  var catalog = catalog_of(10, 2)
  replay(edit catalog, extent(0, 0, 102, 3))
  record = each(
    extent(1, 0, 100, 3),
    extent(0, 1, 108, 1),
    extent(1, 0, 99, 1),
    extent(1, 0, 108, 3),
    extent(1, 0, 108, 0),
    extent(2, 0, 108, 1),
    Record.file(2, 0),
    Record.removal(2),
    Record.hole(HoleRecord { file: 2, file_block: 0, count: 1 }),
  )

  expect replay(edit catalog, record) fails Malformed {}
}

test "a replayed hole frees its blocks for the records that follow" {
  var catalog = catalog_of(4, 2), replayed = catalog_of(4, 2)
  _ = catalog.take_changes()
  catalog.reserve(0, span(0, 4))
  catalog.give_back(0, span(1, 3))
  catalog.release(catalog.close_batch())
  catalog.reserve(1, span(7, 9))
  for record in (catalog.take_changes() else panic("they're few")) { replay(edit replayed, record) }
  expect snapshot(replayed) == snapshot(catalog) and replayed.picture(1) == "uu"
}

test "changes are kept until a snapshot would be shorter" {
  var catalog = catalog_of(1000, 1)
  _ = catalog.take_changes()
  catalog.lengthen(0, 5)
  expect catalog.take_changes() == [Record.file(0, 5)]

  for block in 0..1000 { catalog.reserve(0, span(block, block + 1)) }
  expect catalog.take_changes() is none and snapshot(catalog).size == 2
}
