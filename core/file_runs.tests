import random

const file_count = 3
const block_count = 12

fn span(start: Int, end: Int) -> Span { Span { start, end } }

fn plain_first_part(values: [Int?], blocks: Span) -> Part<Int> {
  var end = blocks.start
  while end < blocks.end and values[end] == values[blocks.start] { end += 1 }
  Part { span: span(blocks.start, end), value: values[blocks.start] }
}

test "it agrees with a value for each block of each file" (seed: Int) {
  var rng = random.new(seed), runs = FileRuns<Int>.new()
  var plain = List.filled(file_count, List<Int?>.filled(block_count, none))
  for _ in 0..60 {
    (file, start, value) = (u32(rng.below(file_count)), rng.below(block_count), rng.below(3))
    blocks = span(start, rng.between(start + 1, block_count))
    part = plain_first_part(plain[file], blocks)
    expect runs.first_part(file, blocks) == part
    expect runs.has_any(file) == plain[file].any(each => each is not none)
    expect runs.has_any_from(file, start) == plain[file][start..].any(each => each is not none)
    match rng.below(8) {
      0..=1 => {
        runs.set(file, blocks, value)
        plain[file][start..blocks.end].fill(value)
      }
      2..=3 => {
        expect runs.set_first_part(file, blocks, value) == part
        plain[file][start..part.span.end].fill(value)
      }
      4..=5 => {
        runs.clear(file, blocks)
        plain[file][start..blocks.end].fill(none)
      }
      6 => {
        runs.forget(file)
        plain[file].fill(none)
        expect not runs.files.has(file)
      }
      else => {
        runs = runs.filter(each => each != value)
        plain = plain.map(values => values.map(each => if each == value { none } else { each }))
        expect runs.files.keys().all(id => runs.has_any(id))
      }
    }
  }
}
