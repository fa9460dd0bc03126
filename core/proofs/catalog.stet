// The lemmas by which each change to a catalog keeps its blocks unshared and accounted for.

part of catalog

// The spans are where these extents are on the device.
spec fn are_places(spans: [Span], extents: [Run<Placement>]) -> Bool {
  spans.size == extents.size and every i, run in extents {
    spans[i].start == run.span.start + run.value.shift
      and spans[i].end == run.span.end + run.value.shift
  }
}

proof fn nothing_moved(was: Files, now: Files, space: Space, retired: [Span]) {
  require is_unshared(was, space.whole), is_accounted(was, space, retired)
  require every id: FileId {
    every block: Int {
      placed(now, id, block)?.shift == placed(was, id, block)?.shift
    }
  }

  claim is_unshared(now, space.whole), is_accounted(now, space, retired)

  prove every block: Int { is_owned(now, block) == is_owned(was, block) }
}

// Blocks that were free weren't any file's, so giving them to a hole shares none.
proof fn hole_filled(
  was: Files,
  now: Files,
  old_space: Space,
  space: Space,
  retired: [Span],
  id: FileId,
  hole: Span,
  taken: Span,
  placement: Placement,
) {
  require is_unshared(was, old_space.whole), is_accounted(was, old_space, retired)
  require space.has_given(old_space, taken), is_set(was, now, id, hole, placement)
  require taken.start == hole.start + placement.shift, taken.end == hole.end + placement.shift
  require every block in hole.start..hole.end { placed(was, id, block) is none }

  claim is_unshared(now, space.whole), is_accounted(now, space, retired)

  prove every block in taken.start..taken.end { is_owned(now, block) } by {
    prove is_at(now, id, block - placement.shift, block)
  }

  prove every block: Int {
    taken.has(block) or is_owned(now, block) == is_owned(was, block)
  }
}

// No other place had these device blocks, so once they leave the file they're retired just once.
proof fn extent_retired(
  was: Files,
  now: Files,
  space: Space,
  retired: [Span],
  id: FileId,
  blocks: Span,
  place: Span,
  placement: Placement,
) {
  require is_unshared(was, space.whole), is_accounted(was, space, retired)
  require blocks.start < blocks.end, is_set(was, now, id, blocks, none)
  require place.start == blocks.start + placement.shift, place.end == blocks.end + placement.shift
  require every block in blocks.start..blocks.end { placed(was, id, block) == placement }

  claim is_unshared(now, space.whole), is_accounted(now, space, retired + [place])

  prove every block in place.start..place.end {
    is_owned(was, block) and not is_owned(now, block)
  } by {
    prove is_at(was, id, block - placement.shift, block)
  }

  prove every block: Int {
    place.has(block) or is_owned(now, block) == is_owned(was, block)
  }
}

proof fn retired_is_held(files: Files, space: Space, retired: [Span]) {
  require retired.size > 0, is_accounted(files, space, retired)

  claim retired[0].is_within(space.whole)
  claim every block in retired[0].start..retired[0].end { not space.is_free(block) }

  prove space.whole.has(retired[0].start), space.whole.has(retired[0].end - 1)
}

// A file's extents don't overlap on the device, so each of its blocks is retired just once.
proof fn file_retired(
  was: Files,
  now: Files,
  space: Space,
  retired: [Span],
  id: FileId,
  extents: [Run<Placement>],
  spans: [Span],
) {
  require is_unshared(was, space.whole), is_accounted(was, space, retired)
  require are_places(spans, extents), is_tidy(extents)
  require every run in extents {
    every block in run.span.start..run.span.end { placed(was, id, block) == run.value }
  }

  require every block: Int {
    placed(was, id, block) is none or extents.any(run => run.span.has(block))
  }

  require every other: FileId {
    every block: Int {
      placed(now, other, block) == if other == id { none } else { placed(was, other, block) }
    }
  }

  claim is_unshared(now, space.whole), is_accounted(now, space, retired + spans)

  prove every i, span in spans {
    every block in span.start..span.end { is_at(was, id, block - extents[i].value.shift, block) }
  }

  prove every block: Int { times_in(spans, block) <= 1 } by { at_most_once(spans, block) }
  prove every block: Int {
    if spans.any(span => span.has(block)) { is_owned(was, block) and not is_owned(now, block) }
  }

  prove every block: Int {
    if is_owned(was, block) { is_owned(now, block) or spans.any(span => span.has(block)) }
  }
}

proof fn at_most_once(spans: [Span], block: Int) {
  require every j in 0..spans.size {
    every i in 0..j { not (spans[i].has(block) and spans[j].has(block)) }
  }

  claim times_in(spans, block) <= 1
}
