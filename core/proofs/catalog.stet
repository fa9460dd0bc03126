// The lemmas by which each change to a catalog keeps its blocks unshared and accounted for.

part of catalog

proof fn nothing_moved(was: Files, now: Files, space: Space, retired: Retired) {
  require is_unshared(was, space.whole), is_accounted(was, space, retired)
  require every id: FileId {
    every block: Int {
      placed(now, id, block)?.shift == placed(was, id, block)?.shift
    }
  }

  claim is_unshared(now, space.whole), is_accounted(now, space, retired)
}

// Blocks that were free weren't any file's, so giving them to a hole shares none.
proof fn hole_filled(
  was: Files,
  now: Files,
  old_space: Space,
  space: Space,
  retired: Retired,
  id: FileId,
  hole: Span,
  taken: Span,
  placement: Placement,
) {
  require is_unshared(was, old_space.whole), is_accounted(was, old_space, retired)
  require space.has_given(old_space, taken), is_set(was, now, id, hole, placement)
  require taken.start == hole.start + placement.shift, taken.end == hole.end + placement.shift
  require every block in hole.start..hole.end {
    placed(was, id, block) is none and retired.given(id, block) is none
  }

  claim is_unshared(now, space.whole), is_accounted(now, space, retired)

  prove every block in taken.start..taken.end { is_owned(now, block) } by {
    prove is_at(now, id, block - placement.shift, block)
  }

  prove every block: Int {
    taken.has(block) or is_owned(now, block) == is_owned(was, block)
  }
}

proof fn extent_is_held(
  files: Files,
  space: Space,
  retired: Retired,
  id: FileId,
  blocks: Span,
  placement: Placement,
) {
  require is_accounted(files, space, retired)
  require every block in blocks.start..blocks.end { placed(files, id, block) == placement }

  claim every block in blocks.start + placement.shift..blocks.end + placement.shift {
    is_owned(files, block) and retired.batch(block) is none
  } by {
    prove is_at(files, id, block - placement.shift, block)
  }
}

// No other place had these device blocks, so once they leave the file they're just retired.
proof fn extent_retired(
  was: Files,
  now: Files,
  space: Space,
  old_retired: Retired,
  retired: Retired,
  id: FileId,
  blocks: Span,
  placement: Placement,
) {
  spec place = Span { start: blocks.start + placement.shift, end: blocks.end + placement.shift }

  require is_unshared(was, space.whole), is_accounted(was, space, old_retired)
  require blocks.start < blocks.end, is_set(was, now, id, blocks, none)
  require every block in blocks.start..blocks.end { placed(was, id, block) == placement }
  require retired.has_set_batch(old_retired, blocks.shifted(placement.shift), retired.open_batch)
  require retired.has_set_given(old_retired, id, blocks, GivenBack {
    shift: placement.shift,
    batch: retired.open_batch,
  })

  claim is_unshared(now, space.whole), is_accounted(now, space, retired)

  prove every block in place.start..place.end {
    is_owned(was, block) and not is_owned(now, block)
  } by {
    prove is_at(was, id, block - placement.shift, block)
  }

  prove every block: Int {
    place.has(block) or is_owned(now, block) == is_owned(was, block)
  }
}

// Blocks that were retired weren't any file's, so taking them again shares none.
proof fn extent_taken_again(
  was: Files,
  now: Files,
  space: Space,
  old_retired: Retired,
  retired: Retired,
  id: FileId,
  blocks: Span,
  placement: Placement,
) {
  spec place = Span { start: blocks.start + placement.shift, end: blocks.end + placement.shift }

  require is_unshared(was, space.whole), is_accounted(was, space, old_retired)
  require blocks.start < blocks.end, is_set(was, now, id, blocks, placement)
  require every block in blocks.start..blocks.end {
    old_retired.given(id, block)?.shift == placement.shift
  }

  require retired.has_set_batch(old_retired, blocks.shifted(placement.shift), none)
  require retired.has_set_given(old_retired, id, blocks, none)

  claim is_unshared(now, space.whole), is_accounted(now, space, retired)

  prove every block in place.start..place.end {
    old_retired.batch(block) is not none and is_owned(now, block)
  } by {
    prove old_retired.given(id, block - placement.shift)?.shift == placement.shift
    prove is_at(now, id, block - placement.shift, block)
  }

  prove every block: Int {
    place.has(block) or is_owned(now, block) == is_owned(was, block)
  }
}

spec fn has_device_block(extents: [Run<Placement>], block: Int) -> Bool {
  extents.any(run => run.span.has(block - run.value.shift))
}

// These extents' device blocks are now in the open batch, and every other is as it was.
spec fn has_retired_extents(was: Retired, now: Retired, extents: [Run<Placement>]) -> Bool {
  now.open_batch == was.open_batch and every block: Int {
    now.batch(block)
      == if has_device_block(extents, block) { some(now.open_batch) } else { was.batch(block) }
  }
}

spec fn are_extents_of(files: Files, id: FileId, extents: [Run<Placement>]) -> Bool {
  is_tidy(extents)
    and (every run in extents {
      every block in run.span.start..run.span.end { placed(files, id, block) == run.value }
    })
    and every block: Int {
      placed(files, id, block) is none or extents.any(run => run.span.has(block))
    }
}

// A file's extents don't overlap on the device, so each of its blocks is retired just once.
proof fn next_extent_is_held(
  files: Files,
  space: Space,
  old_retired: Retired,
  retired: Retired,
  id: FileId,
  extents: [Run<Placement>],
  i: Int,
) {
  require is_unshared(files, space.whole), is_accounted(files, space, old_retired)
  require are_extents_of(files, id, extents), 0 <= i < extents.size
  require has_retired_extents(old_retired, retired, extents[..i])

  spec run = extents[i]

  claim every block in run.span.start + run.value.shift..run.span.end + run.value.shift {
    retired.batch(block) is none
  }

  extent_is_held(files, space, old_retired, id, run.span, run.value)
  prove every j in 0..i {
    every block in run.span.start + run.value.shift..run.span.end + run.value.shift {
      not extents[j].span.has(block - extents[j].value.shift)
    }
  } by {
    prove is_at(files, id, block - run.value.shift, block)
    prove not extents[j].span.has(block - extents[j].value.shift)
      or is_at(files, id, block - extents[j].value.shift, block)
  }
}

proof fn file_retired(
  was: Files,
  now: Files,
  space: Space,
  old_retired: Retired,
  retired: Retired,
  id: FileId,
  extents: [Run<Placement>],
) {
  require is_unshared(was, space.whole), is_accounted(was, space, old_retired)
  require are_extents_of(was, id, extents)
  require has_retired_extents(old_retired, retired, extents), retired.has_forgotten(old_retired, id)
  require every other: FileId {
    every block: Int {
      placed(now, other, block) == if other == id { none } else { placed(was, other, block) }
    }
  }

  claim is_unshared(now, space.whole), is_accounted(now, space, retired)

  prove every run in extents {
    every block: Int {
      if run.span.has(block - run.value.shift) { is_at(was, id, block - run.value.shift, block) }
    }
  }

  prove every block: Int {
    has_device_block(extents, block) or is_owned(now, block) == is_owned(was, block)
  }
}
