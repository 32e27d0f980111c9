// What a walk is, and why the search always finds one.
//
// A walk only stays in a part by keeping letters that the part and the spelling share.
part of search

// There's no join after the last part, so no exception can be there.
spec fn is_inside(place: Place, parts: [Text], spelling: Str) -> Bool {
  0 <= place.part < parts.size and spelling.is_boundary(place.spelled) and match place.offset {
    some(offset) => parts[place.part].is_boundary(offset)
    none => place.part < parts.size - 1
  }
}

spec fn is_move(from: Place, to: Place, parts: [Text], spelling: Str) -> Bool {
  if not is_inside(from, parts, spelling) or not is_inside(to, parts, spelling) { return false }
  if to.spelled < from.spelled { return false }
  end = to.offset else return to.part == from.part
  if to.part != from.part { return to.part == from.part + 1 }
  start = from.offset else return false
  start <= end and parts[to.part].bytes[start..end] == spelling.bytes[from.spelled..to.spelled]
}

spec fn is_start(place: Place) -> Bool {
  place.part == 0 and place.offset == some(0) and place.spelled == 0
}

spec fn is_goal(place: Place, parts: [Text], spelling: Str) -> Bool {
  place.part == parts.size - 1
    and parts.size > 0
    and place.offset == some(parts[place.part].size)
    and place.spelled == spelling.size
}

// How far on a place is, or -1 if it may be a dead end. Before the last part, an exception can
// always take a walk further.
spec fn progress(place: Place, parts: [Text], spelling: Str) -> Int {
  if place.part >= parts.size - 1 and not is_goal(place, parts, spelling) { return -1 }
  2 * place.part + Int(place.offset is none) + place.spelled
}

spec fn is_step(from: Place?, to: Place, parts: [Text], spelling: Str) -> Bool {
  if from is some(place) { is_move(place, to, parts, spelling) } else { is_start(to) }
}

spec fn are_steps(
  steps: [Step],
  came_from: Map<Place, Place?>,
  parts: [Text],
  spelling: Str,
) -> Bool {
  every step in steps {
    is_step(step.from, step.to, parts, spelling)
      and (step.from is not some(from) or came_from.has(from))
  }
}

spec fn leads_back(came_from: Map<Place, Place?>, parts: [Text], spelling: Str) -> Bool {
  every to, from in came_from {
    is_step(from, to, parts, spelling) and (from is not some(place) or came_from.has(place))
  }
}

spec fn is_walk(walk: [Place], parts: [Text], spelling: Str) -> Bool {
  walk.size > 0
    and is_start(walk[0])
    and is_goal(walk[walk.size - 1], parts, spelling)
    and every at in 1..walk.size { is_move(walk[at - 1], walk[at], parts, spelling) }
}

// Whether these letters of the part are in the spelling, where `kept` says that they are.
spec fn is_kept(kept: Kept, part: Str, spelling: Str) -> Bool {
  0 <= kept.start <= kept.end <= part.size
    and 0 <= kept.spelled_start <= kept.spelled_end <= spelling.size
    and part.is_boundary(kept.start)
    and part.is_boundary(kept.end)
    and spelling.is_boundary(kept.spelled_start)
    and spelling.is_boundary(kept.spelled_end)
    and part.bytes[kept.start..kept.end] == spelling.bytes[kept.spelled_start..kept.spelled_end]
}

pub spec fn are_kept(kept: [Kept], parts: [Text], spelling: Str) -> Bool {
  kept.size <= parts.size
    and (kept.size == 0 or (kept[0].start == 0 and kept[0].spelled_start == 0))
    and (every at in 0..kept.size { is_kept(kept[at], parts[at], spelling) })
    and (every at in 1..kept.size { kept[at - 1].spelled_end <= kept[at].spelled_start })
}

// Whether they reach to the end of the last part, and of the spelling.
pub spec fn are_all_kept(kept: [Kept], parts: [Text], spelling: Str) -> Bool {
  are_kept(kept, parts, spelling)
    and kept.size == parts.size
    and parts.size > 0
    and kept[parts.size - 1].end == parts[parts.size - 1].size
    and kept[parts.size - 1].spelled_end == spelling.size
}

// Whether `kept` records a walk as far as this place.
spec fn has_reached(kept: [Kept], place: Place) -> Bool {
  if place.part < 0 or kept.size != place.part + 1 { return false }
  last = kept[place.part]
  match place.offset {
    some(offset) => last.end == offset and last.spelled_end == place.spelled
    none => last.spelled_end <= place.spelled
  }
}
