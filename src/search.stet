// Finds the cheapest way to walk through a word's parts and its spelling together.
//
// Keeping a letter is free, and each join has some cheap edits, which the caller chooses. Any other
// change is an exception, which can explain anything, and is dear.
must only panic explicitly

part proofs/search

import ./changes { Edit }

// Costs are compared by their first field, and each later one only breaks a tie.
data Cost {
  // A constraint is a cost and not a wall, so there's always a walk.
  broken_constraints: Int = 0,

  // The bytes that exceptions cut or add. As this comes before the counts, a regular word gets no
  // exception, and changes at two joins aren't run together to save a mark.
  touched: Int = 0,
  exceptions: Int = 0,

  // The bytes cut after a join, so that "fully" loses the l of "full" and not of "ly".
  cut_after: Int = 0,

  // The cheap edits that are made, apart from plain joins.
  cheap_changes: Int = 0,
}

Cost is Ordered

fn Cost.plus(self, other: Cost) -> Cost? {
  Cost {
    broken_constraints: try @broken_constraints.checked_add(other.broken_constraints),
    touched: try @touched.checked_add(other.touched),
    exceptions: try @exceptions.checked_add(other.exceptions),
    cut_after: try @cut_after.checked_add(other.cut_after),
    cheap_changes: try @cheap_changes.checked_add(other.cheap_changes),
  }
}

// How far the walk has got, in bytes. `offset` is in the part, and is none within an exception at
// the join after the part. `spelled` is in the spelling.
data Place { part: Int, offset: Int?, spelled: Int }

data Step { cost: Cost, from: Place?, to: Place }

// The letters of one part that are still there in the spelling.
pub data Kept { start: Int, end: Int, spelled_start: Int, spelled_end: Int }

// For each part that's pinned, the byte of the spelling at which its first letter has to be.
pub type Pins = Map<Int, Int>

// What a walk obeys if it can. No exception may be at the closed join.
pub data Constraints { pins: Pins, closed_join: Int? }

// The letters of each part that the cheapest walk keeps. `cheap_edits[i]` are for the join between
// `parts[i]` and `parts[i + 1]`.
pub fn cheapest(
  parts: [Text],
  cheap_edits: [List<Edit>],
  spelling: Str,
  constraints: Constraints,
) -> List<Kept> {
  proved require cheap_edits.size > 0, parts.size == cheap_edits.size + 1
  claim are_all_kept(result, parts, spelling)

  kept_letters(cheapest_walk(parts, cheap_edits, spelling, constraints), parts, spelling)
}

fn Constraints.are_broken_by(self, from: Place, to: Place) -> Bool {
  if to.part != from.part { return breaks_pin(to, @pins) }
  @closed_join is some(join) and join == from.part and opens_exception(from, to)
}

// Whether a walk may not enter a part at this place.
fn breaks_pin(to: Place, pins: Pins) -> Bool {
  pins.get(to.part) is some(spelled) and to != Place { part: to.part, offset: 0, spelled }
}

fn opens_exception(from: Place, to: Place) -> Bool { from.offset is not none and to.offset is none }

// Dijkstra's algorithm. The graph is never built, since a regular word visits very little of it.
fn cheapest_walk(
  parts: [Text],
  cheap_edits: [List<Edit>],
  spelling: Str,
  constraints: Constraints,
) -> List<Place> {
  proved require cheap_edits.size > 0, parts.size == cheap_edits.size + 1
  claim is_walk(result, parts, spelling)

  last = parts.size - 1
  goal = Place { part: last, offset: parts[last].size, spelled: spelling.size }
  var came_from = Map<Place, Place?>(), queue = Heap<Step>()
  queue.push(
    Step { cost: Cost {}, from: none, to: Place { part: 0, offset: 0, spelled: 0 } },
    is_cheaper,
  )

  // The queue always holds a place that can reach the goal, and is further on than any seen so far.
  spec var furthest = -1
  while not came_from.has(goal) {
    invariant are_steps(queue.items(), came_from, parts, spelling)
    invariant leads_back(came_from, parts, spelling)
    invariant every seen, _ in came_from { progress(seen, parts, spelling) <= furthest }
    invariant furthest >= -1
    invariant came_from.has(goal)
      or any step in queue.items() { progress(step.to, parts, spelling) > furthest }

    step = queue.pop(is_cheaper) else never
    if came_from.has(step.to) { continue }
    came_from[step.to] = step.from
    spec furthest = max(furthest, progress(step.to, parts, spelling))
    onward = moves(step.to, parts, cheap_edits, spelling)
    for at, (cost, to) in onward {
      invariant are_steps(queue.items(), came_from, parts, spelling)
      invariant came_from.has(goal)
        or (any queued in queue.items() { progress(queued.to, parts, spelling) > furthest })
        or (any move in onward[at..] { progress(move.1, parts, spelling) > furthest })

      if not came_from.has(to) {
        broken_constraints = Int(constraints.are_broken_by(step.to, to))
        total = step.cost.plus(Cost { ..cost, broken_constraints })
          else panic("no word is long enough to cost this much")
        queue.push(Step { cost: total, from: step.to, to }, is_cheaper)
      }
    }
  }

  var walk: List<Place> = [goal], place = goal
  while came_from[place] is some(previous) {
    invariant came_from.has(place)
    invariant walk.size > 0 and walk[0] == goal and walk[walk.size - 1] == place
    invariant every at in 1..walk.size { is_move(walk[at], walk[at - 1], parts, spelling) }

    walk.push(previous)
    place = previous
  }

  walk.reversed()
}

fn is_cheaper(a: Step, b: Step) -> Bool { a.cost < b.cost }

// The places that are one move away, each with the cost of the move.
fn moves(
  from: Place,
  parts: [Text],
  cheap_edits: [List<Edit>],
  spelling: Str,
) -> List<(Cost, Place)> {
  proved require is_inside(from, parts, spelling), cheap_edits.size == parts.size - 1
  claim every move in result { is_move(from, move.1, parts, spelling) }
  claim if from.part < parts.size - 1 {
    any move in result {
      progress(move.1, parts, spelling) > progress(from, parts, spelling)
    }
  }

  Place { part, spelled, .. } = from
  unspelled = spelling[spelled..]
  next_letter = unspelled.chars.first()
  var found = List<(Cost, Place)>()

  // An exception can add another letter, or end anywhere in the next part.
  offset = from.offset else {
    if next_letter is some(letter) {
      size = letter.utf8_size()
      found.push((Cost { touched: size }, Place { ..from, spelled: spelled + size }))
    }

    cuts = letter_boundaries(parts[part + 1])
    for at, cut in cuts {
      // One of the moves gets further: a letter if any is left, or else the cut of a whole part.
      invariant if spelled < spelling.size or cuts[..at].has(parts[part + 1].size) {
        any move in found {
          progress(move.1, parts, spelling) > progress(from, parts, spelling)
        }
      }

      cost = Cost { touched: cut, cut_after: cut }
      found.push((cost, Place { part: part + 1, offset: cut, spelled }))
    }

    return found
  }

  rest = parts[part][offset..]
  if next_letter is some(letter) and rest.chars.first() == letter {
    size = letter.utf8_size()
    found.push((Cost {}, Place { part, offset: offset + size, spelled: spelled + size }))
  }

  // The last part has no join after it.
  edits = cheap_edits.get(part) else return found
  for letters in edits {
    Edit { cut_before, added, cut_after } = letters
    if rest == cut_before
        and unspelled.starts_with(added)
        and parts[part + 1].starts_with(cut_after) {
      proof utf8_match(spelling, added, spelled)
      proof utf8_match(parts[part + 1], cut_after, 0)
      cost = Cost { cheap_changes: Int(letters != Edit {}) }
      found.push(
        (cost, Place { part: part + 1, offset: cut_after.size, spelled: spelled + added.size })
      )
    }
  }

  opening_cost = Cost { touched: rest.size, exceptions: 1 }
  found.push((opening_cost, Place { part, offset: none, spelled }))
  found
}

pub fn letter_boundaries(text: Str) -> List<Int> {
  claim every boundary in result { text.is_boundary(boundary) }
  claim result.has(text.size)

  var boundaries: List<Int> = [0], end = 0
  for letter in text.chars {
    invariant text.is_boundary(end) and _rest == text[end..] and boundaries.has(end)

    end += letter.utf8_size()
    boundaries.push(end)
  }

  boundaries
}

// A walk enters every part once, in order. `parts` and `spelling` are only for the claims.
fn kept_letters(walk: [Place], parts: [Text], spelling: Str) -> List<Kept> {
  proved require is_walk(walk, parts, spelling)
  claim are_all_kept(result, parts, spelling)

  var kept = List<Kept>()
  for at, place in walk {
    invariant if at == 0 { kept.is_empty() } else { has_reached(kept, walk[at - 1]) }

    offset = place.offset else continue
    if place.part == kept.size {
      kept.push(Kept {
        start: offset,
        end: offset,
        spelled_start: place.spelled,
        spelled_end: place.spelled,
      })
    } else {
      kept[place.part].end = offset
      kept[place.part].spelled_end = place.spelled
    }
  }

  kept
}
