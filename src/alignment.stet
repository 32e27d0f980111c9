// Lines a word's parts up with its spelling, to find what happened at each join.
//
// It's a search for the cheapest way to walk through the parts and the spelling together. Keeping a
// letter is free, a regular change is cheap, and an exception, which can explain anything, is dear.
// But if dropping one suffix is the only exception that a word needs, that's as cheap as a regular
// change.
//
// If the cheapest walk would mislead a reader, some parts are pinned to the places in the spelling
// where they have to begin, and the search runs again. Last, any two exceptions that still rewrite
// the same part are made one.
must only panic explicitly

part proofs/alignment

import ./changes { Edit, Join }
import ./dropping

// Costs are compared by their first field, and each later one only breaks a tie.
data Cost {
  // A pin is a cost and not a wall, so there's always a walk.
  broken_pins: Int = 0,

  // The bytes that exceptions cut or add. As this comes before the counts, a regular word gets no
  // exception, and changes at two joins aren't run together to save a mark.
  touched: Int = 0,
  exceptions: Int = 0,

  // The bytes cut after a join, so that "fully" loses the l of "full" and not of "ly".
  cut_after: Int = 0,
  regular_changes: Int = 0,
}

Cost is Ordered

fn Cost.plus(self, other: Cost) -> Cost? {
  Cost {
    broken_pins: try @broken_pins.checked_add(other.broken_pins),
    touched: try @touched.checked_add(other.touched),
    exceptions: try @exceptions.checked_add(other.exceptions),
    cut_after: try @cut_after.checked_add(other.cut_after),
    regular_changes: try @regular_changes.checked_add(other.regular_changes),
  }
}

// How far the walk has got, in bytes. `offset` is in the part, and is none within an exception at
// the join after the part. `spelled` is in the spelling.
data Place { part: Int, offset: Int?, spelled: Int }

data Step { cost: Cost, from: Place?, to: Place }

// The letters of one part that are still there in the spelling.
data Kept { start: Int, end: Int, spelled_start: Int, spelled_end: Int }

// For each part that's pinned, the byte of the spelling at which its first letter has to be.
type Pins = Map<Int, Int>

// For each join, its edit and the byte of the spelling at which that ends.
pub data Alignment { edits: List<Edit>, ends: List<Int> }

// `joins[i]` is between `parts[i]` and `parts[i + 1]`.
pub fn align(parts: [Text], joins: [Join], spelling: Str) -> Alignment {
  require joins.size > 0, parts.size == joins.size + 1
  claim result.edits.size == joins.size and result.ends.size == joins.size
  claim changes.spelled_by(parts, result.edits, parts.size) == spelling.bytes
  claim every at, end in result.ends {
    changes.spelled_by(parts, result.edits, at + 1)?.size == end and end <= spelling.size
  }

  // If a part loses letters at both ends, the change after it is regular.
  claim every at in 1..joins.size {
    if result.edits[at - 1].cut_after != "" and result.edits[at].cut_before != "" {
      is_regular(joins[at], result.edits[at])
    }
  }

  var kept = search(parts, joins, spelling)
  merge_rewrites(edit kept, parts, joins, spelling)
  edits = List.filled_by(joins.size, at => edit_at(at, kept, parts, spelling))
  proof gaps_spell(parts, spelling, kept, edits, joins.size)
  prove every at in 0..joins.size {
    changes.spelled_by(parts, edits, at + 1)?.size == kept[at + 1].spelled_start
  }

  Alignment { edits, ends: kept[1..].map(next => next.spelled_start) }
}

// The letters that the cheapest walk keeps, once nothing more needs to be pinned.
fn search(parts: [Text], joins: [Join], spelling: Str) -> List<Kept> {
  proved require joins.size > 0, parts.size == joins.size + 1
  claim are_all_kept(result, parts, spelling)

  var cheap_edits = joins.map(join => join.regular_changes().map(change => change.letters))
  drop = dropping.find(parts, joins, cheap_edits, spelling)
  if drop is some((at, letters)) { cheap_edits[at].push(letters) }

  // A pin is never moved, so there are no more rounds than parts.
  var pins = Map<Int, Int>()
  loop {
    kept = kept_letters(cheapest_walk(parts, cheap_edits, spelling, pins), parts, spelling)
    pin_count = pins.size
    regular =
      List.filled_by(joins.size, at => is_regular(joins[at], edit_at(at, kept, parts, spelling)))
    if drop is none and regular.has(false) {
      pin_changed_prefixes(edit pins, joins, kept, spelling)
      if pins.size == pin_count { pin_first_letters(edit pins, parts, joins, kept, spelling) }
    }

    if pins.size == pin_count { return kept }
  }
}

// All that lies between the letters kept from the two parts at this join.
fn edit_at(join: Int, kept: [Kept], parts: [Text], spelling: Str) -> Edit {
  proved require 0 <= join < kept.size - 1, are_kept(kept, parts, spelling)

  Edit {
    cut_before: parts[join][kept[join].end..],
    added: spelling[kept[join].spelled_end..kept[join + 1].spelled_start],
    cut_after: parts[join + 1][..kept[join + 1].start],
  }
}

// A known prefix change keeps its own mark, so "effect" has x → f, and then "fact → fect". The
// prefix and the next part are pinned, which leaves just that change between them.
fn pin_changed_prefixes(edit pins: Pins, joins: [Join], kept: [Kept], spelling: Str) {
  proved require kept.size == joins.size + 1

  // This is where the prefixes so far end.
  var earliest = 0
  for at, join in joins {
    if join.side != :prefix { break }

    // If the prefix isn't here, an exception may add letters before it.
    plain_end = end_of(join.before, spelling, earliest)
    can_be_later = at > 0 and not pins.has(at) and plain_end is none
    shown = changes.find_changed_prefix(join.before, spelling).first_where(extent => {
      is_in_gap = earliest < extent.start and extent.end <= kept[at + 1].spelled_start
      extent.start == earliest or (can_be_later and is_in_gap)
    })

    if shown is some(extent) and not pins.has(at + 1) {
      pins[at] = extent.start
      pins[at + 1] = extent.end
    }

    earliest = pins.get(at + 1) else plain_end else kept[at].spelled_end
  }
}

// Returns none unless the spelling has these letters here.
fn end_of(letters: Str, spelling: Str, start: Int) -> Int? {
  rest = try spelling.bytes.slice(start, spelling.size)
  if rest.starts_with(letters) { start + letters.size } else { none }
}

// Two exceptions that each rewrite one end of a part would disagree, as "nounce → nunce" and
// "nounce → nounci" do.
fn is_rewritten_twice(at: Int, kept: [Kept], parts: [Text], joins: [Join], spelling: Str) -> Bool {
  proved require 0 < at < joins.size,
    parts.size == joins.size + 1,
    are_all_kept(kept, parts, spelling)

  kept[at].start > 0
    and kept[at].end < parts[at].size
    and not is_regular(joins[at], edit_at(at, kept, parts, spelling))
}

fn is_regular(join: Join, letters: Edit) -> Bool { join.classify(letters).kind != :exception }

// If the first of two such exceptions leaves the part's first letter in the word, that's pinned,
// and the exception after the part takes both changes.
fn pin_first_letters(edit pins: Pins, parts: [Text], joins: [Join], kept: [Kept], spelling: Str) {
  proved require parts.size == joins.size + 1, are_all_kept(kept, parts, spelling)

  for at in 1..joins.size {
    if pins.has(at) or not is_rewritten_twice(at, kept, parts, joins, spelling) { continue }

    first_letter = parts[at].chars.first()
    for place in kept[at - 1].spelled_end..=kept[at].spelled_start {
      if spelling.slice(place, spelling.size)?.chars.first() == first_letter {
        pins[at] = place
        break
      }
    }
  }
}

// Any part that's still rewritten twice keeps no letters, so the exception after it replaces it
// whole, as in "stingue → tinct". That may leave the join before it regular, so this works from the
// word's end.
fn merge_rewrites(edit kept: List<Kept>, parts: [Text], joins: [Join], spelling: Str) {
  proved require parts.size == joins.size + 1, are_all_kept(kept, parts, spelling)
  claim are_all_kept(kept, parts, spelling)
  claim every at in 1..joins.size { not is_rewritten_twice(at, kept, parts, joins, spelling) }

  for at in reverse 1..joins.size {
    invariant are_all_kept(kept, parts, spelling)
    invariant every done in at..joins.size {
      not is_rewritten_twice(done, kept, parts, joins, spelling)
    }

    if not is_rewritten_twice(at, kept, parts, joins, spelling) { continue }
    before = edit_at(at - 1, kept, parts, spelling)
    start = kept[at - 1].spelled_end + bytes_left_at(joins[at - 1], before)
    kept[at] = Kept { start: 0, end: 0, spelled_start: start, spelled_end: start }
  }
}

// How much of what this edit adds stays at the join, when the next part takes the rest. That's what
// a known pattern would add, or else a letter for each one that the part before the join loses.
fn bytes_left_at(join: Join, letters: Edit) -> Int {
  claim letters.added.is_boundary(result)

  Edit { cut_before, added, .. } = letters
  ends = letter_boundaries(added)
  known_end = ends.last_where(end => is_regular(join, Edit { cut_before, added: added[..end] }))
  known_end else ends.get(cut_before.char_count()) else added.size
}

fn breaks_pin(from: Place, to: Place, parts: [Text], pins: Pins) -> Bool {
  if to.part != from.part {
    return pins.get(to.part) is some(spelled) and to != Place { part: to.part, offset: 0, spelled }
  }

  // An empty part stands for the word's end. A change only goes there if it can't go before its
  // part, which is so for the first part, and for one that's pinned.
  opens_exception = from.offset is not none and to.offset is none
  is_at_end = to.part == parts.size - 2 and parts.last() == some("")
  opens_exception and is_at_end and to.part > 0 and not pins.has(to.part)
}

// Dijkstra's algorithm. The graph is never built, since a regular word visits very little of it.
fn cheapest_walk(
  parts: [Text],
  cheap_edits: [List<Edit>],
  spelling: Str,
  pins: Pins,
) -> List<Place> {
  proved require cheap_edits.size > 0, parts.size == cheap_edits.size + 1
  claim is_walk(result, parts, spelling)

  last = parts.size - 1
  goal = Place { part: last, offset: parts[last].size, spelled: spelling.size }
  var came_from = Map<Place, Place?>(), queue = Heap<Step>()
  queue.push(
    Step { cost: Cost {}, from: none, to: Place { part: 0, offset: 0, spelled: 0 } },
    is_cheaper,
  )

  // The queue always holds a place that can reach the goal, and is further on than any seen so far.
  spec var furthest = -1
  while not came_from.has(goal) {
    invariant are_steps(queue.items(), came_from, parts, spelling)
    invariant leads_back(came_from, parts, spelling)
    invariant every seen, _ in came_from { progress(seen, parts, spelling) <= furthest }
    invariant furthest >= -1
    invariant came_from.has(goal)
      or any step in queue.items() { progress(step.to, parts, spelling) > furthest }

    step = queue.pop(is_cheaper) else never
    if came_from.has(step.to) { continue }
    came_from[step.to] = step.from
    spec furthest = max(furthest, progress(step.to, parts, spelling))
    onward = moves(step.to, parts, cheap_edits, spelling)
    for at, (cost, to) in onward {
      invariant are_steps(queue.items(), came_from, parts, spelling)
      invariant came_from.has(goal)
        or (any queued in queue.items() { progress(queued.to, parts, spelling) > furthest })
        or (any move in onward[at..] { progress(move.1, parts, spelling) > furthest })

      if not came_from.has(to) {
        broken_pins = Int(breaks_pin(step.to, to, parts, pins))
        total = step.cost.plus(Cost { ..cost, broken_pins })
          else panic("no word is long enough to cost this much")
        queue.push(Step { cost: total, from: step.to, to }, is_cheaper)
      }
    }
  }

  var walk: List<Place> = [goal], place = goal
  while came_from[place] is some(previous) {
    invariant came_from.has(place)
    invariant walk.size > 0 and walk[0] == goal and walk[walk.size - 1] == place
    invariant every at in 1..walk.size { is_move(walk[at], walk[at - 1], parts, spelling) }

    walk.push(previous)
    place = previous
  }

  walk.reversed()
}

fn is_cheaper(a: Step, b: Step) -> Bool { a.cost < b.cost }

// The places that are one move away, each with the cost of the move.
fn moves(
  from: Place,
  parts: [Text],
  cheap_edits: [List<Edit>],
  spelling: Str,
) -> List<(Cost, Place)> {
  proved require is_inside(from, parts, spelling), cheap_edits.size == parts.size - 1
  claim every move in result { is_move(from, move.1, parts, spelling) }
  claim if from.part < parts.size - 1 {
    any move in result {
      progress(move.1, parts, spelling) > progress(from, parts, spelling)
    }
  }

  Place { part, spelled, .. } = from
  unspelled = spelling[spelled..]
  next_letter = unspelled.chars.first()
  var found = List<(Cost, Place)>()

  // An exception can add another letter, or end anywhere in the next part.
  offset = from.offset else {
    if next_letter is some(letter) {
      size = letter.utf8_size()
      found.push((Cost { touched: size }, Place { ..from, spelled: spelled + size }))
    }

    cuts = letter_boundaries(parts[part + 1])
    for at, cut in cuts {
      // One of the moves gets further: a letter if any is left, or else the cut of a whole part.
      invariant if spelled < spelling.size or cuts[..at].has(parts[part + 1].size) {
        any move in found {
          progress(move.1, parts, spelling) > progress(from, parts, spelling)
        }
      }

      cost = Cost { touched: cut, cut_after: cut }
      found.push((cost, Place { part: part + 1, offset: cut, spelled }))
    }

    return found
  }

  rest = parts[part][offset..]
  if next_letter is some(letter) and rest.chars.first() == letter {
    size = letter.utf8_size()
    found.push((Cost {}, Place { part, offset: offset + size, spelled: spelled + size }))
  }

  // The last part has no join after it.
  edits = cheap_edits.get(part) else return found
  for letters in edits {
    Edit { cut_before, added, cut_after } = letters
    if rest == cut_before
        and unspelled.starts_with(added)
        and parts[part + 1].starts_with(cut_after) {
      proof utf8_match(spelling, added, spelled)
      proof utf8_match(parts[part + 1], cut_after, 0)
      cost = Cost { regular_changes: Int(letters != Edit {}) }
      found.push(
        (cost, Place { part: part + 1, offset: cut_after.size, spelled: spelled + added.size })
      )
    }
  }

  opening_cost = Cost { touched: rest.size, exceptions: 1 }
  found.push((opening_cost, Place { part, offset: none, spelled }))
  found
}

fn letter_boundaries(text: Str) -> List<Int> {
  claim every boundary in result { text.is_boundary(boundary) }
  claim result.has(text.size)

  var boundaries: List<Int> = [0], end = 0
  for letter in text.chars {
    invariant text.is_boundary(end) and _rest == text[end..] and boundaries.has(end)

    end += letter.utf8_size()
    boundaries.push(end)
  }

  boundaries
}

// A walk enters every part once, in order. `parts` and `spelling` are only for the claims.
fn kept_letters(walk: [Place], parts: [Text], spelling: Str) -> List<Kept> {
  proved require is_walk(walk, parts, spelling)
  claim are_all_kept(result, parts, spelling)

  var kept = List<Kept>()
  for at, place in walk {
    invariant if at == 0 { kept.is_empty() } else { has_reached(kept, walk[at - 1]) }

    offset = place.offset else continue
    if place.part == kept.size {
      kept.push(Kept {
        start: offset,
        end: offset,
        spelled_start: place.spelled,
        spelled_end: place.spelled,
      })
    } else {
      kept[place.part].end = offset
      kept[place.part].spelled_end = place.spelled
    }
  }

  kept
}
