// Lines a word's parts up with its spelling, to find what happened at each join.
//
// src/search.stet finds the cheapest way to do that, but the cheapest can mislead a reader. So this
// module corrects it, in this order:
// 1. If dropping one suffix is the only exception that the word needs, that's made as cheap as a
//    regular change, and steps 2 and 3 are left out.
// 2. Known prefix changes are pinned, so that no exception takes them in.
// 3. A part that two exceptions would rewrite has its first letter pinned, if the word has it.
// 4. Any two exceptions that still rewrite one part are merged.
//
// To pin a part is to say where in the spelling it has to begin. After any new pin, the search runs
// again, and the corrections go on from step 2.
must only panic explicitly

part proofs/alignment

import ./changes { Edit, Join }
import ./dropping
import ./search { Constraints, Kept, Pins, are_all_kept, are_kept }

// For each join, its edit and the byte of the spelling at which that ends.
pub data Alignment { edits: List<Edit>, ends: List<Int> }

// `joins[i]` is between `parts[i]` and `parts[i + 1]`. The last part may be empty, to give the word
// a join at its end. See `closed_end_join`.
pub fn align(parts: [Text], joins: [Join], spelling: Str) -> Alignment {
  require joins.size > 0, parts.size == joins.size + 1
  claim result.edits.size == joins.size and result.ends.size == joins.size
  claim changes.spelled_by(parts, result.edits, parts.size) == spelling.bytes
  claim every at, end in result.ends {
    changes.spelled_by(parts, result.edits, at + 1)?.size == end and end <= spelling.size
  }

  // If a part loses letters at both ends, the change after it is regular.
  claim every at in 1..joins.size {
    if result.edits[at - 1].cut_after != "" and result.edits[at].cut_before != "" {
      is_regular(joins[at], result.edits[at])
    }
  }

  var cheap_edits = joins.map(join => join.regular_changes().map(change => change.letters))
  var kept = if dropping.find(parts, joins, cheap_edits, spelling) is some((at, drop)) {
    cheap_edits[at].push(drop)
    search.cheapest(parts, cheap_edits, spelling, constraints(parts, Map()))
  } else {
    search_with_pins(parts, joins, cheap_edits, spelling)
  }

  merge_rewrites(edit kept, parts, joins, spelling)
  edits = List.filled_by(joins.size, at => edit_at(at, kept, parts, spelling))
  proof gaps_spell(parts, spelling, kept, edits, joins.size)
  prove every at in 0..joins.size {
    changes.spelled_by(parts, edits, at + 1)?.size == kept[at + 1].spelled_start
  }

  Alignment { edits, ends: kept[1..].map(next => next.spelled_start) }
}

// The letters that the cheapest walk keeps, once nothing more needs to be pinned.
fn search_with_pins(
  parts: [Text],
  joins: [Join],
  cheap_edits: [List<Edit>],
  spelling: Str,
) -> List<Kept> {
  proved require joins.size > 0, parts.size == joins.size + 1, cheap_edits.size == joins.size
  claim are_all_kept(result, parts, spelling)

  // A pin is never moved, so there are no more rounds than parts.
  var pins = Map<Int, Int>()
  loop {
    kept = search.cheapest(parts, cheap_edits, spelling, constraints(parts, pins))
    if not has_exception(kept, parts, joins, spelling) { return kept }
    if pin_changed_prefixes(edit pins, joins, kept, spelling) { continue }
    if pin_first_letters(edit pins, parts, joins, kept, spelling) { continue }
    return kept
  }
}

fn constraints(parts: [Text], pins: Pins) -> Constraints {
  Constraints { pins, closed_join: closed_end_join(parts, pins) }
}

// `Word.new` may put an empty part after a base with no suffix, so that a mark can follow the base.
// An exception only goes there if it can't go before the base: when the base is the first part, as
// in "mice = mouse", or is pinned, as in "effect = ex- fact". Otherwise this returns that join.
fn closed_end_join(parts: [Text], pins: Pins) -> Int? {
  if parts.last() != some("") { return none }
  base_at = parts.size - 2
  if base_at > 0 and not pins.has(base_at) { base_at } else { none }
}

// All that lies between the letters kept from the two parts at this join.
fn edit_at(join: Int, kept: [Kept], parts: [Text], spelling: Str) -> Edit {
  proved require 0 <= join < kept.size - 1, are_kept(kept, parts, spelling)

  Edit {
    cut_before: parts[join][kept[join].end..],
    added: spelling[kept[join].spelled_end..kept[join + 1].spelled_start],
    cut_after: parts[join + 1][..kept[join + 1].start],
  }
}

fn is_regular(join: Join, letters: Edit) -> Bool { join.classify(letters).kind != :exception }

fn has_exception(kept: [Kept], parts: [Text], joins: [Join], spelling: Str) -> Bool {
  proved require parts.size == joins.size + 1, are_all_kept(kept, parts, spelling)

  for at, join in joins {
    if not is_regular(join, edit_at(at, kept, parts, spelling)) { return true }
  }

  false
}

// A known prefix change keeps its own mark, so "effect" has x → f, and then "fact → fect". The
// prefix and the next part are pinned, which leaves just that change between them. Returns whether
// there's a new pin.
fn pin_changed_prefixes(edit pins: Pins, joins: [Join], kept: [Kept], spelling: Str) -> Bool {
  proved require kept.size == joins.size + 1

  // `earliest` is where the prefixes so far end.
  var earliest = 0, has_new_pin = false
  for at, join in joins {
    if join.side != :prefix { break }

    // If the prefix isn't here, an exception may add letters before it.
    plain_end = end_if_unchanged(join.before, spelling, earliest)
    can_be_later = at > 0 and not pins.has(at) and plain_end is none
    shown = changes.find_changed_prefix(join.before, spelling).first_where(extent => {
      is_in_gap = earliest < extent.start and extent.end <= kept[at + 1].spelled_start
      extent.start == earliest or (can_be_later and is_in_gap)
    })

    if shown is some(extent) and not pins.has(at + 1) {
      pins[at] = extent.start
      pins[at + 1] = extent.end
      has_new_pin = true
    }

    earliest = pins.get(at + 1) else plain_end else kept[at].spelled_end
  }

  has_new_pin
}

// Where these letters end in the spelling. It's none unless the spelling has them at `start`.
fn end_if_unchanged(letters: Str, spelling: Str, start: Int) -> Int? {
  rest = try spelling.bytes.slice(start, spelling.size)
  if rest.starts_with(letters) { start + letters.size } else { none }
}

// Two exceptions that each rewrite one end of a part would disagree, as "nounce → nunce" and
// "nounce → nounci" do. Steps 3 and 4 both prevent that, and neither is enough alone.
//
// A pin gives better marks, since the search then knows which letters are the part's. Merging only
// guesses, and would give `enunciate = ex- nounce -ate` the marks "ex → en" and "nounce → unci".
// But a part that loses its first letter can't be pinned, and the search may have to break a pin.
// So it's merging that makes the rule always hold.
fn is_rewritten_twice(at: Int, kept: [Kept], parts: [Text], joins: [Join], spelling: Str) -> Bool {
  proved require 0 < at < joins.size,
    parts.size == joins.size + 1,
    are_all_kept(kept, parts, spelling)

  kept[at].start > 0
    and kept[at].end < parts[at].size
    and not is_regular(joins[at], edit_at(at, kept, parts, spelling))
}

// If the first of two such exceptions leaves the part's first letter in the word, that's pinned,
// and the exception after the part takes both changes. Returns whether there's a new pin.
fn pin_first_letters(
  edit pins: Pins,
  parts: [Text],
  joins: [Join],
  kept: [Kept],
  spelling: Str,
) -> Bool {
  proved require parts.size == joins.size + 1, are_all_kept(kept, parts, spelling)

  var has_new_pin = false
  for at in 1..joins.size {
    if pins.has(at) or not is_rewritten_twice(at, kept, parts, joins, spelling) { continue }

    first_letter = parts[at].chars.first()
    for place in kept[at - 1].spelled_end..=kept[at].spelled_start {
      if spelling.slice(place, spelling.size)?.chars.first() == first_letter {
        pins[at] = place
        has_new_pin = true
        break
      }
    }
  }

  has_new_pin
}

// Any part that's still rewritten twice keeps no letters, so the exception after it replaces it
// whole, as in "stingue → tinct". That may leave the join before it regular, so this works from the
// word's end.
fn merge_rewrites(edit kept: List<Kept>, parts: [Text], joins: [Join], spelling: Str) {
  proved require parts.size == joins.size + 1, are_all_kept(kept, parts, spelling)
  claim are_all_kept(kept, parts, spelling)
  claim every at in 1..joins.size { not is_rewritten_twice(at, kept, parts, joins, spelling) }

  for at in reverse 1..joins.size {
    invariant are_all_kept(kept, parts, spelling)
    invariant every done in at..joins.size {
      not is_rewritten_twice(done, kept, parts, joins, spelling)
    }

    if not is_rewritten_twice(at, kept, parts, joins, spelling) { continue }
    before = edit_at(at - 1, kept, parts, spelling)
    start = kept[at - 1].spelled_end + bytes_left_at(joins[at - 1], before)
    kept[at] = Kept { start: 0, end: 0, spelled_start: start, spelled_end: start }
  }
}

// How much of what this edit adds stays at the join, when the next part takes the rest. That's what
// a known pattern would add, or else a letter for each one that the part before the join loses.
fn bytes_left_at(join: Join, letters: Edit) -> Int {
  claim letters.added.is_boundary(result)

  Edit { cut_before, added, .. } = letters
  ends = search.letter_boundaries(added)
  known_end = ends.last_where(end => is_regular(join, Edit { cut_before, added: added[..end] }))
  known_end else ends.get(cut_before.char_count()) else added.size
}
