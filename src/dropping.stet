// Finds a suffix that leaves no trace in an otherwise regular word, as -is in "crises" does.
import ./changes { Edit, Join }

// The suffix is `parts[part]`. It's dropped at the join before it, or at the one after.
data Drop { part: Int, is_marked_after: Bool }

Drop is Ordered

spec fn is_at_a_join(drop: Drop, joins: [Join]) -> Bool {
  0 < drop.part <= joins.size - Int(drop.is_marked_after)
}

// Returns a join, and the edit there that drops the last suffix that would do. That's the join
// after the suffix, if either would serve. It's none if no suffix would do, or if the word is
// regular. `regular_edits[i]` are those that the patterns allow at `joins[i]`.
pub fn find(
  parts: [Text],
  joins: [Join],
  regular_edits: [List<Edit>],
  spelling: Str,
) -> (Int, Edit)? {
  proved require parts.size == joins.size + 1, regular_edits.size == joins.size
  claim if result is some((at, _)) { 0 <= at < joins.size }

  // The bytes of the spelling at which this part can begin: after regular joins alone, after those
  // if the last is plain, and after a drop.
  var regular = Set.of([0]), after_plain = List<Int>(), after_drop = Map<Int, Drop>()
  plain: List<Edit> = [Edit {}]
  for at, part in parts {
    invariant every _, drop in after_drop { is_at_a_join(drop, joins) }

    edits = regular_edits.get(at) else plain

    // Of the drops that lead to one place, the last is kept.
    var onward = Map<Int, Drop>()
    for start, drop in after_drop {
      for end in ends_after_edits(part, start, edits, spelling) {
        if onward.get(end) is not some(other) or other < drop { onward[end] = drop }
      }
    }

    is_suffix = at > 0 and joins[at - 1].side == :suffix and not part.is_empty()
    if is_suffix {
      for end in after_plain.flat_map(start => ends_after_edits("", start, edits, spelling)) {
        onward[end] = Drop { part: at, is_marked_after: false }
      }

      if at < joins.size {
        for start in regular { onward[start] = Drop { part: at, is_marked_after: true } }
      }
    }

    after_drop = onward
    starts = regular.keys()
    after_plain = starts.flat_map(start => ends_after_edits(part, start, plain, spelling))
    regular = Set.of(starts.flat_map(start => ends_after_edits(part, start, edits, spelling)))
  }

  if regular.has(spelling.size) { return none }
  Drop { part, is_marked_after } = try after_drop.get(spelling.size)
  if is_marked_after {
    (part, Edit { cut_before: parts[part] })
  } else {
    (part - 1, Edit { cut_after: parts[part] })
  }
}

// Where these letters end in the spelling, with each edit after them that the spelling shows.
fn ends_after_edits(letters: Str, start: Int, edits: [Edit], spelling: Str) -> List<Int> {
  edits.filter_map(change => {
    kept = try letters.strip_suffix(change.cut_before)
    unspelled = try spelling.bytes.slice(start, spelling.size)
    rest = try unspelled.strip_prefix(kept)?.strip_prefix(change.added)
    some(spelling.size - rest.size)
  })
}
