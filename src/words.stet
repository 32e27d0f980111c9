// A word whose spelling changes have been worked out.
must only panic explicitly

part proofs/words

import ./alignment { Alignment }
import ./changes { Change, Edit, Join, is_classed_at, is_prefix_classed, letter_at }
import ./entries { Entry }

// A prefix or a suffix, with the change at its join on the side nearer the base.
pub data Affix { letters: Text, change: Change }

// The affixes on one side of a base, from the base outward.
pub type Chain = List<Affix>

pub type Word {
  pub readonly spelling: Text,
  pub readonly prefixes: Chain,
  pub readonly base: Text,
  pub readonly suffixes: Chain,
}
  // Applying the marked changes to the parts reproduces the spelling exactly.
  claim spell(@prefixes, @base, @suffixes) == @spelling.bytes

  // Each change is classed at its own join: on its side of the base, and between its own parts.
  claim are_classed(@spelling, @prefixes, @base, @suffixes)

  // No part is rewritten by two exceptions.
  claim rewrite_parts_once(@prefixes.reversed() + @suffixes)

spec fn spell(prefixes: [Affix], base: Text, suffixes: [Affix]) -> [u8]? {
  opaque
  spell_first(prefixes, base, suffixes, prefixes.size + 1 + suffixes.size)
}

// What the first `count` parts spell, in reading order.
spec fn spell_first(prefixes: [Affix], base: Text, suffixes: [Affix], count: Int) -> [u8]? {
  leading = prefixes.reversed()
  parts = leading.map(affix => affix.letters) + [base] + suffixes.map(affix => affix.letters)
  changes.spelled_by(parts, (leading + suffixes).map(affix => affix.change.letters), count)
}

spec fn are_classed(spelling: Str, prefixes: [Affix], base: Text, suffixes: [Affix]) -> Bool {
  at_prefixes = every depth, affix in prefixes {
    inner: Str = if depth == 0 { base } else { prefixes[depth - 1].letters }
    join = Join { side: :prefix, before: affix.letters, after: inner }
    spell_first(prefixes, base, suffixes, prefixes.size - depth) is some(so_far)
      and so_far.size <= spelling.size
      and is_prefix_classed(join, letter_at(spelling, so_far.size), affix.change)
  }

  at_suffixes = every depth, affix in suffixes {
    inner: Str = if depth == 0 { base } else { suffixes[depth - 1].letters }
    is_classed_at(Join { side: :suffix, before: inner, after: affix.letters }, affix.change)
  }

  at_prefixes and at_suffixes
}

// The affixes are in reading order, so a part lies between each one's change and the next one's.
spec fn rewrite_parts_once(affixes: [Affix]) -> Bool {
  every at in 1..affixes.size {
    before = affixes[at - 1].change
    after = affixes[at].change
    is_rewritten_before = before.kind == :exception and before.letters.cut_after != ""
    is_rewritten_after = after.kind == :exception and after.letters.cut_before != ""
    not (is_rewritten_before and is_rewritten_after)
  }
}

pub fn Word.new(entry: Entry) -> Word {
  // The word is the one that was entered, with the same parts in the same places.
  claim result.spelling == entry.spelling and result.base == entry.base
  claim result.prefixes.map(affix => affix.letters) == entry.prefixes.reversed()

  // A change that's marked at the word's end has a suffix with no letters, so that there's a join.
  claim result.suffixes.map(affix => affix.letters) == entry.suffixes
    or (entry.suffixes.is_empty()
      and result.suffixes is [last]
      and last.letters == ""
      and last.change.kind != :plain)

  if entry.prefixes.is_empty() and entry.suffixes.is_empty() and entry.spelling == entry.base {
    return Word { spelling: entry.spelling, prefixes: [], base: entry.base, suffixes: [] }
  }

  has_end_join = may_end_in_mark(entry)
  parts = if has_end_join { entry.parts() + [""] } else { entry.parts() }
  base_at = entry.prefixes.size
  joins = List.filled_by(parts.size - 1, i => Join {
    side: if i < base_at { :prefix } else { :suffix },
    before: parts[i],
    after: parts[i + 1],
  })

  Alignment { edits, ends } = alignment.align(parts, joins, entry.spelling)
  is_end_unused = has_end_join and edits[base_at] == Edit {}
  count = if is_end_unused { base_at } else { joins.size }
  affixes = List.filled_by(count, i => if i < base_at {
    next_letter = letter_at(entry.spelling, ends[i])
    Affix { letters: parts[i], change: joins[i].classify_prefix(next_letter, edits[i]) }
  } else {
    Affix { letters: parts[i + 1], change: joins[i].classify(edits[i]) }
  })

  prefixes = affixes[..base_at].reversed()
  suffixes = copy affixes[base_at..]
  prove prefixes.reversed() + suffixes == affixes
  prove affixes.map(affix => affix.change.letters) == edits[..count]
  prove prefixes.reversed().map(affix => affix.letters)
      + [entry.base]
      + suffixes.map(affix => affix.letters)
    == parts[..count + 1]
  prove every first in 0..=count + 1 {
    spell_first(prefixes, entry.base, suffixes, first) == changes.spelled_by(parts, edits, first)
  }

  prove changes.spelled_by(parts, edits, count + 1) == entry.spelling.bytes
  Word { spelling: entry.spelling, prefixes, base: entry.base, suffixes }
}

// A change inside the base has to follow it if there's no join before it, as in "mice = mouse", or
// if a known prefix change has that join, as in "effect = ex- fact".
fn may_end_in_mark(entry: Entry) -> Bool {
  if not entry.suffixes.is_empty() { return false }
  prefix = entry.prefixes.last() else return true
  not changes.find_changed_prefix(prefix, entry.spelling).is_empty()
}

pub type Role = prefix | base | suffix | added

// What's left of one part in the finished word, or the letters that a change added.
pub data Run { role: Role, letters: Text }

spec fn letters_in(runs: [Run]) -> [u8] { runs.flat_map(run => run.letters.bytes) }

// Returns none if a change cuts letters that its part doesn't have.
fn apply_changes(prefixes: [Affix], base: Text, suffixes: [Affix]) -> List<Run>? {
  claim if result is some(runs) { spell(prefixes, base, suffixes) == letters_in(runs) }
  claim if spell(prefixes, base, suffixes) is not none { result is not none }

  leading = prefixes.reversed()
  edits = (leading + suffixes).map(affix => affix.change.letters)
  parts = leading.map(affix => Run { role: :prefix, letters: affix.letters })
    + [Run { role: :base, letters: base }]
    + suffixes.map(affix => Run { role: :suffix, letters: affix.letters })

  spec texts = leading.map(affix => affix.letters) + [base] + suffixes.map(affix => affix.letters)
  prove texts.size == parts.size and every i, part in parts { texts[i] == part.letters }
  prove spell(prefixes, base, suffixes) == changes.spelled_by(texts, edits, texts.size)

  var runs = List<Run>(), previous = Edit {}
  for i, part in parts {
    invariant previous == (edits.get(i - 1) else Edit {})
    invariant changes.spelled_by(texts, edits, i) == letters_in(runs)

    next = edits.get(i) else Edit {}
    proof a_misfit_spells_nothing(texts, edits, i + 1, texts.size)
    proof utf8_match(part.letters, previous.cut_after, 0)
    rest = try part.letters.strip_prefix(previous.cut_after)
    proof utf8_match(rest, next.cut_before, rest.size - next.cut_before.size)
    runs.push(Run { role: part.role, letters: try rest.strip_suffix(next.cut_before) })
    runs.push(Run { role: :added, letters: next.added })
    previous = next
  }

  proof empty_runs_add_nothing(runs)
  runs.filter(run => not run.letters.is_empty())
}

// The spelling, divided by where its letters came from.
pub fn Word.runs(self) -> List<Run> {
  claim letters_in(result) == @spelling.bytes

  apply_changes(@prefixes, @base, @suffixes) else never
}

// The suffixes by which a family is sorted and split. The mark at the end of "effect = ex- fact"
// isn't one, so that word stays with "artifact". But "mice = mouse" has an ending of its own.
pub fn Word.ending(self) -> [Affix] {
  has_only_a_mark = @suffixes is [only] and only.letters.is_empty()
  if has_only_a_mark and not @prefixes.is_empty() { @suffixes[..0] } else { @suffixes }
}

pub fn Word.has_exception(self) -> Bool {
  (@prefixes + @suffixes).any(affix => affix.change.kind == :exception)
}
