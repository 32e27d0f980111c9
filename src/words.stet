// A word whose spelling changes have been worked out.
import ./alignment
import ./changes { Change, Edit, Join }
import ./entries { Entry }

// A prefix or a suffix, with the change at its join on the side nearer the base.
pub data Affix { letters: Text, change: Change }

// The affixes on one side of a base, from the base outward.
pub type Chain = List<Affix>

pub type Word {
  pub readonly spelling: Text,
  pub readonly prefixes: Chain,
  pub readonly base: Text,
  pub readonly suffixes: Chain,
}
  // Applying the marked changes to the parts reproduces the spelling exactly.
  claim spell(@prefixes, @base, @suffixes) == @spelling

  // Each change is classed at its own join: on its side of the base, and between its own parts.
  claim are_classed(@prefixes, @base, @suffixes)

spec fn are_classed(prefixes: [Affix], base: Str, suffixes: [Affix]) -> Bool {
  (every depth, affix in prefixes {
    inner: Str = if depth == 0 { base } else { prefixes[depth - 1].letters }
    changes.is_classed_at(Join { side: :prefix, before: affix.letters, after: inner }, affix.change)
  })
    and (every depth, affix in suffixes {
      inner: Str = if depth == 0 { base } else { suffixes[depth - 1].letters }
      changes.is_classed_at(
        Join { side: :suffix, before: inner, after: affix.letters },
        affix.change,
      )
    })
}

pub fn Word.new(entry: Entry) -> Word {
  // The word is the one that was entered, with the same parts in the same places.
  claim result.spelling == entry.spelling and result.base == entry.base
  claim result.prefixes.map(affix => affix.letters) == entry.prefixes.reversed()
  claim result.suffixes.map(affix => affix.letters)
    == if entry.parts().size == 1 and entry.spelling != entry.base { [""] } else { entry.suffixes }

  // A base that changes with no affix, as in "mice = mouse", gets a suffix with no letters, so that
  // there's a join to mark.
  is_bare = entry.prefixes.is_empty() and entry.suffixes.is_empty()
  if is_bare and entry.spelling == entry.base {
    return checked_word(entry.spelling, [], entry.base, [])
  }

  parts = if is_bare { entry.parts() + [""] } else { entry.parts() }
  base_at = entry.prefixes.size
  joins = List.filled_by(parts.size - 1, i => Join {
    side: if i < base_at { :prefix } else { :suffix },
    before: parts[i],
    after: parts[i + 1],
  })

  edits = alignment.find_edits(parts, joins, entry.spelling)
  affixes = List.filled_by(joins.size, i => Affix {
    letters: if i < base_at { parts[i] } else { parts[i + 1] },
    change: joins[i].classify(edits[i]),
  })

  checked_word(entry.spelling, affixes[..base_at].reversed(), entry.base, affixes[base_at..])
}

// The search isn't proved, so its answer is checked before a student can see it.
fn checked_word(spelling: Str, prefixes: [Affix], base: Str, suffixes: [Affix]) -> Word {
  proved require are_classed(prefixes, base, suffixes)

  if spell(prefixes, base, suffixes) != spelling {
    panic("the changes found have to spell the word")
  }

  Word { spelling, prefixes, base, suffixes }
}

pub type Role = prefix | base | suffix | added

// What's left of one part in the finished word, or the letters that a change added.
pub data Run { role: Role, letters: Text }

fn spell(prefixes: [Affix], base: Str, suffixes: [Affix]) -> Text? {
  apply_changes(prefixes, base, suffixes).map(runs => runs.map(run => run.letters).join(""))
}

// Returns none if a change cuts letters that its part doesn't have.
fn apply_changes(prefixes: [Affix], base: Str, suffixes: [Affix]) -> List<Run>? {
  leading = prefixes.reversed()
  edits = (leading + suffixes).map(affix => affix.change.letters)
  parts = leading.map(affix => Run { role: :prefix, letters: affix.letters })
    + [Run { role: :base, letters: base }]
    + suffixes.map(affix => Run { role: :suffix, letters: affix.letters })

  var runs = List<Run>(), previous = Edit {}
  for i, part in parts {
    next = edits.get(i) else Edit {}
    rest = try part.letters.strip_prefix(previous.cut_after)
    runs.push(Run { role: part.role, letters: try rest.strip_suffix(next.cut_before) })
    runs.push(Run { role: :added, letters: next.added })
    previous = next
  }

  runs.filter(run => not run.letters.is_empty())
}

// The spelling, divided by where its letters came from.
pub fn Word.runs(self) -> List<Run> {
  apply_changes(@prefixes, @base, @suffixes) else panic("a word's changes fit its parts")
}

pub fn Word.has_exception(self) -> Bool {
  (@prefixes + @suffixes).any(affix => affix.change.kind == :exception)
}
