// What can happen to the spelling where two parts meet, and which of those changes are regular.

// Letters are cut from the end of the part before the join and from the start of the part after
// it, and `added` goes in their place.
pub data Edit { cut_before: Text = "", added: Text = "", cut_after: Text = "" }

// The part before the join, with this edit made at its end.
pub fn Edit.rewrite(self, before: Str) -> Text { before.trim_suffix(@cut_before) + @added }

// What the first `count` parts spell, if `edits[i]` is made between `parts[i]` and `parts[i + 1]`.
// It's none if a part lacks the letters that are cut from it, or if the same ones are cut twice.
pub spec fn spelled_by(parts: [Text], edits: [Edit], count: Int) -> [u8]? {
  if count <= 0 { return "".bytes }
  at = count - 1
  previous = edits.get(at - 1) else Edit {}
  next = edits.get(at) else Edit {}
  so_far = try spelled_by(parts, edits, at)
  part = try parts.get(at)
  rest = try part.bytes.strip_prefix(previous.cut_after)
  kept = try rest.strip_suffix(next.cut_before)
  so_far + kept + next.added.bytes
}

// At a plain join, the parts are written as they are.
pub type Kind = plain | dropped | doubled | changed | added | exception

pub data Change { kind: Kind = :plain, letters: Edit = Edit {} }

// Which side of the base a join is on.
pub type Side = prefix | suffix

// Two neighboring parts, in reading order and as they were entered.
pub data Join { side: Side, before: Str, after: Str }

// Whether the change has the kind of the known pattern that gives it at this join, or is an
// exception because none does.
pub spec fn is_classed_at(join: Join, change: Change) -> Bool {
  opaque
  known = join.regular_changes()
  is_regular = known.any(other => other.letters == change.letters)
  (change.kind == :exception) == not is_regular
    and (change.kind == :plain) == (change.letters == Edit {})
    and (known.has(change) or not is_regular)
}

pub fn Join.classify(self, letters: Edit) -> Change {
  claim result.letters == letters
  claim is_classed_at(self, result)
  claim (result.kind == :plain) == (letters == Edit {})
  claim (result.kind == :exception) == not @regular_changes().any(known => known.letters == letters)

  @regular_changes().first_where(known => known.letters == letters)
    else Change { kind: :exception, letters }
}

// A prefix may suit the next part as it was entered, or the letter that follows it in the word, as
// in "suggest = sub- jest". Its change is an exception only if it suits neither.
pub spec fn is_prefix_classed(join: Join, next_letter: Str, change: Change) -> Bool {
  opaque
  as_entered = is_classed_at(join, change)
  as_spelled = is_classed_at(Join { ..join, after: next_letter }, change)
  if change.kind == :exception { as_entered and as_spelled } else { as_entered or as_spelled }
}

pub fn Join.classify_prefix(self, next_letter: Str, letters: Edit) -> Change {
  claim result.letters == letters
  claim is_prefix_classed(self, next_letter, result)
  claim (result.kind == :plain) == (letters == Edit {})

  as_entered = @classify(letters)
  if as_entered.kind != :exception { return as_entered }
  Join { ..self, after: next_letter }.classify(letters)
}

// Returns "" if there's no letter of one byte here, since only those change a prefix.
pub fn letter_at(spelling: Str, at: Int) -> Str { spelling.slice(at, at + 1) else "" }

// The changes that a known pattern allows here, and the plain join. Which of them happened is up to
// the word's spelling: it's "hopping" but "opening".
pub fn Join.regular_changes(self) -> List<Change> {
  claim result.has(Change {})
  claim every known in result { known == Change {} or is_pattern(known) }

  before = @before.lower_ascii()
  patterns = match @side {
    :prefix => prefix_patterns(before, @after.lower_ascii())
    :suffix => suffix_patterns(before, @after.lower_ascii())
  }

  if before == @before { return [Change {}] + patterns }
  [Change {}] + patterns.flat_map(known => with_capitals(known, @before))
}

// The bytes of a spelling that one part takes.
pub data Extent { start: Int, end: Int }

// Each place where the spelling shows this prefix as a known pattern changes it. The spelling's
// next letter has to suit the change, so "assure" shows d → s, and "aspect" doesn't.
pub fn find_changed_prefix(prefix: Str, spelling: Str) -> List<Extent> {
  // No pattern changes more than a prefix's last letter, and none makes it shorter.
  unchanged = prefix.bytes.slice(0, prefix.size - 1) else return []
  var found = List<Extent>()
  for start in 0..spelling.size - prefix.size {
    rest = spelling.bytes[start..]
    if not rest.starts_with(unchanged) { continue }
    join = Join { side: :prefix, before: prefix, after: letter_at(spelling, start + prefix.size) }
    for known in join.regular_changes() {
      changed = known.letters.rewrite(prefix)
      if known.kind != :plain and rest.starts_with(changed) {
        found.push(Extent { start, end: start + changed.size })
      }
    }
  }

  found
}

// Every known pattern changes some letters, and none reaches into the part after the join.
spec fn is_pattern(known: Change) -> Bool {
  known.kind != :plain
    and known.kind != :exception
    and known.letters.cut_before.size + known.letters.added.size > 0
    and known.letters.cut_after == ""
}

// The patterns are written in lower case, but cut a part's letters as they were entered. What they
// add after a capital may be in either case, as in "BOXES" and "FAXes".
fn with_capitals(known: Change, before: Str) -> List<Change> {
  claim if is_pattern(known) {
    every other in result { is_pattern(other) }
  }

  Edit { cut_before, added, .. } = known.letters
  cut = before[before.size - cut_before.size..]
  var found: List<Change> = [change(known.kind, cut, added)]
  if before.bytes.last() is some('A'..='Z') {
    found.push_unique(change(known.kind, cut, added.upper_ascii()))
  }

  found
}

fn change(kind: Kind, cut_before: Str, added: Str) -> Change {
  Change { kind, letters: Edit { cut_before, added } }
}

fn suffix_patterns(stem: Str, suffix: Str) -> List<Change> {
  claim every known in result { is_pattern(known) }

  var found = List<Change>()
  if suffix.is_empty() { return found }
  is_vowel_suffix = starts_with_any(suffix, "aeiouy")
  is_i_suffix = suffix.starts_with("i")

  // hoping, gently
  if stem.ends_with("e") and is_vowel_suffix { found.push(change(:dropped, "e", "")) }
  if stem.ends_with("le") and suffix == "ly" { found.push(change(:dropped, "le", "")) }

  // hopping
  if is_vowel_suffix and can_double(stem) { found.push(change(:doubled, "", stem.last_bytes(1))) }

  // biologist, tries, happiness
  if stem.strip_suffix("y") is some(rest) and not ends_with_vowel(rest) {
    found.push(
      if is_i_suffix {
        change(:dropped, "y", "")
      } else {
        change(:changed, "y", if suffix == "s" { "ie" } else { "i" })
      }
    )
  }

  // dying, ability
  if stem.ends_with("ie") and is_i_suffix { found.push(change(:changed, "ie", "y")) }
  if stem.ends_with("ble") and suffix == "ity" { found.push(change(:changed, "le", "il")) }

  // leaves, knives
  for ending in ["f", "fe"] {
    if stem.ends_with(ending) and suffix is "s" | "es" {
      found.push(change(:changed, ending, if suffix == "s" { "ve" } else { "v" }))
    }
  }

  // boxes, panicking
  if suffix == "s" and ["s", "x", "z", "ch", "sh", "o"].any(ending => stem.ends_with(ending)) {
    found.push(change(:added, "", "e"))
  }

  if stem.ends_with("c") and starts_with_any(suffix, "eiy") { found.push(change(:added, "", "k")) }
  found
}

// A last consonant can double after a single vowel. So can an l after two, as in British "fuelled".
pub fn can_double(stem: Str) -> Bool {
  [.., vowel, consonant] = stem.bytes else return false
  if not "aeiouy".has(vowel) or not "bcdfgklmnprstvz".has(consonant) { return false }
  consonant == 'l' or not ends_with_vowel(stem[..stem.size - 2])
}

// The u of qu is part of the consonant, as in "quitting" and "soliloquies".
fn ends_with_vowel(text: Str) -> Bool {
  text.bytes.last() is some(last) and "aeiou".has(last) and not text.ends_with("qu")
}

fn starts_with_any(text: Str, letters: Str) -> Bool {
  text.get(0) is some(first) and letters.has(first)
}

// The letter that ends a prefix before the letter `next`, if it changes to suit it.
table assimilated(prefix: Str, next: Char) -> Char? {
  "in" or "con" or "syn" or "en" | 'b' or 'm' or 'p'                      => 'm'
  "in" or "con" or "com"         | 'l' or 'r'                             => next
  "syn"                          | 'l'                                    => next
  "com"                          | 'c' or 'd' or 'f' or 'g' or 'j' or 'n' => 'n'
  "com"                          | 'q' or 's' or 't' or 'v'               => 'n'
  "ad"                           | 'b' or 'c' or 'f' or 'g' or 'l' or 'n' => next
  "ad"                           | 'p' or 'r' or 's' or 't'               => next
  "ad"                           | 'q'                                    => 'c'
  "sub"                          | 'c' or 'f' or 'g' or 'm' or 'p' or 'r' => next
  "ob"                           | 'c' or 'f' or 'p'                      => next
  "ex" or "dis"                  | 'f'                                    => next
  _                              | _                                      => none
}

fn prefix_patterns(prefix: Str, stem: Str) -> List<Change> {
  claim every known in result { is_pattern(known) }

  // re-enter
  var found: List<Change> = [change(:added, "", "-")]

  // impossible
  if stem.chars.first() is some(next) and assimilated(prefix, next) is some(letter) {
    found.push(change(:changed, prefix.last_bytes(1), "{letter}"))
  }

  found
}
