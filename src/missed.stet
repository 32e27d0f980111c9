// Guesses whether a word misses a usual spelling change, as "hopeing" does.
//
// The known patterns say what may happen at a join. These rules are narrower, and say where one of
// those changes nearly always does.
import unicode
import ./changes { Edit, Join, Kind, Side }
import ./words { Word }

// The word with all of its missed changes made. It's none if there aren't any, or if the word has
// an exception.
pub fn usual_spelling(word: Word) -> Text? {
  if word.has_exception() { return none }
  leading = word.prefixes.reversed()
  parts =
    leading.map(affix => affix.letters) + [word.base] + word.suffixes.map(affix => affix.letters)
  var spelling = "", is_missed = false
  for at, affix in leading + word.suffixes {
    side: Side = if at < leading.size { :prefix } else { :suffix }
    join = Join { side, before: parts[at], after: parts[at + 1] }
    missed = if affix.change.kind == :plain { usual_edit(join, at == leading.size) } else { none }
    if missed is not none { is_missed = true }

    // Only an exception cuts the part after a join.
    spelling += (missed else affix.change.letters).rewrite(parts[at])
  }

  if is_missed { spelling + parts[parts.size - 1] } else { none }
}

fn usual_edit(join: Join, follows_base: Bool) -> Edit? {
  before = join.before.lower_ascii()
  after = join.after.lower_ascii()
  kind = try match join.side {
    :prefix => usual_after_prefix(before, after)
    :suffix => usual_before_suffix(before, after, follows_base)
  }

  // After a capital, a pattern is listed in lower case and then in capitals.
  known = join.regular_changes().last_where(change => change.kind == kind)
    else panic("every usual change is a known pattern")
  known.letters
}

// impossible
fn usual_after_prefix(prefix: Str, stem: Str) -> Kind? {
  if prefix == "in" and stem.get(0) is some('b' | 'l' | 'm' | 'p' | 'r') { :changed } else { none }
}

fn usual_before_suffix(part: Str, suffix: Str, is_base: Bool) -> Kind? {
  vowels = List.filled_by(part.size, at => is_vowel(part, at))
  vowel_count = vowels.count(found => found)
  follows_vowel = vowels is [.., true, _]
  follows_consonant = part.bytes is [.., letter, _] and letter.is_letter() and not follows_vowel

  // hoping, but noticeable
  if follows_consonant and part.ends_with("e") and vowel_count > 1 {
    is_soft = suffix == "able" and (part.ends_with("ce") or part.ends_with("ge"))
    if suffix is "able" | "ed" | "er" | "est" | "ing" | "ion" | "y" and not is_soft {
      return :dropped
    }
  }

  // happiness, tries
  if follows_consonant and part.ends_with("y") {
    if suffix.chars.first() is some(first) and unicode.is_letter(first) and first != 'i' {
      return :changed
    }
  }

  // hopping
  if is_base and vowel_count == 1 and follows_vowel and changes.can_double(part) {
    if suffix is "ed" | "er" | "est" | "ing" { return :doubled }
  }

  // boxes
  if suffix == "s" and ["s", "x", "z", "ch", "sh"].any(ending => part.ends_with(ending)) {
    return :added
  }

  none
}

fn is_vowel(part: Str, at: Int) -> Bool {
  match part[at] {
    'a' | 'e' | 'i' | 'o' => true
    'u' => at == 0 or part[at - 1] != 'q'
    'y' => at > 0
    else => false
  }
}
