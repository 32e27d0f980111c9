// Reads the word list that a student or her tutor types. Each line is a word and its parts, with
// hyphens on the prefixes and suffixes as in a dictionary: `unhopeful = un- hope -ful`. Or it
// says what a base means: `duce: to lead or bring`.
import unicode

// Both lists are in reading order, and their parts have no hyphens. Only the base may hold some.
pub data Entry { spelling: Text, prefixes: List<Text>, base: Text, suffixes: List<Text> }

data Meaning { base: Text, text: Text }

// The meanings are by base.
pub data WordList { entries: List<Entry>, meanings: Map<Text, Text> }

// What to tell the user about a list that can't be used.
pub data BadList { messages: List<Text> }

const max_meaning_length = 45

type Mistake =
  | no_equals_sign
  | not_one_word
  | bad_character(Char)
  | stray_hyphen(Text)
  | hyphen_in_lone_word(Text)
  | no_base
  | two_bases(Text, Text)
  | prefix_after_base(Text)
  | suffix_before_base(Text)
  | not_one_base
  | empty_meaning
  | long_meaning(Int)
  | unprintable_meaning(Char)
  | unknown_base(Text)
  | second_meaning(base: Text, first: Text)

const example = "as in: unhopeful = un- hope -ful"
const meaning_example = "as in: duce: to lead or bring"

fn Mistake.message(self) -> Text {
  match self {
    :no_equals_sign => "put = between the word and its parts, {example}"
    :not_one_word => "put one word before the =, {example}"
    :bad_character(c) => "a word can't contain {describe(c)}"
    :stray_hyphen(part) => "'{part}' isn't one part. Put spaces between the parts, {example}"
    :hyphen_in_lone_word(word) =>
      "{Mistake.stray_hyphen(word).message()}. If it's all one base, write: {word} = {word}"
    :no_base => "one part has to be the base, with no hyphen, {example}"
    :two_bases(first, second) =>
      "'{first}' and '{second}' can't both be the base. Give one a hyphen, {example}"
    :prefix_after_base(part) => "the prefix '{part}' has to come before the base"
    :suffix_before_base(part) => "the suffix '{part}' has to come after the base"
    :not_one_base => "put one base before the colon, {meaning_example}"
    :empty_meaning => "put a meaning after the colon, {meaning_example}"
    :long_meaning(length) =>
      "a meaning can have at most {max_meaning_length} characters, and this has {length}"
    :unprintable_meaning(c) => "a meaning can't contain {describe(c)}"
    :unknown_base(base) => "no word has the base '{base}', so it can't have a meaning"
    :second_meaning(base, first) => "'{base}' already has a different meaning: {first}"
  }
}

fn describe(c: Char) -> Text {
  if unicode.is_printable(c) { "'{c}'" } else { "the hidden character U+{Int(c).hex(4)}" }
}

// Every mistake is reported at once, so that the list can be mended in one go.
pub fn parse_list(input: [u8]) -> WordList {
  typed = input.utf8()
    else fail BadList { messages: ["save the word list as plain text, in UTF-8"] }
  text = without_ligatures(typed)
  var entries = List<Entry>(), given = List<(Int, Meaning)>(), mistakes = List<(Int, Mistake)>()
  for index, line in lines_of(text) {
    {
      if parse_meaning(line) is some(meaning) {
        given.push((index, meaning))
      } else if parse_entry(line) is some(entry) {
        entries.push(entry)
      }
    } catch mistake {
      mistakes.push((index, mistake))
    }
  }

  // A meaning may come before its words, so it's only checked against them now.
  bases = Set.of(entries.map(entry => entry.base))
  var meanings = Map<Text, Text>()
  for (index, meaning) in given {
    meaning.add_to(edit meanings, bases) catch mistake { mistakes.push((index, mistake)) }
  }

  mistakes.sort_by(((index, _)) => index)
  messages = mistakes.map(((index, mistake)) => "line {index + 1}: {mistake.message()}")
  if not messages.is_empty() { fail BadList { messages } }
  if entries.is_empty() { fail BadList { messages: ["the list has no words"] } }
  WordList { entries, meanings }
}

// Text that's pasted from a PDF may have one character for letters that were printed joined.
fn without_ligatures(list: Str) -> Text {
  var plain = ""
  for c in list.chars {
    if c is '\u{fb00}'..='\u{fb06}' { plain.add(unicode.nfkc("{c}")) } else { plain.push_char(c) }
  }

  plain
}

// Spreadsheets and word processors have more ways to end a line than `lines` knows.
fn lines_of(list: Str) -> List<Str> {
  list.lines().flat_map(line => unicode.split_where(line, c => ends_a_line(c)))
}

fn ends_a_line(c: Char) -> Bool {
  c is '\r' | '\u{b}' | '\u{c}' | '\u{85}' | '\u{2028}' | '\u{2029}'
}

// A comment begins at a # that starts the line or follows a space, so "C#" begins none.
fn without_comment(line: Str) -> Str {
  if not line.has('#') { return line }
  var is_after_space = true
  for (at, c) in unicode.char_indices(line) {
    if c == '#' and is_after_space { return line.first_bytes(at) }
    is_after_space = c.is_space()
  }

  line
}

// Word processors turn a hyphen after a space into a dash, and may store accents separately.
fn normalized(text: Str) -> Text { unicode.nfc(unicode.trim(text)).replace("–", "-") }

// Returns none unless the line has a colon before any equals sign or comment.
fn parse_meaning(line: Str) -> Meaning? {
  if not line.has(':') { return none }
  (before, some(after)) = without_comment(line).cut(':') else return none
  if before.has('=') { return none }

  name = normalized(before)
  [base] = unicode.words(name) else fail Mistake.not_one_base
  check_characters(base)

  text = unicode.trim(after)
  for c in text.chars {
    is_allowed = unicode.is_printable(c) or unicode.category(c) == :space_separator
    if not is_allowed { fail Mistake.unprintable_meaning(c) }
  }

  length = unicode.nfc(text).char_count()
  if length == 0 { fail Mistake.empty_meaning }
  if length > max_meaning_length { fail Mistake.long_meaning(length) }
  Meaning { base, text }
}

// Puts it with the meanings from earlier lines. `bases` are those of all the list's words.
fn Meaning.add_to(self, edit meanings: Map<Text, Text>, bases: Set<Text>) {
  // It only goes under its own base, and never replaces a meaning.
  claim every other: Text {
    if other != @base or (old meanings).has(other) {
      meanings.get(other) == (old meanings).get(other)
    }
  }

  claim if not (old meanings).has(@base) {
    succeeds == bases.has(@base) and if succeeds { meanings.get(@base) == @text }
  }

  if not bases.has(@base) { fail Mistake.unknown_base(@base) }
  first = meanings.get_or_insert(@base, @text)
  if unicode.nfc(first) != unicode.nfc(@text) { fail Mistake.second_meaning(@base, first) }
}

// Reads a line that gives no meaning. Returns none if it's blank or only a comment.
fn parse_entry(line: Str) -> Entry? {
  text = normalized(through_first_sharp(without_comment(line)))
  if text.is_empty() { return none }

  (before, after) = text.cut('=')
  [spelling] = unicode.words(before) else {
    fail if after is none { Mistake.no_equals_sign } else { Mistake.not_one_word }
  }

  check_characters(spelling)

  // A word that stands alone is its own base. But one with a hyphen may be several parts.
  if after is none and is_hyphenated_base(spelling) { fail Mistake.hyphen_in_lone_word(spelling) }
  parse_parts(spelling, after else spelling)
}

// A word can't hold a #, so one that began no comment is a mistake. The line is only read that far,
// so that `hope# week 3` is told about its #, and not about a missing =.
fn through_first_sharp(line: Str) -> Str {
  at = line.find('#') else return line
  line.first_bytes(at + 1)
}

fn parse_parts(spelling: Str, text: Str) -> Entry {
  var prefixes = List<Text>(), suffixes = List<Text>(), base: Text? = none
  for part in unicode.split_where(text, c => c.is_space() or c is '+' | ',') {
    if part.is_empty() { continue }
    check_characters(part)
    letters = part.trim_prefix("-").trim_suffix("-")
    may_have_hyphens = spelling.has('-') and is_hyphenated_base(part)
    if letters.is_empty() or (letters.has('-') and not may_have_hyphens) {
      fail Mistake.stray_hyphen(part)
    }

    // A connecting vowel, such as -o-, has both hyphens and may be on either side.
    can_be_prefix = part.ends_with("-")
    can_be_suffix = part.starts_with("-")
    if base is some(found) {
      if not can_be_suffix {
        fail if can_be_prefix {
          Mistake.prefix_after_base(part)
        } else {
          Mistake.two_bases(found, part)
        }
      }

      suffixes.push(letters)
    } else if can_be_prefix {
      prefixes.push(letters)
    } else if can_be_suffix {
      fail Mistake.suffix_before_base(part)
    } else {
      base = letters
    }
  }

  Entry { spelling, prefixes, base: base else fail Mistake.no_base, suffixes }
}

// Whether it has single hyphens inside it, and none at either end, as "x-ray" does.
fn is_hyphenated_base(part: Str) -> Bool {
  part.has('-') and part.split('-').all(piece => not piece.is_empty())
}

fn check_characters(text: Str) {
  for c in text.chars {
    is_accent = unicode.category(c) is :nonspacing_mark | :spacing_mark
    is_allowed = unicode.is_letter(c) or unicode.is_digit(c) or is_accent or c is '-' | '\'' | '’'
    if not is_allowed { fail Mistake.bad_character(c) }
  }
}

// In reading order.
pub fn Entry.parts(self) -> List<Text> { @prefixes + [@base] + @suffixes }
