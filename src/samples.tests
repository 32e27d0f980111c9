// Words for the other tests to use.
import ./entries { Entry }
import ./words { Word }

pub fn entry(line: Str) -> Entry {
  list = entries.parse_list(line) catch e { panic("{line}: {e.messages[0]}") }
  list.entries[0]
}

pub fn word(line: Str) -> Word { Word(entry(line)) }

// Generated words come from these few parts, so that they often share some.
pub table Start | letters: Str | parts: Str {
  bare          | ""           | ""
  un            | "un"         | "un-"
  re            | "re"         | "re-"
  re_hyphen     | "re-"        | "re-"
  unre          | "unre"       | "un- re-"
  im            | "im"         | "in-"
}

// Each has the spelling of its base too, since a suffix may change that.
pub table Ending | letters: Str | parts: Str           | is_exception: Bool {
  pose           | "pose"       | "pose"               | false
  poses          | "poses"      | "pose -s"            | false
  posed          | "posed"      | "pose -ed"           | false
  posing         | "posing"     | "pose -ing"          | false
  poseing        | "poseing"    | "pose -ing"          | false
  position       | "position"   | "pose -ite -ion"     | false
  positions      | "positions"  | "pose -ite -ion -s"  | false
  positively     | "positively" | "pose -ite -ive -ly" | false
  ponent         | "ponent"     | "pose -ent"          | true
  pat            | "pat"        | "pat"                | false
  patted         | "patted"     | "pat -ed"            | false
  pattily        | "pattily"    | "pat -y -ly"         | false
  put            | "put"        | "pat"                | true
  pent           | "pent"       | "pat -ed"            | true
}

pub data Sample { start: Start, ending: Ending }

pub fn Sample.spelling(self) -> Text { "{@start.letters}{@ending.letters}" }

pub fn Sample.line(self) -> Text { "{@spelling()} = {@start.parts} {@ending.parts}" }

// The command refuses a list with no words. The upper bound only keeps the slower tests quick.
pub type Samples = List<Sample> where 1 <= it.size <= 30

// A value for --max-words. It's often small enough to split a family of samples, and often more
// than the eight rows that a page holds, so that the paper splits it.
pub type SmallLimit = Int where 1 <= it <= 14

// Each of these starts with each of these endings.
pub fn grid(starts: [Start], endings: [Ending]) -> List<Sample> {
  starts.flat_map(start => endings.map(ending => Sample { start, ending }))
}

pub fn all() -> List<Sample> { grid(Start.all, Ending.all) }

pub fn entries_of(samples: [Sample]) -> List<Entry> { samples.map(sample => entry(sample.line())) }

pub fn words_of(samples: [Sample]) -> List<Word> { samples.map(sample => word(sample.line())) }

// Which of the samples' two bases have a meaning.
pub data Glossary { has_pose: Bool, has_pat: Bool }

pub fn Glossary.meanings(self) -> Map<Text, Text> {
  var meanings = Map<Text, Text>()
  if @has_pose { meanings["pose"] = "to place" }
  if @has_pat {
    meanings["pat"] = "to tap <gently> & \"often\", as on a dog's head"
  }

  meanings
}

// Few letters, so that parts and spellings overlap and patterns apply.
pub type Letter = e | y | i | n | p | s | accented
pub type Letters = List<Letter> where 1 <= it.size <= 6
pub type Parts = List<Letters> where it.size <= 3

pub fn text_of(letters: [Letter]) -> Text {
  letters.map(letter => if letter == :accented { "é" } else { letter.name }).join("")
}

// A spelling that has nothing to do with its parts.
pub data Nonsense { spelling: Letters, prefixes: Parts, base: Letters, suffixes: Parts }

pub fn Nonsense.entry(self) -> Entry {
  Entry {
    spelling: text_of(@spelling),
    prefixes: @prefixes.map(text_of),
    base: text_of(@base),
    suffixes: @suffixes.map(text_of),
  }
}

// All of U+FB00 to U+FB06.
pub table Ligature | character: Str | letters: Str {
  ff               | "\u{fb00}"     | "ff"
  fi               | "\u{fb01}"     | "fi"
  fl               | "\u{fb02}"     | "fl"
  ffi              | "\u{fb03}"     | "ffi"
  ffl              | "\u{fb04}"     | "ffl"
  long_st          | "\u{fb05}"     | "st"
  st               | "\u{fb06}"     | "st"
}

// The text as it would be typed by hand.
pub fn retyped(pasted: Str) -> Text {
  pasted.char_list()
    .map(
      c => copy (Ligature.all.first_where(found => found.character == "{c}")?.letters else "{c}")
    )
    .join("")
}
