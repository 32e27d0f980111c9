// Words for the other tests to use.
import ./entries { Entry }
import ./words { Word }

pub fn word(line: Str) -> Word {
  entry = entries.parse_line(line) catch mistake { panic("{line}: {mistake.message()}") }
  Word(entry else panic("the line is blank"))
}

// Generated words come from these few parts, so that they often share some.
pub table Start | letters: Str | parts: Str {
  bare          | ""           | ""
  un            | "un"         | "un-"
  re            | "re"         | "re-"
  re_hyphen     | "re-"        | "re-"
  unre          | "unre"       | "un- re-"
  im            | "im"         | "in-"
}

// Each has the spelling of its base too, since a suffix may change that.
pub table Ending | letters: Str | parts: Str {
  pose           | "pose"       | "pose"
  poses          | "poses"      | "pose -s"
  posed          | "posed"      | "pose -ed"
  posing         | "posing"     | "pose -ing"
  poseing        | "poseing"    | "pose -ing"
  position       | "position"   | "pose -ite -ion"
  positions      | "positions"  | "pose -ite -ion -s"
  positively     | "positively" | "pose -ite -ive -ly"
  ponent         | "ponent"     | "pose -ent"
  pat            | "pat"        | "pat"
  patted         | "patted"     | "pat -ed"
  pattily        | "pattily"    | "pat -y -ly"
  put            | "put"        | "pat"
  pent           | "pent"       | "pat -ed"
}

pub data Sample { start: Start, ending: Ending }

pub fn Sample.spelling(self) -> Text { "{@start.letters}{@ending.letters}" }

pub fn Sample.line(self) -> Text { "{@spelling()} = {@start.parts} {@ending.parts}" }

pub fn words_of(samples: [Sample]) -> List<Word> { samples.map(sample => word(sample.line())) }

// Few letters, so that parts and spellings overlap and patterns apply.
pub type Letter = e | y | i | n | p | s | accented
pub type Letters = List<Letter> where 1 <= it.size <= 6
pub type Parts = List<Letters> where it.size <= 3

pub fn text_of(letters: [Letter]) -> Text {
  letters.map(letter => if letter == :accented { "é" } else { letter.name }).join("")
}

// A spelling that has nothing to do with its parts.
pub data Nonsense { spelling: Letters, prefixes: Parts, base: Letters, suffixes: Parts }

pub fn Nonsense.entry(self) -> Entry {
  Entry {
    spelling: text_of(@spelling),
    prefixes: @prefixes.map(text_of),
    base: text_of(@base),
    suffixes: @suffixes.map(text_of),
  }
}
