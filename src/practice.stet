// Decides what a practice page has to keep from the student.
import unicode
import ./marks { Mark }
import ./words { Word }

// The finished words of one page. The secrets are those that aren't on any of its tiles, as read.
pub type Answers { words: List<Text>, secrets: List<Text> }

pub fn Answers.new(list: [Word]) -> Answers {
  affixes = list.flat_map(word => word.prefixes + word.suffixes)
  parts = list.map(word => word.base) + affixes.map(affix => affix.letters)
  spellings = list.map(word => word.spelling)
  secrets = spellings.filter(spelling => not parts.has(spelling))
  Answers { words: spellings, secrets: secrets.map(secret => as_read(secret).join("")) }
}

// Where the text has a secret as a whole word, in any capitals and beside any punctuation. Each
// place is a start and an end, counted in the characters that she sees.
fn Answers.find_in(self, text: Str) -> List<(Int, Int)> {
  letters = as_read(text)
  var found = List<(Int, Int)>()
  for start in 0..letters.size {
    if not is_edge(letters, start) { continue }
    for secret in @secrets {
      if secret_end(secret, letters, start) is some(end) and is_edge(letters, end) {
        found.push((start, end))
      }
    }
  }

  found
}

// Returns none unless the secret begins here. One character may read as several, as ß does.
fn secret_end(secret: Str, letters: [Text], start: Int) -> Int? {
  var rest = secret, end = start
  while not rest.is_empty() {
    rest = try rest.strip_prefix(try letters.get(end))
    end += 1
  }

  end
}

pub fn Answers.are_given_away_by(self, text: Str) -> Bool { not @find_in(text).is_empty() }

// She fills in a regular mark herself. She can't work out an exception, so that keeps its label,
// unless the label gives a word away, or leads to a finished word that's also a part.
pub fn Answers.allow_label(self, mark: Mark) -> Bool {
  if not mark.is_exception { return false }
  label = mark.label()
  leads_to_word = label.cut_text(marks.arrow).1 is some(outcome) and @words.has(outcome)
  not leads_to_word and not @are_given_away_by(label)
}

// A meaning, with a blank for each letter of any secret that it has.
pub fn Answers.clue(self, meaning: Str) -> Text {
  var shown = unicode.graphemes(meaning).map(letter => copy letter)
  for (start, end) in @find_in(meaning) {
    for at in start..end { shown[at] = "_" }
  }

  shown.join("")
}

// Each character that she sees, without the differences that wouldn't stop her reading a word.
fn as_read(text: Str) -> List<Text> {
  unicode.graphemes(text).map(letter => match letter {
    "’" => "'"
    "-" | "–" | "‐" | "‑" | "\u{a0}" => " "
    else => unicode.fold_full(unicode.nfd(letter))
  })
}

// Whether a word can begin or end just before this character.
fn is_edge(letters: [Text], at: Int) -> Bool {
  at == 0 or at == letters.size or not (is_in_word(letters[at - 1]) and is_in_word(letters[at]))
}

fn is_in_word(letter: Str) -> Bool {
  letter.chars.any(c => unicode.is_letter(c) or unicode.is_digit(c))
}
