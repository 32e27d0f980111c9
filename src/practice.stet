// Decides what a practice page has to keep from the student.
import unicode
import ./marks { Mark }
import ./words { Word }

// The finished words of one page. The secrets are those that aren't on any of its tiles.
pub type Answers { words: List<Text>, secrets: List<Text> }

pub fn Answers.new(list: [Word]) -> Answers {
  affixes = list.flat_map(word => word.prefixes + word.suffixes)
  parts = list.map(word => word.base) + affixes.map(affix => affix.letters)
  spellings = list.map(word => word.spelling)
  Answers { words: spellings, secrets: spellings.filter(spelling => not parts.has(spelling)) }
}

// Whether the text has a secret as a whole word, as "add -went" has "went".
pub fn Answers.are_given_away_by(self, text: Str) -> Bool {
  @secrets.any(secret => spaced(text).contains(spaced(secret)))
}

fn spaced(text: Str) -> Text { " {text.replace("-", " ")} " }

// She fills in a regular mark herself. She can't work out an exception, so that keeps its label,
// unless the label is an answer.
pub fn Answers.allow_label(self, mark: Mark) -> Bool {
  if not mark.is_exception { return false }
  (_, some(outcome)) =
    mark.label().cut_text(marks.arrow) else return not @are_given_away_by(mark.label())

  not @words.has(outcome) and not @are_given_away_by(outcome)
}

// A meaning, with a blank for each letter of any secret that it has as a whole word. It's free
// text, so the word may have other capitals, or punctuation beside it.
pub fn Answers.clue(self, meaning: Str) -> Text {
  var shown = unicode.graphemes(meaning).map(letter => copy letter)
  letters = as_read(meaning)
  for secret in @secrets {
    hidden = as_read(secret)
    for start in 0..=letters.size - hidden.size {
      end = start + hidden.size
      if letters[start..end] == hidden and is_edge(letters, start) and is_edge(letters, end) {
        for at in start..end { shown[at] = "_" }
      }
    }
  }

  shown.join("")
}

// Each character that she sees, without the differences that wouldn't stop her reading a word.
fn as_read(text: Str) -> List<Text> {
  unicode.graphemes(text).map(letter => match letter {
    "’" => "'"
    "-" | "–" | "‐" | "‑" | "\u{a0}" => " "
    else => unicode.fold_full(unicode.nfc(letter))
  })
}

// Whether a word can begin or end just before this character.
fn is_edge(letters: [Text], at: Int) -> Bool {
  at == 0 or at == letters.size or not (is_in_word(letters[at - 1]) and is_in_word(letters[at]))
}

fn is_in_word(letter: Str) -> Bool {
  letter.chars.any(c => unicode.is_letter(c) or unicode.is_digit(c))
}
