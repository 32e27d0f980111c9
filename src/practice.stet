// Decides what a practice page has to keep from the student.
import ./marks { Mark }
import ./words { Word }

// The finished words of one page. The secrets are those that aren't on any of its tiles.
pub type Answers { words: List<Text>, secrets: List<Text> }

pub fn Answers.new(list: [Word]) -> Answers {
  affixes = list.flat_map(word => word.prefixes + word.suffixes)
  parts = list.map(word => word.base) + affixes.map(affix => affix.letters)
  spellings = list.map(word => word.spelling)
  Answers { words: spellings, secrets: spellings.filter(spelling => not parts.has(spelling)) }
}

// Whether the text has a secret as a whole word, as "add -went" has "went".
pub fn Answers.are_given_away_by(self, text: Str) -> Bool {
  @secrets.any(secret => spaced(text).contains(spaced(secret)))
}

fn spaced(text: Str) -> Text { " {text.replace("-", " ")} " }

// She fills in a regular mark herself. She can't work out an exception, so that keeps its label,
// unless the label is an answer.
pub fn Answers.allow_label(self, mark: Mark) -> Bool {
  if not mark.is_exception { return false }
  (_, some(outcome)) =
    mark.label().cut_text(marks.arrow) else return not @are_given_away_by(mark.label())

  not @words.has(outcome) and not @are_given_away_by(outcome)
}
