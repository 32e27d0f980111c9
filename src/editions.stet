// What a panel says, as an answer key or on a practice page. Both have everything in the same
// place, so src/layout.stet never asks which one it's drawing.
import ./marks { Mark }
import ./panels { Panel }
import ./practice { Answers }
import ./svg { Shape, Span }
import ./words { Word }

pub trait Edition {
  description(self, panel: Panel) -> Text
  meaning(self, typed: Str) -> Text
  instruction(self) -> Text
  shows_heading(self, heading: Str) -> Bool
  shows_label(self, mark: Mark) -> Bool

  // What stands beside this word's stop, in the space from one x to the other.
  answer(self, word: Word, from_x: Int, to_x: Int, y: Int) -> Shape
}

// A panel with nothing hidden, on the sheet, in a file of its own or on a workbook's page.
pub data AnswerKey {}

pub AnswerKey is Edition {
  fn description(self, panel: Panel) -> Text {
    "Words built on {panel.base}: {panel.words.map(word => word.spelling).join(", ")}"
  }

  fn meaning(self, typed: Str) -> Text { typed }

  fn instruction(self) -> Text { "Start at a triangle. Follow the line to a dot." }

  fn shows_heading(self, _heading: Str) -> Bool { true }

  fn shows_label(self, _mark: Mark) -> Bool { true }

  fn answer(self, word: Word, from_x: Int, _to_x: Int, y: Int) -> Shape {
    :writing(from_x, y, :start, :word, finished(word))
  }
}

// The answers are those of the panel's whole page.
pub data Practice { answers: Answers }

pub Practice is Edition {
  // Even "built" could be an answer.
  fn description(self, panel: Panel) -> Text { panel.base }

  fn meaning(self, typed: Str) -> Text { @answers.clue(typed) }

  fn instruction(self) -> Text { "Follow the line. Fill in each change. Write the word." }

  // "prefix" may be one of the words that she has to write.
  fn shows_heading(self, heading: Str) -> Bool { not @answers.are_given_away_by(heading) }

  fn shows_label(self, mark: Mark) -> Bool { @answers.allow_label(mark) }

  fn answer(self, _word: Word, from_x: Int, to_x: Int, y: Int) -> Shape { :blank(from_x, to_x, y) }
}

// A word's letters have the colors of the parts that they came from, and new ones are bold.
pub fn finished(word: Word) -> List<Span> {
  word.runs().map(run => match run.role {
    :prefix => Span { text: run.letters, ink: :prefix }
    :base => Span { text: run.letters }
    :suffix => Span { text: run.letters, ink: :suffix }
    :added => Span { text: run.letters, ink: :change, is_bold: true }
  })
}
