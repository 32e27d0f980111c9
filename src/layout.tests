import ./dejavu
import ./entries { Entry }
import ./readback
import ./reader
import ./samples { Glossary, Nonsense, Sample, SmallLimit, word }

fn drawn(lines: [Str]) -> Drawing { draw(panels.make_panels(lines.map(word), 8)[0]) }

// The text in one font, from top to bottom and then from left to right.
fn texts(drawing: Drawing, wanted: svg.Font) -> List<Text> {
  var found = List<(Int, Int, Text)>()
  for shape in drawing.shapes {
    if shape is :writing(x, y, _, font, spans) and font == wanted {
      found.push((y, x, spans.map(span => span.text).join("")))
    }
  }

  found.sorted().map(item => item.2)
}

test "a shared affix is drawn once, and each finished word is listed" {
  drawing = drawn([
    "hopeful = hope -ful",
    "hopefully = hope -ful -ly",
    "unhopeful = un- hope -ful",
    "unhopefully = un- hope -ful -ly",
  ])
  expect texts(drawing, :part) == ["hope", "ful", "un", "ly"]
  expect texts(drawing, :word) == ["hopeful", "unhopeful", "hopefully", "unhopefully"]
  expect texts(drawing, :note)[1..] == ["prefix", "base", "suffix", "suffix", "word"]
}

test "a base that changes by itself has a mark, but no suffix" {
  drawing = drawn(["mice = mouse"])
  expect texts(drawing, :part) == ["mouse"]
  expect texts(drawing, :mark) == ["mouse → mice"]
  expect texts(drawing, :note)[1..] == ["base", "word", "exception"]
}

test "a change after a known prefix change is drawn after its base" {
  lines: List<Str> = ["effect = ex- fact"]
  expect texts(drawn(lines), :part) == ["ex", "fact"]
  expect texts(drawn(lines), :mark) == ["x → f", "fact → fect"]
  expect_sheet_to_read_back((lines + ["fact", "effects = ex- fact -s"]).map(word), 8)
}

fn expect_sheet_to_read_back(list: [Word], max_words: panels.WordLimit) {
  if list.is_empty() { return }
  pictures = reader.pictures(svg.document(panels.make_panels(list, max_words).map(draw)))
  readback.expect_to_show(pictures, list, max_words)
}

test "the paths in a picture spell exactly the listed words" (
  chosen: List<Sample>,
  max_words: SmallLimit,
) {
  expect_sheet_to_read_back(samples.words_of(chosen), max_words)
}

test "every sample at once can be read back" {
  expect_sheet_to_read_back(samples.words_of(samples.all()), each(1, 8, 100))
}

test "each word is beside its own dot where every prefix goes with every suffix" {
  starts = samples.Start.all.first_items(each(1..=6))
  endings = samples.Ending.all.first_items(each(1..=9))
  expect_sheet_to_read_back(samples.words_of(samples.grid(starts, endings)), 100)
}

test "the marks on any exception give the exact spelling" (nonsense: Nonsense) {
  expect_sheet_to_read_back([Word(nonsense.entry())], 8)
}

test "a mark between two equal parts says which one changes" {
  expect_sheet_to_read_back([word(each("xre = re- re", "rex = re- re", "re = re- re"))], 8)
}

test "the heading over a very short word stays out of the margin" {
  expect_sheet_to_read_back([word("p = p -p")], 8)
}

// Long runs of one letter are the worst case for an estimate of their width.
test "a word of any one letter stays inside its tiles, its marks and its panel" {
  letter = each(dejavu.characters.cut(' ').0.replace("-", "").char_list())
  run = "{letter}".repeat(each(1, 40))
  lines: List<Text> = [
    run,
    "{run}{run}{run} = {run}- {run} -{run}",
    "{run}{run}x = {run} -x",
    "x = {run}",
  ]
  expect_sheet_to_read_back(lines.map(line => word(line)), each(1, 8))
}

// The letters are narrow, middling and wide.
type SizedLetter = i | e | m | capital_w
type Length = Int where 1 <= it <= 16

data Stretch { letter: SizedLetter, length: Length }

fn Stretch.text(self) -> Text {
  (if @letter == :capital_w { "W" } else { @letter.name }).repeat(@length)
}

type Stretches = List<Stretch> where it.size <= 2

// `stray` letters are put in the spelling just after the base.
data Uneven { prefixes: Stretches, stray: Stretch?, suffixes: Stretches }

type UnevenFamily = List<Uneven> where it.size <= 6

test "words of very different widths fit in one panel" (stem: Stretch, family: UnevenFamily) {
  list = family.map(uneven => {
    base = stem.text()
    prefixes = uneven.prefixes.map(part => part.text())
    suffixes = uneven.suffixes.map(part => part.text())
    spelling = prefixes.join("") + base + (uneven.stray?.text() else "") + suffixes.join("")
    Word(Entry { spelling, prefixes, base, suffixes })
  })

  expect_sheet_to_read_back(list, 8)
}

fn expect_to_suit_if_its_drawing_fits(panel: Panel) {
  drawing = draw(panel)
  for sheet in Paper.all {
    expect suits(sheet, panel.words, panel.meaning) == paper.has_room_for(sheet, drawing)
  }
}

test "words suit a paper if their panel's drawing fits on it" (
  chosen: List<Sample>,
  max_words: SmallLimit,
  glossary: Glossary,
) {
  for panel in panels.make_panels(samples.words_of(chosen), max_words, none, glossary.meanings()) {
    expect_to_suit_if_its_drawing_fits(panel)
  }
}

test "a long title doesn't stop a panel from fitting, if its words suit the paper" {
  letter = each("i", "r", "e", "m", "A", "W", "é")
  for length in 1..=50 {
    base = letter.repeat(length)
    for line in ["{base}i = {base} -i", "i = {base}"] {
      list: List<Word> = [word(base), word(line)]
      title = [Span { text: base, is_bold: true }, Span { text: " (99999 of 99999)" }]
      title_width = 2 * margin + svg.text_width(title, :title)
      for sheet in Paper.all {
        if suits(sheet, list, none) { expect title_width <= paper.pixels_across(sheet) }
      }

      expect_to_suit_if_its_drawing_fits(panels.make_panels(list, 8)[0])
    }
  }
}

test "a join has one mark, even where two changes meet there" {
  (line, labels) = each(
    ("Impossible = in- possible", "in → Im"),
    ("co-operate = con- operate", "con → co-"),
    ("accusing = ad- cause -ing", "d → c, cause → cus"),
  )
  expect texts(drawn([line]), :mark).join(", ") == labels
}

fn panel_of_hope(meaning: Text) -> Panel {
  panels.make_panels([word("hoping = hope -ing")], 8, none, Map.of_pairs([("hope", meaning)]))[0]
}

test "a meaning makes a panel 44 pixels taller, and no wider if it's short" {
  plain = drawn(["hoping = hope -ing"])
  drawing = draw(panel_of_hope("to wish for"))
  expect (drawing.width, drawing.height) == (plain.width, plain.height + 44)
  expect texts(drawing, :meaning) == ["to wish for"] and texts(plain, :meaning).is_empty()
}

test "a meaning of any one character is shown as typed, inside a panel that suits any paper" {
  meaning = "{each(dejavu.characters.char_list())}".repeat(each(1, 45))
  panel = panel_of_hope(meaning)
  picture = reader.pictures(svg.document([draw(panel)]))[0]
  expect picture.meaning() == meaning
  picture.expect_everything_to_fit()
  expect Paper.all.all(sheet => draw(panel).width <= paper.pixels_across(sheet))
}

test "an accent in a meaning takes the same room however it was typed" {
  expect draw(panel_of_hope("e\u{301}".repeat(45))).width
    == draw(panel_of_hope("é".repeat(45))).width
}

test "a meaning is on all of its base's panels and no others, and changes no path or mark" (
  chosen: List<Sample>,
  max_words: SmallLimit,
  glossary: Glossary,
) {
  list = samples.words_of(chosen) + [word("Pose")]
  meanings = glossary.meanings()
  plain = reader.pictures(svg.document(panels.make_panels(list, max_words).map(draw)))
  pictures =
    reader.pictures(svg.document(panels.make_panels(list, max_words, none, meanings).map(draw)))
  expect pictures.size == plain.size
  readback.expect_to_show(pictures, list, max_words, meanings)
  for at, picture in pictures {
    expect picture.labels() == plain[at].labels()
    expect picture.finished_words() == plain[at].finished_words()
  }
}
