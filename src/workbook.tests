// These tests read the pages back from their SVG, and measure them in millimetres.
import unicode
import ./entries { Entry }
import ./layout
import ./panels
import ./readback
import ./reader { is_close }
import ./samples { Glossary, Samples, SmallLimit, word }
import ./words { Word }

fn book(
  list: [Word],
  max_words: panels.WordLimit,
  sheet: Paper,
  has_practice: Bool = false,
  meanings: Map<Text, Text> = Map(),
) -> List<File> {
  all_panels = panels.make_panels(list, max_words, sheet, meanings)
  files(pages.paginate(all_panels, sheet), sheet, has_practice)
}

fn read_pages(saved: [File], stem: Str) -> List<reader.Page> {
  saved.filter(file => file.name.starts_with(stem)).map(file => reader.page(file.contents))
}

fn expect_panels_in_place(printed: [reader.Page], sheet: Paper) {
  size = match sheet {
    :a4 => (297.0, 210.0)
    :letter => (279.4, 215.9)
  }

  for at, page in printed {
    expect (page.width, page.height) == size and not page.panels.is_empty()
    var top = 10.0
    for panel in page.panels {
      expect is_close(panel.left, 10.0) and is_close(panel.width, page.width - 20.0)
      expect is_close(panel.top, top) and panel.top + panel.height < page.height - 9.999_999
      expect panel.scale == 1.0 or (panel.scale < 1.0 and panel.picture.readings().size == 1)
      top = panel.top + panel.height + 6.0
    }

    if printed.get(at + 1) is some(next) { expect top + next.panels[0].height > page.height - 10.0 }
  }
}

// The pages have to show the list, in its panels' order, with the same paths as the one sheet.
fn expect_pages_to_read_back(
  list: [Word],
  max_words: panels.WordLimit,
  sheet: Paper,
  meanings: Map<Text, Text> = Map(),
) {
  printed = read_pages(book(list, max_words, sheet, meanings: meanings), "page-")
  expect_panels_in_place(printed, sheet)
  for at, page in printed { expect page.footer == "Page {at + 1} of {printed.size}" }

  pictures = printed.flat_map(page => page.panels.map(panel => panel.picture))
  readback.expect_to_show(pictures, list, max_words, meanings)
  expect pictures.map(picture => picture.finished_words().sorted())
    == panels.make_panels(list, max_words, sheet, meanings)
      .map(panel => panel.words.map(found => found.spelling).sorted())
  one_sheet = reader.pictures(svg.document(panels.make_panels(list, 8).map(layout.draw)))
  expect pictures.flat_map(picture => picture.readings()).sorted()
    == one_sheet.flat_map(picture => picture.readings()).sorted()
}

test "the pages hold every word once, in panels that keep inside the margins" (
  chosen: Samples,
  max_words: SmallLimit,
  sheet: Paper,
  glossary: Glossary,
) {
  expect_pages_to_read_back(samples.words_of(chosen), max_words, sheet, glossary.meanings())
}

test "every sample at once can be read back from the pages" {
  expect_pages_to_read_back(samples.words_of(samples.all()), each(1, 8, 100), each(Paper.all))
}

test "words of any width keep inside the margins" {
  list = List.filled_by(40, i => word("W".repeat(i + 1)))
    + List.filled_by(40, i => word("do{"i".repeat(2 * i + 1)} = do -{"i".repeat(2 * i + 1)}"))
    + [word("m".repeat(2000))]
  expect_pages_to_read_back(list, 8, each(Paper.all))
}

test "a panel is only shrunk if it's wider than the page, and just enough" {
  sheet = each(Paper.all)
  list: List<Word> = [word("i".repeat(each(34..=42)))]
  width = layout.draw(panels.make_panels(list, 8)[0]).width
  scale = read_pages(book(list, 8, sheet), "page-")[0].panels[0].scale
  expect is_close(scale * F64(width), F64(min(width, paper.pixels_across(sheet))))
}

fn expect_practice_to_match_its_key(
  list: [Word],
  max_words: panels.WordLimit,
  sheet: Paper,
  meanings: Map<Text, Text> = Map(),
) {
  saved = book(list, max_words, sheet, has_practice: true, meanings: meanings)
  keys = read_pages(saved, "page-")
  expect saved[..keys.size] == book(list, max_words, sheet, meanings: meanings)[..keys.size]

  printed = read_pages(saved, "practice-")
  expect printed.size == keys.size
  for at, page in printed {
    key = keys[at]
    expect page.footer == "Practice {at + 1} of {keys.size}"
    expect (page.width, page.height, page.panels.size) == (key.width, key.height, key.panels.size)
    finished = key.panels.flat_map(panel => panel.picture.finished_words())
    for index, panel in page.panels {
      answer = key.panels[index]
      expect reader.Placed { ..panel, picture: answer.picture } == answer
      expect panel.picture.meaning() == answer.picture.meaning()
      panel.picture.expect_practice_for(answer.picture, finished)
      panel.picture.expect_everything_to_fit()
    }
  }
}

test "a practice page is its answer key, with the answers taken out" (
  chosen: Samples,
  max_words: SmallLimit,
  sheet: Paper,
  glossary: Glossary,
) {
  expect_practice_to_match_its_key(samples.words_of(chosen), max_words, sheet, glossary.meanings())
}

test "a panel that's shrunk is shrunk alike for practice" {
  list: List<Word> = [word("{"m".repeat(50)}ing = {"m".repeat(50)}e -ing"), word("mice = mouse")]
  expect_practice_to_match_its_key(list, 8, each(Paper.all))
}

test "a practice mark only loses its label for a word that's on its own page" {
  (lines, label) = each(
    (["production = pro- duce -ion", "duct", "hope"], ""),
    (["production = pro- duce -ion", "hope", "duct"], "duce → duct"),
  )
  list = lines.map(line => word(line))
  printed = read_pages(book(list, 8, :a4, has_practice: true), "practice-")
  expect printed[0].panels[0].picture.labels() == ["pro, duce, [{label}], ion"]
}

// A space, a comma or an apostrophe ends a word, and a hyphen reads as a space.
fn has_in_any_capitals(text: Str, wanted: Str) -> Bool {
  shown = unicode.upper(" {text} ").replace("-", " ")
  letters = unicode.upper(wanted).replace("-", " ")
  edges: List<Str> = [" ", ",", "'"]
  edges.any(before => edges.any(after => shown.contains("{before}{letters}{after}")))
}

fn expect_nothing_to_be_given_away(
  list: [Word],
  max_words: panels.WordLimit,
  meanings: Map<Text, Text> = Map(),
) {
  saved = book(list, max_words, :a4, has_practice: true, meanings: meanings)
  keys = read_pages(saved, "page-")
  var asked = Set<Text>()
  for at, key in keys {
    practice = saved[keys.size + at].contents
    parts = Set.of(key.panels.flat_map(panel => panel.picture.parts()))

    // Tiles and titles are let off, so they have to hold just the parts, and any "(2 of 4)".
    let_off = reader.text_in_tiles_and_titles(practice)
    expect Set.of(let_off.map(text => copy text.cut_text(" (").0)) == parts

    shown = reader.text_outside_tiles_and_titles(practice)
    for finished in key.panels.flat_map(panel => panel.picture.finished_words()) {
      asked.add(finished)
      if parts.has(finished) { continue }
      for text in shown { expect not has_in_any_capitals(text, finished) }
    }
  }

  expect asked == Set.of(list.map(found => found.spelling))
}

test "no text on a practice page is one of its finished words, unless that's a part" (
  chosen: Samples,
  max_words: SmallLimit,
) {
  expect_nothing_to_be_given_away(samples.words_of(chosen), max_words)
}

// Each is spelled with some of a few short pieces, so that one's marks often name another.
data Jumble { spelling: Picks, prefix: Pick?, base: Pick, suffix: Pick? }

type Pick = Int where 0 <= it <= 3
type Picks = List<Pick> where 1 <= it.size <= 3
type Jumbles = List<Jumble> where 1 <= it.size <= 8

test "a practice page gives no word away among exceptions of every kind" (jumbles: Jumbles) {
  pieces: List<Text> = ["go", "ed", "win", "e"]
  list = jumbles.map(jumble => Word(Entry {
    spelling: jumble.spelling.map(pick => pieces[pick]).join(""),
    prefixes: [jumble.prefix].filter_map(pick => pick.map(at => pieces[at])),
    base: pieces[jumble.base],
    suffixes: [jumble.suffix].filter_map(pick => pick.map(at => pieces[at])),
  }))

  expect_nothing_to_be_given_away(list, 8)
}

test "a word isn't given away by a heading, a description or the letters that a mark adds" {
  lines: List<Str> = each(
    ["prefix = pre- fix", "suffix = sub- fix", "fixes = fix -s"],
    ["built = build -ed", "base = basis", "word = ward"],
    ["nowentby = no -by", "went = go -ed"],
    ["add = ad- do", "children = child -en"],
  )
  expect_nothing_to_be_given_away(lines.map(word), 8)
}

test "a practice page gives no word away by a meaning that names some of the list" (
  chosen: Samples,
  max_words: SmallLimit,
) {
  list = samples.words_of(chosen)
  first = "{list[0].spelling}, or {list[list.size / 2].spelling}"
  last = "as in {list[list.size - 1].spelling}"
  expect_nothing_to_be_given_away(list, max_words, Map.of_pairs([("pose", first), ("pat", last)]))
}

test "a meaning only loses the words that are to be written on its own page" {
  list = ["hoping = hope -ing", "wishes = wish -s", "dreams = dream -s"].map(word)
  meaning: Text = "hoping: has wishes or dreams"
  saved = book(list, 8, :a4, has_practice: true, meanings: Map.of_pairs([("hope", meaning)]))
  expect read_pages(saved, "page-")[0].panels[0].picture.meaning() == meaning
  expect read_pages(saved, "practice-")[0].panels[0].picture.meaning()
    == "______: has ______ or dreams"
}

test "a meaning that's all blanks still fits its practice panel" {
  long = "i".repeat(45)
  meanings: Map<Text, Text> = Map.of_pairs([("a", long)])
  saved = book([word("{long} = a")], 8, each(Paper.all), has_practice: true, meanings: meanings)
  picture = read_pages(saved, "practice-")[0].panels[0].picture
  expect picture.meaning() == "_".repeat(45)
  picture.expect_everything_to_fit()
}

// Two are headings, and one has more letters in capitals.
table Piece | letters: Str {
  go        | "go"
  ed        | "ed"
  base      | "base"
  suffix    | "suffix"
  accented  | "éß"
}

type Capitals = lower | first | all
type Link = joined | hyphen | apostrophe

data Cased { piece: Piece, capitals: Capitals }

fn Cased.text(self) -> Text {
  letters = @piece.letters
  match @capitals {
    :lower => letters
    :first => {
      initial = unicode.first_graphemes(letters, 1)
      unicode.upper(initial) + letters.trim_prefix(initial)
    }
    :all => unicode.upper(letters)
  }
}

// A base like "go-ed" holds another word, as "well-being" does.
data Compound { first: Cased, rest: (Link, Cased)? }

fn Compound.text(self) -> Text {
  (link, second) = @rest else return @first.text()
  between = match link {
    :joined => ""
    :hyphen => "-"
    :apostrophe => "'"
  }

  @first.text() + between + second.text()
}

data CasedWord { spelling: Compound, base: Compound, suffix: Cased?, meaning: Compound? }

type CasedWords = List<CasedWord> where 1 <= it.size <= 6

test "outside its tiles and titles, a practice page has no word to write, in any capitals" (
  chosen: CasedWords,
) {
  list = chosen.map(drawn => Word(Entry {
    spelling: drawn.spelling.text(),
    prefixes: [],
    base: drawn.base.text(),
    suffixes: [drawn.suffix].filter_map(suffix => suffix?.text()),
  }))

  var meanings = Map<Text, Text>()
  for drawn in chosen {
    if drawn.meaning is some(meaning) { meanings[drawn.base.text()] = "as in {meaning.text()}" }
  }

  expect_nothing_to_be_given_away(list, 8, meanings)
}
