import ./samples { Glossary, Sample, Samples, SmallLimit, word }

// Each panel as "base number/count: words".
fn divided(lines: [Str], max_words: WordLimit, paper: Paper? = none) -> List<Text> {
  make_panels(lines.map(word), max_words, paper).map(panel => {
    "{panel.base} {panel.number}/{panel.count}: {panel.words.map(found => found.spelling).join(" ")}"
  })
}

const hope: List<Str> = [
  "hoping = hope -ing",
  "hopelessly = hope -less -ly",
  "hopeful = hope -ful",
  "hope",
  "hopefully = hope -ful -ly",
  "unhopeful = un- hope -ful",
  "hopeless = hope -less",
]

test "words are grouped by base, and a repeated word is shown once" {
  expect divided(["hopping = hop -ing", "hoping = hope -ing", "hop", "hop = hop"], 8)
    == ["hop 1/1: hop hopping", "hope 1/1: hoping"]
}

test "one spelling with two sets of parts is in both families" {
  expect divided(["unionized = union -ize -ed", "unionized = un- ion -ize -ed"], 8)
    == ["union 1/1: unionized", "ion 1/1: unionized"]
}

test "a family that just fits isn't split" { expect divided(hope, 7).size == 1 }

test "a large family is split between its endings" {
  expect divided(hope, 6)
    == ["hope 1/2: hope hopeful unhopeful hopefully", "hope 2/2: hoping hopeless hopelessly"]
}

test "an ending that's too large is split by the next suffix" {
  expect divided(hope, 2) == [
    "hope 1/4: hope hoping",
    "hope 2/4: hopeless hopelessly",
    "hope 3/4: hopeful unhopeful",
    "hope 4/4: hopefully",
  ]
}

test "words that differ only in their prefixes are split evenly" {
  expect divided(["do", "undo = un- do", "redo = re- do", "outdo = out- do"], 3)
    == ["do 1/2: do outdo", "do 2/2: redo undo"]
}

test "a mark at a word's end doesn't part it from the words with no suffix" {
  lines: List<Str> = ["fact", "facts = fact -s", "effect = ex- fact", "artifact = arti- fact"]
  expect divided(lines, 3) == ["fact 1/2: fact artifact effect", "fact 2/2: facts"]
}

// A word with a prefix has just the suffixes that were entered.
fn entered_ending(found: Word) -> List<Text> {
  letters_of(found.suffixes).filter(letters => letters != "" or found.prefixes.is_empty())
}

test "each word is in one panel, with all that share an ending that fits" (
  chosen: List<Sample>,
  max_words: SmallLimit,
) {
  list = Set.of(samples.words_of(chosen)).keys()
  panels = make_panels(list, max_words)
  for found in list {
    [panel] = panels.filter(panel => panel.words.has(found)) else panic("it isn't in one panel")
    for depth in 0..=3 {
      ending = entered_ending(found).first_items(depth).map(letters => copy letters)
      relatives = list.filter(other => {
        other.base == found.base and entered_ending(other).first_items(depth) == ending
      })

      if relatives.size <= max_words { expect relatives.all(other => panel.words.has(other)) }
    }
  }
}

// The sizes of the panels, for a family that has this many words with each ending, in order.
fn panel_sizes(endings: [Int], max_words: WordLimit, paper: Paper? = none) -> List<Int> {
  var list = List<Word>()
  for at, count in endings {
    suffix = at.zero_pad(3)
    for prefix in 0..count {
      list.push(word("{prefix}do{suffix} = {prefix}- do -{suffix}"))
    }
  }

  make_panels(list, max_words, paper).map(panel => panel.words.size)
}

test "a split doesn't leave one word by itself for no reason" {
  expect panel_sizes([4, 5, 1], 8) == [4, 6]
  expect panel_sizes([4, 4, 1], 8) == [4, 5]
  expect panel_sizes([13], 4) == [4, 3, 3, 3]
}

// Every way to cut these endings, in order, into panels that hold them.
fn all_divisions(endings: [Int], max_words: Int) -> List<List<Int>> {
  if endings.is_empty() { return [[]] }
  var found = List<List<Int>>()
  for count in 1..=endings.size {
    first: List<Int> = [endings[..count].sum()]
    if first[0] > max_words { break }
    for rest in all_divisions(endings[count..], max_words) { found.push(first + rest) }
  }

  found
}

fn spread(sizes: [Int]) -> Int { (sizes.max() else 0) - (sizes.min() else 0) }

test "a family takes as few panels as it can, and two are as even as they can be" {
  max_words = 5
  endings = [each(0..=5), each(1..=5), each(1..=5), each(1..=5)].filter(count => count > 0)
  best = all_divisions(endings, max_words).min_by(sizes => (sizes.size, spread(sizes)))
    else panic("each ending fits in a panel")
  found = panel_sizes(endings, max_words)
  expect found.size == best.size
  if found.size == 2 { expect spread(found) == spread(best) }
}

test "panels of words that needn't stay together differ by one word at most" {
  count = each(1..=40)
  max_words = each(1..=9)
  found = panel_sizes(each([count], List.filled(count, 1)), max_words)
  expect found.size == count.ceil_div(max_words) and spread(found) <= 1
}

test "eight rows fit on Letter, and are split evenly on A4" {
  expect panel_sizes(List.filled(8, 1), 8, :letter) == [8]
  expect panel_sizes(List.filled(8, 1), 8, :a4) == [4, 4]
}

test "a meaning leaves room for seven rows on either paper" {
  (rows, sizes): (Int, List<Int>) = each((7, [7]), (8, [4, 4]))
  list = List.filled_by(rows, row => word("do{row} = do -{row}"))
  found = make_panels(list, 8, each(Paper.all), Map.of_pairs([("do", "to act")]))
  expect found.map(panel => panel.words.size) == sizes
}

test "on paper, panels of words that needn't stay together are as few and as even as they can be" {
  count = each(1..=24)
  max_words = each(3, 8, 100)
  (sheet, rows) = each((Paper.a4, 7), (Paper.letter, 8))
  found = panel_sizes(each([count], List.filled(count, 1)), max_words, sheet)
  expect found.size == count.ceil_div(min(max_words, rows)) and spread(found) <= 1
}

test "words that are too wide together are split, though each fits" {
  lines: List<Str> = ["electrochemical = electro- chem -ical", "chemistries = chem -ist -ry -s"]
  expect divided(lines, 8).size == 1
  expect divided(lines, 8, :a4) == ["chem 1/2: electrochemical", "chem 2/2: chemistries"]
}

test "a word that's too wide by itself doesn't part the words that fit" {
  long = "m".repeat(30)
  expect divided(["doa = do -a", "do{long} = do -{long}", "doz = do -z"], 8, :a4)
    == ["do 1/2: doa doz", "do 2/2: do{long}"]
  expect divided(["ado = a- do", "{long}do = {long}- do", "zdo = z- do"], 8, :a4)
    == ["do 1/2: ado zdo", "do 2/2: {long}do"]
}

test "a family that fits isn't split, even if it wouldn't fit without one of its words" {
  lines = "abcdef".char_list().flat_map(prefix => ["l", "ll"].map(letters => {
    "{prefix}fue{letters}ed = {prefix}- fuel -ed"
  }))

  list = lines.map(line => word(line))
  expect make_panels(list, 12, :a4).size == 1
  expect make_panels(list[..11], 12, :a4).size == 2
}

// This goes by the whole drawing, and not by the program's own measure.
fn is_drawn_within(sheet: Paper, list: [Word], meanings: Map<Text, Text>) -> Bool {
  paper.has_room_for(sheet, layout.draw(make_panels(list, list.size, none, meanings)[0]))
}

test "no words make no panels, on any paper" (max_words: SmallLimit, glossary: Glossary) {
  expect make_panels([], max_words, each(Paper.all), glossary.meanings()).is_empty()
}

test "on paper, each word is in one panel that fits, with all that share an ending that fits" (
  chosen: Samples,
  max_words: SmallLimit,
  sheet: Paper,
  glossary: Glossary,
) {
  list = Set.of(samples.words_of(chosen)).keys()
  meanings = glossary.meanings()
  panels = make_panels(list, max_words, sheet, meanings)
  for panel in panels {
    expect panel.words.size <= max_words
    expect panel.words.size == 1 or is_drawn_within(sheet, panel.words, meanings)
    expect panel.count == panels.count(other => other.base == panel.base)
  }

  for found in list {
    [panel] = panels.filter(panel => panel.words.has(found)) else panic("it isn't in one panel")
    for depth in 0..=4 {
      ending = entered_ending(found).first_items(depth).map(letters => copy letters)
      relatives = list.filter(other => {
        other.base == found.base and entered_ending(other).first_items(depth) == ending
      })

      if not relatives.all(other => panel.words.has(other)) {
        expect relatives.size > max_words or not is_drawn_within(sheet, relatives, meanings)
      }
    }
  }
}
