import unicode
import ./samples { Letters, Nonsense, text_of, word }

// Each change in reading order, as "kind cut+cut>added".
fn changes_in(line: Str) -> Text {
  found = word(line)
  (found.prefixes.reversed() + found.suffixes)
    .map(affix => {
      Change { kind, letters } = affix.change
      if kind == :plain {
        "plain"
      } else {
        "{kind.name} {letters.cut_before}+{letters.cut_after}>{letters.added}"
      }
    })
    .join(", ")
}

test "regular changes are found at their joins" {
  (line, expected) = each(
    ("hope", ""),
    ("unhopeful = un- hope -ful", "plain, plain"),
    ("hoping = hope -ing", "dropped e+>"),
    ("hoped = hope -ed", "dropped e+>"),
    ("hopping = hop -ing", "doubled +>p"),
    ("opening = open -ing", "plain"),
    ("noticeable = notice -able", "plain"),
    ("unluckily = un- luck -y -ly", "plain, plain, changed y+>i"),
    ("dying = die -ing", "changed ie+>y"),
    ("knives = knife -s", "changed fe+>ve"),
    ("panicking = panic -ing", "added +>k"),
    ("re-entries = re- entry -s", "added +>-, changed y+>ie"),
    (
      "unaccommodating = un- ad- con- mode -ate -ing",
      "plain, changed d+>c, changed n+>m, dropped e+>, dropped e+>",
    ),
    (
      "irreversibility = in- re- verse -ible -ity",
      "changed n+>r, plain, dropped e+>, changed le+>il",
    ),
  )
  expect changes_in(line) == expected
  expect not word(line).has_exception()
}

test "a known pattern holds in capitals" {
  (line, expected) = each(
    ("HOPING = HOPE -ING", "dropped E+>"),
    ("HOPing = HOPE -ing", "dropped E+>"),
    ("HOPPING = HOP -ING", "doubled +>P"),
    ("HAPPiness = HAPPY -ness", "changed Y+>i"),
    ("ILLEGAL = IN- LEGAL", "changed N+>L"),
    ("BOXES = BOX -S", "added +>E"),
    ("FAXes = FAX -s", "added +>e"),
    ("Hoping = Hope -ing", "dropped e+>"),
    ("BoxEs = Box -s", "exception +>E"),
    ("Hopeful = hope -ful", "exception hope+>Hope"),
  )
  expect changes_in(line) == expected
}

test "a change that fits no pattern is an exception, which is as small as it can be" {
  (line, expected) = each(
    ("truly = true -ly", "exception e+>"),
    ("daily = day -ly", "exception y+>i"),
    ("fully = full -ly", "exception l+>"),
    ("hopping = hope -ing", "exception e+>p"),
    ("description = de- scribe -ion", "plain, exception be+>pt"),
    ("expiring = ex- spire -ing", "exception +s>, dropped e+>"),
    ("went = go -ed", "exception go+ed>went"),
    ("unsung = un- sing", "exception +si>su"),
    ("mice = mouse", "exception ouse+>ice"),
    ("happi = happy", "exception y+>i"),
    ("crèmeux = créme -ux", "exception éme+>ème"),
  )
  expect changes_in(line) == expected
  expect word(line).has_exception()
}

test "a part that changes at both ends has a mark at each of its joins" {
  (line, expected) = each(
    ("emission = ex- mit -ion", "exception x+>, exception t+>ss"),
    ("transcription = trans- scribe -ion", "exception s+>, exception be+>pt"),
    ("ascription = ad- scribe -ion", "exception d+>, exception be+>pt"),
    ("fulfilment = full- fill -ment", "exception l+>, exception l+>"),
    ("awfully = awe -full -ly", "exception e+>, exception l+>"),
    ("affection = ad- fact -ion", "changed d+>f, exception act+>ect"),
  )
  expect changes_in(line) == expected
}

test "a known prefix change keeps its own mark, and a change inside the next part follows it" {
  (line, expected) = each(
    ("effect = ex- fact", "changed x+>f, exception act+>ect"),
    ("accept = ad- capt", "changed d+>c, exception apt+>ept"),
    ("illiterate = in- letter -ate", "changed n+>l, exception etter+>iter"),
    ("EFFECT = EX- FACT", "changed X+>F, exception ACT+>ECT"),
    ("re-sung = re- sing", "added +>-, exception ing+>ung"),
    ("acquaint = ad- cognit", "changed d+>c, exception cognit+>quaint"),
    ("suggest = sub- jest", "changed b+>g, exception jest+>gest"),
    ("suggestion = sub- jest -ion", "changed b+>g, exception jest+>gest"),
    ("coeffect = con- ex- fact", "exception n+>, changed x+>f, exception act+>ect"),
    ("uneffect = in- ex- fact", "exception in+>un, changed x+>f, exception act+>ect"),
    ("accummodate = ad- con- mode -ate", "changed d+>c, exception on+>um, dropped e+>"),
  )
  expect changes_in(line) == expected
}

test "a change stays before its part where the word shows no known prefix change" {
  (line, expected) = each(
    ("aspect = ad- spect", "exception d+>"),
    ("imoral = in- moral", "exception n+>"),
    ("Impossible = in- possible", "exception in+>Im"),
    ("mistook = mis- take", "exception +take>took"),
    ("forgotten = for- get -en", "exception +ge>go, doubled +>t"),
    ("unpimp = un- in- pimp", "plain, exception in+>"),
    ("inpimp = in- pimp", "plain"),
    ("adfacct = ad- fact", "exception +fa>fac"),
  )
  expect changes_in(line) == expected
}

test "a part that keeps its first letter has one exception, which follows it" {
  (line, expected) = each(
    ("pronunciation = pro- nounce -ate -ion", "plain, exception ounce+>unci, dropped e+>"),
    ("enunciate = ex- nounce -ate", "exception x+>, exception ounce+>unci"),
  )
  expect changes_in(line) == expected
}

test "a part that loses its first letter is replaced whole, by one exception" {
  expect changes_in("extinction = ex- stingue -ion") == "plain, exception stingue+>tinct"
  expect changes_in("excision = ex- scind -ion") == "plain, exception scind+>cis"
}

test "the join before a part that's replaced whole keeps its own change" {
  (line, expected) = each(
    ("Perennial = per- annu -al", "exception per+>Per, exception annu+>enni"),
    ("etinction = ex- stingue -ion", "exception x+>, exception stingue+>tinct"),
    ("hoptrion = hope -atx -ion", "dropped e+>, exception atx+>tr"),
    ("happiutral = happy -otx -al", "changed y+>i, exception otx+>utr"),
    ("hopputral = hop -otx -al", "doubled +>p, exception otx+>utr"),
  )
  expect changes_in(line) == expected
}

test "the spelling is divided by where its letters came from" {
  expect word("unhappiness = un- happy -ness").runs().map(run => "{run.role.name} {run.letters}")
    == ["prefix un", "base happ", "added i", "suffix ness"]
}

fn applied(starts: [Affix], base: Str, endings: [Affix]) -> Text? {
  apply_changes(starts, base, endings).map(runs => runs.map(run => run.letters).join(""))
}

test "a change can't cut letters that its part lacks, or that another change has cut" {
  cut_end = Affix {
    letters: "s",
    change: Change { kind: :exception, letters: Edit { cut_before: "e" } },
  }

  cut_start = Affix {
    letters: "a",
    change: Change { kind: :exception, letters: Edit { cut_after: "e" } },
  }

  expect applied([cut_start], "eve", [cut_end]) == "avs"
  expect applied([], "hop", [cut_end]) is none
  expect applied([cut_start], "e", [cut_end]) is none
}

test "any spelling is reproduced from any parts, which stay as they were entered" (
  nonsense: Nonsense,
) {
  entry = nonsense.entry()
  found = Word(entry)
  var built = found.base
  for affix in found.prefixes {
    built = changes.apply(affix.change.letters, affix.letters, built) else "?"
  }

  for affix in found.suffixes {
    built = changes.apply(affix.change.letters, built, affix.letters) else "?"
  }

  expect built == entry.spelling
  expect found.prefixes.reversed().map(affix => affix.letters) == entry.prefixes
  expect found.suffixes.map(affix => affix.letters).filter(part => part != "") == entry.suffixes
}

test "a word that a known pattern spells is never an exception" (stem: Letters, suffix: Letters) {
  base = text_of(stem)
  ending = text_of(suffix)
  for change in Join { side: :suffix, before: base, after: ending }.regular_changes() {
    spelling = changes.apply(change.letters, base, ending) else panic("a pattern fits its parts")
    expect not Word(Entry { spelling, prefixes: [], base, suffixes: [ending] }).has_exception()
  }
}

// Between them, these parts meet every known pattern. Made-up letters add overlaps between parts.
const prefixes: List<Str> = ["in", "con", "com", "ad", "sub", "ob", "ex", "dis", "en", "syn", "re"]

const stems: List<Str> = [
  "pose", "mit", "fable", "lie", "fly", "rife", "leaf", "mimic", "box", "bush",
]

const suffixes: List<Str> = ["y", "ly", "s", "es", "ing", "ity", "able", "ate", "ic", "al", "ify"]

type Part = real(u8) | made_up(Letters)

fn Part.text(self, real_parts: [Str]) -> Text {
  match self {
    :real(choice) => real_parts[Int(choice) % real_parts.size]
    :made_up(letters) => text_of(letters)
  }
}

// Each affix comes with a number that chooses among the regular changes at its join.
type Affixes = List<(Part, u8)> where it.size <= 4

data Regular { prefixes: Affixes, base: Part, suffixes: Affixes }

// The spelling is made by the chosen changes. Small numbers choose those that aren't plain.
fn Regular.entry(self) -> Entry {
  var entry = Entry {
    spelling: "",
    prefixes: @prefixes.map(affix => affix.0.text(prefixes)),
    base: @base.text(stems),
    suffixes: @suffixes.map(affix => affix.0.text(suffixes)),
  }

  parts = entry.parts()
  entry.spelling = parts[0]
  for at, (_, choice) in @prefixes + @suffixes {
    side: changes.Side = if at < @prefixes.size { :prefix } else { :suffix }
    allowed = Join { side, before: parts[at], after: parts[at + 1] }.regular_changes().reversed()
    letters = allowed[Int(choice) % allowed.size].letters
    entry.spelling =
      changes.apply(letters, entry.spelling, parts[at + 1]) else panic("a pattern fits")
  }

  entry
}

fn exception_count(found: Word) -> Int {
  (found.prefixes + found.suffixes).count(affix => affix.change.kind == :exception)
}

test "a word with regular changes on both sides has no exception" (regular: Regular) {
  found = Word(regular.entry())
  expect exception_count(found) == 0 and not found.has_exception()
}

test "a regular word has no exception when it's all in capitals" (regular: Regular) {
  Entry { spelling, prefixes: starts, base, suffixes: endings } = regular.entry()
  found = Word(Entry {
    spelling: spelling.upper_ascii(),
    prefixes: starts.map(part => part.upper_ascii()),
    base: base.upper_ascii(),
    suffixes: endings.map(part => part.upper_ascii()),
  })

  expect not found.has_exception()
}

test "one stray letter doesn't turn a word's other changes into exceptions" (regular: Regular) {
  entry = regular.entry()
  found = Word(Entry { ..entry, spelling: entry.spelling + "qx", suffixes: entry.suffixes + ["x"] })
  expect exception_count(found) == 1 and found.has_exception()
}

type PrefixChoices = List<(u8, u8)> where 1 <= it.size <= 4

fn in_capitals(letters: [samples.Letter]) -> Text {
  text_of(letters).upper_ascii().replace("é", "É")
}

// The prefixes change by the patterns, to suit a letter that the base may not have been entered
// with. The rest of the word has nothing to do with its parts. An irregular prefix may come first.
// That one is in capitals, and only loses letters, so there's no doubt about where it ends.
test "every known prefix change keeps its own mark, whatever else changes" (
  odd_start: (Letters, Letters)?,
  choices: PrefixChoices,
  base: Part,
  entered_base: Part?,
  endings: samples.Parts,
  rest: Letters?,
) {
  regular = Regular {
    prefixes: choices.map(((part, change)) => (Part.real(part), change)),
    base,
    suffixes: [],
  }.entry()

  var entry = Entry { ..regular, suffixes: endings.map(text_of) }
  if entered_base is some(other) { entry.base = other.text(stems) }
  first_letter = regular.base.chars.first() else panic("a base has letters")
  entry.spelling = regular.spelling.trim_suffix(regular.base) + "{first_letter}"
  if rest is some(letters) { entry.spelling += text_of(letters) }
  if odd_start is some((kept, lost)) {
    entry.prefixes.insert(0, in_capitals(kept + lost))
    entry.spelling = in_capitals(kept) + entry.spelling
  }

  found = Word(entry)
  for depth, affix in Word(regular).prefixes {
    if affix.change.kind != :plain { expect found.prefixes[depth].change == affix.change }
  }
}

test "no number of regular changes is mistaken for one exception" {
  // Each -ee drops an e. One exception could take as many from the base.
  count = each(1, 8, 20, 21, 40)
  run = "e".repeat(count)
  expect not word("h{run}{run}d = h{run} {"-ee ".repeat(count)} -ed").has_exception()
}

type Few = Int where 0 <= it <= 3
type KeptCount = Int where 1 <= it <= 4

// How many letters a join cuts and adds, and how many the part after it keeps.
data JoinPlan { cut_before: Few, added: Few, cut_after: Few, kept: KeptCount }

type JoinPlans = List<JoinPlan> where 1 <= it.size <= 4

fn next_letters(edit unused: List<Char>, count: Int) -> Text {
  unused.split_off(unused.size - count).map(letter => "{letter}").join("")
}

fn entry_of(spelling: Str, parts: [Text], base_at: Int) -> Entry {
  Entry {
    spelling,
    prefixes: copy parts[..base_at],
    base: parts[base_at],
    suffixes: copy parts[base_at + 1..],
  }
}

// No letter is used twice, so there's no doubt about which part or which join it belongs to.
test "each change is found at the join where it was made" (
  first_kept: KeptCount,
  plans: JoinPlans,
  prefix_count: u8,
) {
  var unused = "ABCDEFGHIJKLMNOPQRSTUVWXYZabcdéfghijklmñopqrstüvwxyz0123456789".char_list()
  var spelling = next_letters(edit unused, first_kept)
  var parts: List<Text> = [spelling], made = List<Edit>()
  for plan in plans {
    letters = Edit {
      cut_before: next_letters(edit unused, plan.cut_before),
      added: next_letters(edit unused, plan.added),
      cut_after: next_letters(edit unused, plan.cut_after),
    }

    kept = next_letters(edit unused, plan.kept)
    parts[parts.size - 1] += letters.cut_before
    parts.push(letters.cut_after + kept)
    spelling += letters.added + kept
    made.push(letters)
  }

  // A part that's cut at both ends is replaced whole, at the join after it. The join before it
  // keeps a new letter for each one that it cuts.
  for at in reverse 1..made.size {
    if made[at - 1].cut_after == "" or made[at].cut_before == "" { continue }
    kept = parts[at].trim_prefix(made[at - 1].cut_after).trim_suffix(made[at].cut_before)
    staying = copy unicode.first_graphemes(made[at - 1].added, made[at - 1].cut_before.char_count())
    added = made[at - 1].added.trim_prefix(staying) + kept + made[at].added
    made[at] = Edit { ..made[at], cut_before: parts[at], added }
    made[at - 1] = Edit { cut_before: made[at - 1].cut_before, added: staying }
  }

  found = Word(entry_of(spelling, parts, Int(prefix_count) % parts.size))
  expect (found.prefixes.reversed() + found.suffixes).map(affix => affix.change.letters) == made
}

// After its first letter, which it may lose, a part loses, gains and keeps some letters, twice
// over.
data Rework { lost: Few, gained: Few, kept: Few }

type ReworkedParts = List<(Bool, Rework, Rework)> where 3 <= it.size <= 5

// No letter is used twice, so there's no doubt about which ones a part keeps.
test "no part is rewritten by two exceptions" (plans: ReworkedParts, prefix_count: u8) {
  var unused = List.filled_by(100, i => Char.of(u32(0x410 + i)) else panic("these are Cyrillic"))
  var parts = List<Text>(), spelling = ""
  for (loses_first, inside, at_end) in plans {
    var part = next_letters(edit unused, 1)
    if not loses_first { spelling += part }
    for rework in [inside, at_end] {
      kept = next_letters(edit unused, rework.kept)
      part += next_letters(edit unused, rework.lost) + kept
      spelling += next_letters(edit unused, rework.gained) + kept
    }

    parts.push(part)
  }

  found = Word(entry_of(spelling, parts, Int(prefix_count) % parts.size))
  marks = (found.prefixes.reversed() + found.suffixes).map(affix => affix.change)
  for at in 1..marks.size {
    is_named_before = marks[at - 1].letters.cut_after != ""
    is_named_after = marks[at].kind == :exception and marks[at].letters.cut_before != ""
    expect not (is_named_before and is_named_after)
  }
}

// Every spelling that has a known pattern or no change at each join, apart from any that's given.
fn spellings_of(entry: Entry, given: (Int, Edit)? = none) -> List<Text> {
  parts = entry.parts()

  // Each is the word before a part, and what's left of that part.
  var found: List<(Text, Text)> = [("", parts[0])]
  for at in 0..parts.size - 1 {
    side: changes.Side = if at < entry.prefixes.size { :prefix } else { :suffix }
    join = Join { side, before: parts[at], after: parts[at + 1] }
    edits: List<Edit> = match given {
      some((place, letters)) if place == at => [letters]
      else => join.regular_changes().map(change => change.letters)
    }

    found = found.flat_map(((so_far, rest)) => edits.filter_map(letters => {
      kept = try rest.strip_suffix(letters.cut_before)
      some((so_far + kept + letters.added, copy parts[at + 1].trim_prefix(letters.cut_after)))
    }))
  }

  found.map(((so_far, rest)) => so_far + rest)
}

// The suffix may go at either of its joins.
fn spellings_without(entry: Entry, suffix: Int) -> List<Text> {
  letters = entry.suffixes[suffix]
  at = entry.prefixes.size + suffix
  at_start = spellings_of(entry, (at, Edit { cut_after: letters }))
  if suffix == entry.suffixes.size - 1 { return at_start }
  at_start + spellings_of(entry, (at + 1, Edit { cut_before: letters }))
}

// For each exception, which suffix it drops whole, or -1 if it does anything else.
fn dropped_suffixes(found: Word) -> List<Int> {
  var dropped = found.prefixes.filter(affix => affix.change.kind == :exception).map(_ => -1)
  for at, Affix { letters, change } in found.suffixes {
    if change.kind != :exception { continue }
    is_earlier = at > 0 and change.letters == Edit { cut_before: found.suffixes[at - 1].letters }
    is_own = change.letters == Edit { cut_after: letters }
    dropped.push(if is_own { at } else if is_earlier { at - 1 } else { -1 })
  }

  dropped
}

// Whichever suffix is left out, the word may also be spelled regularly, or without a later one.
fn expect_the_last_suffix_that_can_to_go(entry: Entry, choice: Int) {
  regular = spellings_of(entry)
  shortened = List.filled_by(entry.suffixes.size, suffix => spellings_without(entry, suffix))
  for spellings in shortened {
    spelling = spellings[choice % spellings.size]
    last = shortened.find_last_where(others => others.has(spelling)) else panic("it's among them")
    expected: List<Int> = if regular.has(spelling) { [] } else { [last] }
    expect dropped_suffixes(Word(Entry { ..entry, spelling })) == expected
  }
}

test "if dropping a suffix spells a word, the last that would do is its only exception" (
  regular: Regular,
  choice: u16,
) {
  expect_the_last_suffix_that_can_to_go(regular.entry(), Int(choice))
}

// With so few letters, parts repeat each other's, and several suffixes would often do.
type Echo = e | s | es | se | y | ies
type Echoes = List<Echo> where 2 <= it.size <= 6

test "the last suffix that would do is dropped, however the parts' letters repeat" (
  parts: Echoes,
  choice: u16,
) {
  expect_the_last_suffix_that_can_to_go(
    entry_of("", parts.map(part => copy part.name), 0),
    Int(choice),
  )
}

test "a dropped suffix is marked after it, unless a known pattern has that join" {
  (line, expected) = each(
    ("analyses = ana- lyse -is -s", "plain, plain, exception is+>"),
    ("communism = commune -ist -ism", "dropped e+>, exception ist+>"),
    ("axes = ax -is -s", "exception +is>, added +>e"),
    ("CRISES = CRIS -IS -S", "exception +IS>, added +>E"),
    ("immixed = in- mixed -ed", "changed n+>m, exception +ed>"),
  )
  expect changes_in(line) == expected
}
