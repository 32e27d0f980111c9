// Returns none if a part doesn't have the letters that are to be cut from it.
pub fn apply(letters: Edit, before: Str, after: Str) -> Text? {
  head = try before.strip_suffix(letters.cut_before)
  tail = try after.strip_prefix(letters.cut_after)
  head + letters.added + tail
}

// Every spelling that the known patterns allow at a join, apart from the plain one.
fn spellings(side: Side, before: Str, after: Str) -> Text {
  Join { side, before, after }.regular_changes()
    .filter(known => known.kind != :plain)
    .map(known => "{known.kind.name} {apply(known.letters, before, after) else "?"}")
    .join(", ")
}

test "the patterns before a suffix" {
  (stem, suffix, expected) = each(
    ("hope", "ing", "dropped hoping"),
    ("shine", "y", "dropped shiny"),
    ("gentle", "ly", "dropped gently"),
    ("logy", "ist", "dropped logist"),
    ("hop", "ing", "doubled hopping"),
    ("up", "er", "doubled upper"),
    ("quit", "ing", "doubled quitting"),
    ("fuel", "ed", "doubled fuelled"),
    ("happy", "ness", "changed happiness"),
    ("y", "ly", "changed ily"),
    ("try", "s", "changed tries"),
    ("die", "ing", "dropped diing, changed dying"),
    ("able", "ity", "dropped ablity, changed ability"),
    ("leaf", "s", "changed leaves"),
    ("knife", "es", "dropped knifes, changed knives"),
    ("leaf", "es", "changed leaves"),
    ("knife", "s", "changed knives"),
    ("soliloquy", "s", "changed soliloquies"),
    ("gym", "y", "doubled gymmy"),
    ("box", "s", "added boxes"),
    ("kiss", "s", "added kisses"),
    ("waltz", "s", "added waltzes"),
    ("church", "s", "added churches"),
    ("wish", "s", "added wishes"),
    ("hero", "s", "added heroes"),
    ("zinc", "y", "added zincky"),
    ("zinc", "ing", "added zincking"),
    ("panic", "ed", "doubled panicced, added panicked"),
  )
  expect spellings(:suffix, stem, suffix) == expected
}

test "a pattern doesn't apply outside its conditions" {
  (stem, suffix) = each(
    ("true", "ly"),
    ("day", "ly"),
    ("hop", "ful"),
    ("rain", "ing"),
    ("help", "ing"),
    ("box", "ing"),
    ("cat", "s"),
    ("music", "ly"),
    ("in", "possible"),
    ("gentle", "ness"),
    ("tie", "s"),
    ("play", "ing"),
    ("play", "s"),
    ("leaf", "let"),
    ("knife", "ful"),
    ("month", "s"),
    ("wish", "ful"),
    ("box", "es"),
    ("zinc", "ate"),
  )
  expect spellings(:suffix, stem, suffix) == ""
}

test "a pattern that's for one suffix doesn't apply before others" {
  expect spellings(:suffix, "able", "ism") == "dropped ablism"
  expect spellings(:suffix, "agile", "ity") == "dropped agility"
  expect spellings(:suffix, "die", "ed") == "dropped died"
}

const alphabet = "abcdefghijklmnopqrstuvwxyz"

// The letters that allow a change of this kind, when each in turn takes the place of the ?.
fn letters_allowing(kind: Kind, stem: Str, suffix: Str) -> Text {
  alphabet.char_list()
    .map(letter => "{letter}")
    .filter(letter => {
      before = stem.replace("?", letter)
      after = suffix.replace("?", letter)
      Join { side: :suffix, before, after }.regular_changes().any(known => known.kind == kind)
    })
    .join("")
}

test letters_allowing {
  :dropped, "hope", "?"   => "aeiouy"
  :dropped, "hop?", "ed"  => "e"
  :dropped, "logy", "?"   => "i"
  :doubled, "hop", "?"    => "aeiouy"
  :doubled, "ho?", "ed"   => "bcdfgklmnprstvz"
  :doubled, "hoo?", "ed"  => "l"
  :doubled, "h?p", "ed"   => "aeiouy"
  :doubled, "?op", "ed"   => "bcdfghjklmnpqrstvwxyz"
  :changed, "t?y", "ed"   => "bcdfghjklmnpqrstvwxyz"
  :changed, "try", "?"    => "abcdefghjklmnopqrstuvwxyz"
  :changed, "die", "?"    => "i"
  :changed, "a?le", "ity" => "b"
  :changed, "leaf", "?"   => "s"
  :added, "a?", "s"       => "osxz"
  :added, "a?h", "s"      => "cs"
  :added, "box", "?"      => "s"
  :added, "zinc", "?"     => "eiy"
  :added, "zin?", "ed"    => "c"
}

test "a prefix can change to suit the next letter, or take a hyphen" {
  expect spellings(:prefix, "in", "possible") == "added in-possible, changed impossible"
  expect spellings(:prefix, "In", "legal") == "added In-legal, changed Illegal"
  expect spellings(:prefix, "ad", "quire") == "added ad-quire, changed acquire"
  expect spellings(:prefix, "un", "pack") == "added un-pack"
  expect spellings(:prefix, "re", "enter") == "added re-enter"
}

// For each prefix that changes, a word for every letter that changes it, as "stem:word".
const suited_prefixes: List<(Str, Str)> = [
  ("ad", "breviate:abbreviate count:account fix:affix grieve:aggrieve lot:allot nul:annul"),
  ("ad", "prove:approve quit:acquit range:arrange sure:assure tune:attune"),
  ("com", "cave:concave dense:condense firm:confirm genial:congenial join:conjoin lapse:collapse"),
  ("com", "note:connote quest:conquest rode:corrode sent:consent test:contest voke:convoke"),
  ("con", "bine:combine lect:collect mit:commit press:compress rect:correct"),
  ("dis", "fuse:diffuse"),
  ("en", "body:embody mesh:emmesh power:empower"),
  ("ex", "face:efface"),
  ("in", "balance:imbalance legal:illegal mobile:immobile pure:impure regular:irregular"),
  ("ob", "cur:occur fend:offend press:oppress"),
  ("sub", "ceed:succeed fix:suffix gest:suggest mon:summon press:suppress rogate:surrogate"),
  ("syn", "biosis:symbiosis logism:syllogism metry:symmetry pathy:sympathy"),
]

test "a prefix changes as it does in these words, and before no other letter" {
  for prefix in suited_prefixes.map(row => row.0) + ["un", "re", "non", "ab", "trans", "main"] {
    examples = suited_prefixes.filter(row => row.0 == prefix).flat_map(row => row.1.words().list())
    for example in examples {
      (stem, some(spelling)) = example.cut(':') else panic("{example} has no colon")
      expect spellings(:prefix, prefix, stem) == "added {prefix}-{stem}, changed {spelling}"
    }

    for letter in alphabet.chars {
      if not examples.any(example => example.chars.first() == letter) {
        expect spellings(:prefix, prefix, "{letter}a") == "added {prefix}-{letter}a"
      }
    }
  }
}

test "an edit that no pattern allows is an exception" {
  drop_e = Edit { cut_before: "e" }
  expect Join { side: :suffix, before: "true", after: "ism" }.classify(drop_e).kind == :dropped
  expect Join { side: :suffix, before: "true", after: "ly" }.classify(drop_e).kind == :exception
  expect Join { side: :suffix, before: "true", after: "ly" }.classify(Edit {}).kind == :plain
}

test "an edit needs the letters that it cuts" {
  letters = Edit { cut_before: "o", added: "x", cut_after: "e" }
  expect apply(letters, "go", "ed") == "gxd"
  expect apply(letters, "be", "ed") is none
  expect apply(letters, "go", "ing") is none
}

test "any two parts have regular changes that only cut the first" (
  side: Side,
  before: Text,
  after: Text,
) {
  expect Join { side, before, after }.regular_changes().all(known => known.letters.cut_after == "")
}

test "a regular change only cuts letters that its part has" (
  side: Side,
  before: Text,
  after: Text,
) {
  for known in Join { side, before, after }.regular_changes() {
    expect apply(known.letters, before, after) is not none
  }
}
