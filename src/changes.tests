// Every spelling that the known patterns allow at a join, apart from the plain one.
fn spellings(side: Side, before: Str, after: Str) -> Text {
  Join { side, before, after }.regular_changes()
    .filter(known => known.kind != :plain)
    .map(known => "{known.kind.name} {known.letters.apply(before, after) else "?"}")
    .join(", ")
}

test "the patterns before a suffix" {
  (stem, suffix, expected) = each(
    ("hope", "ing", "dropped hoping"),
    ("shine", "y", "dropped shiny"),
    ("gentle", "ly", "dropped gently"),
    ("logy", "ist", "dropped logist"),
    ("hop", "ing", "doubled hopping"),
    ("up", "er", "doubled upper"),
    ("quit", "ing", "doubled quitting"),
    ("fuel", "ed", "doubled fuelled"),
    ("happy", "ness", "changed happiness"),
    ("y", "ly", "changed ily"),
    ("try", "s", "changed tries"),
    ("die", "ing", "dropped diing, changed dying"),
    ("able", "ity", "dropped ablity, changed ability"),
    ("leaf", "s", "changed leaves"),
    ("knife", "es", "dropped knifes, changed knives"),
    ("box", "s", "added boxes"),
    ("panic", "ed", "doubled panicced, added panicked"),
  )
  expect spellings(:suffix, stem, suffix) == expected
}

test "a pattern doesn't apply outside its conditions" {
  (stem, suffix) = each(
    ("true", "ly"),
    ("day", "ly"),
    ("hop", "ful"),
    ("rain", "ing"),
    ("help", "ing"),
    ("box", "ing"),
    ("cat", "s"),
    ("music", "ly"),
    ("in", "possible"),
  )
  expect spellings(:suffix, stem, suffix) == ""
}

test "a prefix can change to suit the next letter, or take a hyphen" {
  expect spellings(:prefix, "in", "possible") == "added in-possible, changed impossible"
  expect spellings(:prefix, "In", "legal") == "added In-legal, changed Illegal"
  expect spellings(:prefix, "ad", "quire") == "added ad-quire, changed acquire"
  expect spellings(:prefix, "un", "pack") == "added un-pack"
  expect spellings(:prefix, "re", "enter") == "added re-enter"
}

test "an edit that no pattern allows is an exception" {
  drop_e = Edit { cut_before: "e" }
  expect Join { side: :suffix, before: "true", after: "ism" }.classify(drop_e).kind == :dropped
  expect Join { side: :suffix, before: "true", after: "ly" }.classify(drop_e).kind == :exception
  expect Join { side: :suffix, before: "true", after: "ly" }.classify(Edit {}).kind == :plain
}

test "an edit needs the letters that it cuts" {
  letters = Edit { cut_before: "o", added: "x", cut_after: "e" }
  expect letters.apply("go", "ed") == "gxd"
  expect letters.apply("be", "ed") is none
  expect letters.apply("go", "ing") is none
}

test "any two parts have regular changes that only cut the first" (
  side: Side,
  before: Text,
  after: Text,
) {
  expect Join { side, before, after }.regular_changes().all(known => known.letters.cut_after == "")
}
