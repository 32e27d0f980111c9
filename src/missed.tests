import ./entries { Entry }
import ./samples { word }

// The usual spelling of these parts when they're typed with no change, or "" if there's no warning.
fn unchanged(parts: Str) -> Text {
  usual_spelling(word("{parts.replace("-", "").replace(" ", "")} = {parts}")) else ""
}

test "each kind of missed change is made" {
  (parts, expected) = each(
    ("hope -ing", "hoping"),
    ("type -ing", "typing"),
    ("critique -ing", "critiquing"),
    ("age -ing", "aging"),
    ("happy -ness", "happiness"),
    ("try -s", "tries"),
    ("soliloquy -s", "soliloquies"),
    ("quit -ing", "quitting"),
    ("yap -ed", "yapped"),
    ("gym -ing", "gymming"),
    ("up -er", "upper"),
    ("re- run -ing", "rerunning"),
    ("box -s", "boxes"),
    ("in- put", "imput"),
    ("in- re- place -able", "irreplaceable"),
    ("act -ive -ate -ion", "activeation"),
    ("just -ify -s", "justifies"),
  )
  expect unchanged(parts) == expected
}

test "a word outside the rules gets no warning" {
  expect unchanged(
    each(
      "hope",
      "notice -able",
      "change -able",
      "be -ing",
      "ye -ing",
      "dye -ing",
      "see -ing",
      "queue -ing",
      "purée -ing",
      "nucle -us",
      "open -ing",
      "rain -ing",
      "help -ing",
      "a -ic -ed",
      "photo -s",
      "play -ed",
      "try -ing",
      "baby -'s",
      "luck -y -ly",
      "try- out",
      "hope- ing",
      "in -ly",
      "con- press",
    )
  ) == ""
}

test "a join that has a mark, or a word that has an exception, gets no warning" {
  line = each(
    "hoping = hope -ing",
    "sicked = sic -ed",
    "in-patient = in- patient",
    "unhopeing = in- hope -ing",
    "hopeings = hope -ing",
  )
  expect usual_spelling(word(line)) is none
}

test "all of a word's missed changes are made, beside those that it has" {
  expect unchanged("in- move -able") == "immovable"
  expect usual_spelling(word("immoveability = in- move -able -ity")) == "immovability"
}

test "a new letter takes the case of its part's last letter" {
  (parts, expected) = each(
    ("TRY -S", "TRIES"),
    ("TRY -s", "TRIEs"),
    ("Try -S", "TrieS"),
    ("HOPE -ING", "HOPING"),
    ("NOTICE -ABLE", ""),
    ("QUIT -ing", "QUITTing"),
    ("FAX -s", "FAXEs"),
    ("In- LEGAL", "IlLEGAL"),
    ("IN- legal", "ILlegal"),
  )
  expect unchanged(parts) == expected
}

// The letters that bring a warning, when each in turn takes the place of the ?.
fn letters_warned(parts: Str) -> Text {
  "abcdefghijklmnopqrstuvwxyz".char_list()
    .map(letter => "{letter}")
    .filter(letter => unchanged(parts.replace("?", letter)) != "")
    .join("")
}

test letters_warned {
  "ho?e -ing"  => "bcdfghjklmnpqrstvwxz"
  "ho?e -able" => "bdfhjklmnpqrstvwxz"
  "h?pe -ing"  => "aeiouy"
  "?pe -ing"   => "aeiou"
  "t?y -ed"    => "bcdfghjklmnpqrstvwxz"
  "try -?a"    => "abcdefghjklmnopqrstuvwxyz"
  "ho? -ed"    => "bcdfgklmnprstvz"
  "h?p -ed"    => "aeiouy"
  "q?p -ed"    => "aeioy"
  "?ol -ed"    => "bcdfghjklmnpqrstvwxyz"
  "a? -s"      => "sxz"
  "a?h -s"     => "cs"
  "in- ?a"     => "blmpr"
}

const endings: List<Str> = [
  "able", "ed", "er", "est", "ing", "ion", "y", "s", "es", "al", "ate", "en", "ish", "ly", "ous",
]

fn endings_warned(base: Str) -> Text {
  endings.filter(ending => unchanged("{base} -{ending}") != "").join(" ")
}

test endings_warned {
  "hope"   => "able ed er est ing ion y"
  "notice" => "ed er est ing ion y"
  "hop"    => "ed er est ing"
  "box"    => "s"
}

// These are the letters that the rules ask about.
type StemLetter = a | e | u | y | q | c | l | n | p | s | h | capital_y | capital_p | accented
type Stem = List<StemLetter> where 1 <= it.size <= 4
type Endings = List<u8> where it.size <= 3

fn StemLetter.text(self) -> Str {
  match self {
    :capital_y => "Y"
    :capital_p => "P"
    :accented => "é"
    else => @name
  }
}

test "a student who takes the advice gets no exception, and no second warning" (
  has_prefix: Bool,
  stem: Stem,
  choices: Endings,
) {
  var entry = Entry {
    spelling: "",
    prefixes: if has_prefix { ["in"] } else { [] },
    base: stem.map(letter => letter.text()).join(""),
    suffixes: choices.map(choice => copy endings[Int(choice) % endings.size]),
  }

  entry.spelling = entry.parts().join("")
  advice = usual_spelling(Word(entry)) else return
  mended = Word(Entry { ..entry, spelling: advice })
  expect not mended.has_exception() and usual_spelling(mended) is none
}
