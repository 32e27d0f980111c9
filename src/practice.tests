import ./samples { word }

// What's left of the mark after the first word's base, on a page that has all of these words.
fn label_on_page(lines: [Str]) -> Text {
  list = lines.map(word)
  suffix = list[0].suffixes[0]
  mark = marks.mark_for(suffix.change, list[0].base, suffix.letters) else panic("there's no mark")
  if Answers(list).allow_label(mark) { mark.label() } else { "" }
}

test "a regular mark is left empty" {
  line = each("hoping = hope -ing", "hopping = hop -ing", "tried = try -ed", "boxes = box -s")
  expect label_on_page([line]) == ""
}

test "an exception keeps its label" {
  expect label_on_page(["production = pro- duce -ion"]) == "duce → duct"
  expect label_on_page(["repaid = re- pay -ed"]) == "pay + ed → paid"
  expect label_on_page(["children = child -en"]) == "add r"
  expect label_on_page(["put = put -ed"]) == "drop ed"
}

test "an exception loses its label if any finished word on the page follows its arrow" {
  expect label_on_page(["paid = pay -ed"]) == ""
  expect label_on_page(["mice = mouse"]) == ""
  expect label_on_page(["repaid = re- pay -ed", "paid = pay -ed"]) == ""
  expect label_on_page(["production = pro- duce -ion", "duct"]) == ""
}

test "letters that only happen to spell a finished word don't give it away" {
  expect label_on_page(["scription = scribe -ion", "rip = ripe"]) == "scribe → script"
}

test "an exception loses its label for a word to write in any capitals" {
  expect label_on_page(["repaid = re- pay -ed", "PAID = PAY -ED"]) == ""
  expect label_on_page(["REPAID = RE- PAY -ED", "paid = pay -ed"]) == ""
  expect label_on_page(["nowentby = no -by", "Went = go -ed"]) == ""
}

test "an exception loses its label for a word to write on either side of its arrow" {
  expect label_on_page(["well-beins = well-being -s", "being = be -ing"]) == ""
  expect label_on_page(["Hoping = hope -ing", "Hope = hope"]) == ""
}

test "a word that's itself a part only takes a label that leads to it, with the same capitals" {
  expect label_on_page(["Hopeful = hope -ful", "hope"]) == "hope → Hope"
  expect label_on_page(["Hopeful = hope -ful", "Hope"]) == ""
}

test "a heading gives a word away in any capitals" {
  expect Answers([word("Prefix = Pre- fix")]).are_given_away_by("prefix")
  expect not Answers([word("Prefixes = Pre- fix -s")]).are_given_away_by("prefix")
}

test "an exception with no arrow loses its label if it adds a finished word that isn't a part" {
  expect label_on_page(["nowentby = no -by", "went = go -ed"]) == ""
  expect label_on_page(["no-went-by = no -by", "went = go -ed"]) == ""
  expect label_on_page(["nowentby = no -by", "went"]) == "add went"
}

fn clue_on_page(meaning: Str) -> Text {
  lines: List<Str> = [
    "hope",
    "hopeful = hope -ful",
    "x-rays = x-ray -s",
    "cafés = café -s",
    "can't = can -'t",
  ]
  Answers(lines.map(word)).clue(meaning)
}

test "a meaning with no word to write in it is the clue, as typed" {
  meaning = each("to hope", "hopefully, unhopeful", "an x–ray", "a  cafe\u{301}", "hopeful2", "x")
  expect clue_on_page(meaning) == meaning
}

test "a word to write is blanked out of a meaning, whatever is beside it" {
  (before, after) = each(
    ("", ""),
    ("to be ", " of it"),
    ("(", ")"),
    ("\"", ",\""),
    ("'", "'s"),
    ("un-", "—or not"),
    ("glad/", "…"),
    ("so\u{a0}", "."),
  )
  expect clue_on_page("{before}hopeful{after}") == "{before}_______{after}"
}

test "a word is blanked however it was typed, and each time" {
  expect clue_on_page("Hopeful, HOPEFUL hopeful") == "_______, _______ _______"
  expect clue_on_page(each("x-rays", "X–rays", "x rays", "x\u{2011}rays")) == "______"
  expect clue_on_page(each("cafés", "cafe\u{301}s", "CAFÉS", "can't", "can’t")) == "_____"
}

test "words that overlap in a meaning are both blanked" {
  list = ["a-b = a -b", "b-c = b -c"].map(word)
  expect Answers(list).clue("a-b-c d") == "_____ d"
}

test "a word is blanked even if its capitals have more letters" {
  expect Answers([word("maße = maß -e")]).clue("MASSE, Maße, mas") == "_____, ____, mas"
}
