fn unhopeful() -> Entry {
  Entry { spelling: "unhopeful", prefixes: ["un"], base: "hope", suffixes: ["ful"] }
}

test "parts are separated by spaces, plus signs or commas" {
  line = each(
    "unhopeful = un- hope -ful",
    "  unhopeful=un-+hope+-ful  # week 3",
    "unhopeful\t= un-, hope, -ful",
    "unhopeful\u{a0}= un–\u{a0}hope –ful",
  )
  expect parse_line(line) == unhopeful()
}

test "blank lines and comments hold no word" {
  expect parse_line(each("", " \t", "# hope")) is none
}

test "a word that stands alone is its own base" {
  expect parse_line("hope") == Entry { spelling: "hope", prefixes: [], base: "hope", suffixes: [] }
}

test "a connecting vowel can be on either side of the base" {
  expect parse_line("geology = ge -o- -logy")?.suffixes == ["o", "logy"]
  expect parse_line("geology = ge- -o- logy")?.prefixes == ["ge", "o"]
}

test "an accent is the same however it was typed" {
  expect parse_line("cafe\u{301}s = cafe\u{301} -s") == parse_line("cafés = café -s")
}

test "each mistake is named" {
  expect parse_line("un- hope -ful") fails :no_equals_sign
  expect parse_line(each("= hope", "ice cream = ice- cream")) fails :not_one_word
  expect parse_line(each("a<b = a -b", "ab = a -<b")) fails :bad_character('<')
  expect parse_line("a = b = c") fails :bad_character('=')
  expect parse_line("unhopeful = un-hope-ful") fails :stray_hyphen("un-hope-ful")
  expect parse_line("hopeful = hope - ful") fails :stray_hyphen("-")
  expect parse_line(each("hope =", "undo = un- do-")) fails :no_base
  expect parse_line("hopeful = hope + ful") fails :two_bases("hope", "ful")
  expect parse_line("hopeful = hope ful-") fails :prefix_after_base("ful-")
  expect parse_line("undo = -un do") fails :suffix_before_base("-un")
}

test "a base may hold single hyphens if the word holds one too" {
  expect parse_line(each("x-rays = x-ray -s", "x–rays = x–ray –s"))
    == Entry { spelling: "x-rays", prefixes: [], base: "x-ray", suffixes: ["s"] }
  expect parse_line("ex-son-in-law = ex- son-in-law")?.base == "son-in-law"
  expect parse_line("xrays = x-ray -s") fails :stray_hyphen("x-ray")
  expect parse_line(each("x--ray = x--ray", "x--ray")) fails :stray_hyphen("x--ray")
  expect parse_line("x-ray") fails :hyphen_in_lone_word("x-ray")
}

test "a prefix or a suffix may not hold a hyphen" {
  expect parse_line("x-rayer = x-ray- er") fails :stray_hyphen("x-ray-")
  expect parse_line("son-in-law = son -in-law") fails :stray_hyphen("-in-law")
}

test "a hidden character is named by its number" {
  expect Mistake.bad_character('\u{200b}').message()
    == "a word can't contain the hidden character U+200b"
}

test "any line gives a mistake, or parts that aren't empty" (line: Text) {
  entry = parse_line(line) catch _ { return }
  if entry is some(found) { expect found.parts().all(part => not part.is_empty()) }
}

test "a sharp sign in a word is a mistake, and doesn't begin a comment" {
  expect parse_line(each("C#", "F#m = F# -m", "hope# week 3")) fails :bad_character('#')
}

// The character is typed in a word, and then in a part. A space or an = would end the word.
fn expect_kept_or_refused(c: Char) {
  if c.is_space() or c == '=' { return }
  typed = each("q{c}", "q{c}q")
  tidied = unicode.nfc(typed).replace("–", "-")
  (line, spelling, suffixes): (Text, Text, List<Text>) = each(
    (typed, tidied, []),
    ("{typed}s = {typed} -s", "{tidied}s", ["s"]),
    ("qs = {typed} -s", "qs", ["s"]),
  )
  entry = parse_line(line) catch _ { return }
  expect entry?.spelling == spelling and entry?.suffixes == suffixes
}

test "no ASCII character silently cuts a line short" {
  expect_kept_or_refused(Char(u8(each(0..128))))
}

test "no other character silently cuts a line short" (c: Char) { expect_kept_or_refused(c) }
