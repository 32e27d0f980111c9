fn unhopeful() -> Entry {
  Entry { spelling: "unhopeful", prefixes: ["un"], base: "hope", suffixes: ["ful"] }
}

test "parts are separated by spaces, plus signs or commas" {
  line = each(
    "unhopeful = un- hope -ful",
    "  unhopeful=un-+hope+-ful  # week 3",
    "unhopeful\t= un-, hope, -ful",
    "unhopeful\u{a0}= un–\u{a0}hope –ful",
  )
  expect parse_line(line) == unhopeful()
}

test "blank lines and comments hold no word" {
  expect parse_line(each("", " \t", "# hope")) is none
}

test "a word that stands alone is its own base" {
  expect parse_line("hope") == Entry { spelling: "hope", prefixes: [], base: "hope", suffixes: [] }
}

test "a connecting vowel can be on either side of the base" {
  expect parse_line("geology = ge -o- -logy")?.suffixes == ["o", "logy"]
  expect parse_line("geology = ge- -o- logy")?.prefixes == ["ge", "o"]
}

test "an accent is the same however it was typed" {
  expect parse_line("cafe\u{301}s = cafe\u{301} -s") == parse_line("cafés = café -s")
}

test "each mistake is named" {
  expect parse_line("un- hope -ful") fails :no_equals_sign
  expect parse_line(each("= hope", "ice cream = ice- cream")) fails :not_one_word
  expect parse_line(each("a<b = a -b", "ab = a -<b")) fails :bad_character('<')
  expect parse_line("a = b = c") fails :bad_character('=')
  expect parse_line("unhopeful = un-hope-ful") fails :stray_hyphen("un-hope-ful")
  expect parse_line("hopeful = hope - ful") fails :stray_hyphen("-")
  expect parse_line(each("hope =", "undo = un- do-")) fails :no_base
  expect parse_line("hopeful = hope + ful") fails :two_bases("hope", "ful")
  expect parse_line("hopeful = hope ful-") fails :prefix_after_base("ful-")
  expect parse_line("undo = -un do") fails :suffix_before_base("-un")
}

test "a base may hold single hyphens if the word holds one too" {
  expect parse_line(each("x-rays = x-ray -s", "x–rays = x–ray –s"))
    == Entry { spelling: "x-rays", prefixes: [], base: "x-ray", suffixes: ["s"] }
  expect parse_line("ex-son-in-law = ex- son-in-law")?.base == "son-in-law"
  expect parse_line("xrays = x-ray -s") fails :stray_hyphen("x-ray")
  expect parse_line(each("x--ray = x--ray", "x--ray")) fails :stray_hyphen("x--ray")
  expect parse_line("x-ray") fails :hyphen_in_lone_word("x-ray")
}

test "a prefix or a suffix may not hold a hyphen" {
  expect parse_line("x-rayer = x-ray- er") fails :stray_hyphen("x-ray-")
  expect parse_line("son-in-law = son -in-law") fails :stray_hyphen("-in-law")
}

test "a hidden character is named by its number" {
  expect Mistake.bad_character('\u{200b}').message()
    == "a word can't contain the hidden character U+200b"
}

test "any line gives a mistake, or parts that aren't empty" (line: Text) {
  entry = parse_line(line) catch _ { return }
  if entry is some(found) { expect found.parts().all(part => not part.is_empty()) }
}

test "a sharp sign in a word is a mistake, and doesn't begin a comment" {
  expect parse_line(each("C#", "F#m = F# -m", "hope# week 3")) fails :bad_character('#')
}

// The character is typed in a word, and then in a part. A space or an = would end the word.
fn expect_kept_or_refused(c: Char) {
  if c.is_space() or c == '=' { return }
  typed = each("q{c}", "q{c}q")
  tidied = unicode.nfc(typed).replace("–", "-")
  (line, spelling, suffixes): (Text, Text, List<Text>) = each(
    (typed, tidied, []),
    ("{typed}s = {typed} -s", "{tidied}s", ["s"]),
    ("qs = {typed} -s", "qs", ["s"]),
  )
  entry = parse_line(line) catch _ { return }
  expect entry?.spelling == spelling and entry?.suffixes == suffixes
}

test "no ASCII character silently cuts a line short" {
  expect_kept_or_refused(Char(u8(each(0..128))))
}

test "no other character silently cuts a line short" (c: Char) { expect_kept_or_refused(c) }

test "a meaning is the rest of its line, without a comment or the spaces at its ends" {
  line = each("duce: to lead", "duce:to lead", " duce\u{a0}:\tto lead\t# week 3: a = b")
  expect parse_meaning(line) == Meaning { base: "duce", text: "to lead" }
}

test "a colon after an equals sign, or in a comment, gives no meaning" {
  line = each("", "hope", "hope = hope: to wish", "# hope: to wish", "hope  # note: a base")
  expect parse_meaning(line) is none
}

test "a meaning is kept as typed" {
  text = each("a: b = c", "as in C# or F#", "1–2,  or\u{a0}3", "cafe\u{301}", "<b> & \"c\"", "?")
  expect parse_meaning("hope: {text} # a comment")?.text == text
}

test "a meaning's base is read as a word's is" {
  typed = each("x–ray", "cafe\u{301}", "Polish")
  expect parse_meaning("{typed}: a thing")?.base == parse_line("{typed} = {typed}")?.base
}

test "a meaning has at most 45 characters, however many bytes they take" {
  letter = each("a", "é", "e\u{301}", "語")
  expect parse_meaning("a:  {letter.repeat(45)}  # fits")?.text == letter.repeat(45)
  expect parse_meaning("a: {letter.repeat(46)}") fails :long_meaning(46)
}

test "each mistake in a meaning's line is named" {
  expect parse_meaning(each("lyse:", "lyse: \t", "lyse:  # to look up")) fails :empty_meaning
  expect parse_meaning(each(": to lead", "pro- duce: to make")) fails :not_one_base
  expect parse_meaning("duce\u{200b}: to lead") fails :bad_character('\u{200b}')
  hidden = each('\t', '\u{0}', '\u{7f}', '\u{200b}', '\u{202e}', '\u{ffff}')
  expect parse_meaning("duce: to{hidden}lead") fails :unprintable_meaning(hidden)
}

test "any text gives a mistake, or a meaning that's a piece of it" (text: Text) {
  meaning = parse_meaning("hope:{text}") catch _ { return }
  expect meaning is some(found)
    and found.base == "hope"
    and found.text != ""
    and text.contains(found.text)
}
