import ./samples { Sample }

fn unhopeful() -> Entry {
  Entry { spelling: "unhopeful", prefixes: ["un"], base: "hope", suffixes: ["ful"] }
}

test "parts are separated by spaces, plus signs or commas" {
  line = each(
    "unhopeful = un- hope -ful",
    "  unhopeful=un-+hope+-ful  # week 3",
    "unhopeful\t= un-, hope, -ful",
    "unhopeful\u{a0}= un–\u{a0}hope –ful",
  )
  expect parse_entry(line) == unhopeful()
}

test "blank lines and comments hold no word" {
  expect parse_entry(each("", " \t", "# hope")) is none
}

test "a word that stands alone is its own base" {
  expect parse_entry("hope") == Entry { spelling: "hope", prefixes: [], base: "hope", suffixes: [] }
}

test "a connecting vowel can be on either side of the base" {
  expect parse_entry("geology = ge -o- -logy")?.suffixes == ["o", "logy"]
  expect parse_entry("geology = ge- -o- logy")?.prefixes == ["ge", "o"]
}

test "an accent is the same however it was typed" {
  expect parse_entry("cafe\u{301}s = cafe\u{301} -s") == parse_entry("cafés = café -s")
}

test "each mistake is named" {
  expect parse_entry("un- hope -ful") fails :no_equals_sign
  expect parse_entry(each("= hope", "ice cream = ice- cream")) fails :not_one_word
  expect parse_entry(each("a<b = a -b", "ab = a -<b")) fails :bad_character('<')
  expect parse_entry("a = b = c") fails :bad_character('=')
  expect parse_entry("unhopeful = un-hope-ful") fails :stray_hyphen("un-hope-ful")
  expect parse_entry("hopeful = hope - ful") fails :stray_hyphen("-")
  expect parse_entry(each("hope =", "undo = un- do-")) fails :no_base
  expect parse_entry("hopeful = hope + ful") fails :two_bases("hope", "ful")
  expect parse_entry("hopeful = hope ful-") fails :prefix_after_base("ful-")
  expect parse_entry("undo = -un do") fails :suffix_before_base("-un")
}

test "a base may hold single hyphens if the word holds one too" {
  expect parse_entry(each("x-rays = x-ray -s", "x–rays = x–ray –s"))
    == Entry { spelling: "x-rays", prefixes: [], base: "x-ray", suffixes: ["s"] }
  expect parse_entry("ex-son-in-law = ex- son-in-law")?.base == "son-in-law"
  expect parse_entry("xrays = x-ray -s") fails :stray_hyphen("x-ray")
  expect parse_entry(each("x--ray = x--ray", "x--ray")) fails :stray_hyphen("x--ray")
  expect parse_entry("x-ray") fails :hyphen_in_lone_word("x-ray")
}

test "a prefix or a suffix may not hold a hyphen" {
  expect parse_entry("x-rayer = x-ray- er") fails :stray_hyphen("x-ray-")
  expect parse_entry("son-in-law = son -in-law") fails :stray_hyphen("-in-law")
}

test "a hidden character is named by its number" {
  expect Mistake.bad_character('\u{200b}').message()
    == "a word can't contain the hidden character U+200b"
}

test "any line gives a mistake, or parts that aren't empty" (line: Text) {
  entry = parse_entry(line) catch _ { return }
  if entry is some(found) { expect found.parts().all(part => not part.is_empty()) }
}

test "a sharp sign in a word is a mistake, and doesn't begin a comment" {
  expect parse_entry(each("C#", "F#m = F# -m", "hope# week 3")) fails :bad_character('#')
}

test "a sharp sign in a word is the mistake that's named, whatever follows it" {
  line = each("hope# week 3", "hope# # week 3", "hope#a b = c", "hope = hope# -ful- x y")
  expect parse_entry(line) fails :bad_character('#')
}

// The character is typed in a word, and then in a part. A space or an = would end the word.
fn expect_kept_or_refused(c: Char) {
  if c.is_space() or c == '=' { return }
  typed = each("q{c}", "q{c}q")
  tidied = unicode.nfc(typed).replace("–", "-")
  (line, spelling, suffixes): (Text, Text, List<Text>) = each(
    (typed, tidied, []),
    ("{typed}s = {typed} -s", "{tidied}s", ["s"]),
    ("qs = {typed} -s", "qs", ["s"]),
  )
  entry = parse_entry(line) catch _ { return }
  expect entry?.spelling == spelling and entry?.suffixes == suffixes
}

test "no ASCII character silently cuts a line short" {
  expect_kept_or_refused(Char(u8(each(0..128))))
}

test "no character of any script silently cuts a line short" (c: Char) { expect_kept_or_refused(c) }

test "a meaning is the rest of its line, without a comment or the spaces at its ends" {
  line = each("duce: to lead", "duce:to lead", " duce\u{a0}:\tto lead\t# week 3: a = b")
  expect parse_meaning(line) == Meaning { base: "duce", text: "to lead" }
}

test "a colon after an equals sign, or in a comment, gives no meaning" {
  line = each("", "hope", "hope = hope: to wish", "# hope: to wish", "hope  # note: a base")
  expect parse_meaning(line) is none
}

test "a meaning is kept as typed" {
  text = each("a: b = c", "as in C# or F#", "1–2,  or\u{a0}3", "cafe\u{301}", "<b> & \"c\"", "?")
  expect parse_meaning("hope: {text} # a comment")?.text == text
}

test "a meaning's base is read as a word's is" {
  typed = each("x–ray", "cafe\u{301}", "Polish")
  expect parse_meaning("{typed}: a thing")?.base == parse_entry("{typed} = {typed}")?.base
}

test "a meaning has at most 45 characters, however many bytes they take" {
  letter = each("a", "é", "e\u{301}", "語")
  expect parse_meaning("a:  {letter.repeat(45)}  # fits")?.text == letter.repeat(45)
  expect parse_meaning("a: {letter.repeat(46)}") fails :long_meaning(46)
}

test "each mistake in a meaning's line is named" {
  expect parse_meaning(each("lyse:", "lyse: \t", "lyse:  # to look up")) fails :empty_meaning
  expect parse_meaning(each(": to lead", "pro- duce: to make")) fails :not_one_base
  expect parse_meaning("duce\u{200b}: to lead") fails :bad_character('\u{200b}')
  hidden = each('\t', '\u{0}', '\u{7f}', '\u{200b}', '\u{202e}', '\u{ffff}')
  expect parse_meaning("duce: to{hidden}lead") fails :unprintable_meaning(hidden)
}

test "any text gives a mistake, or a meaning that's a piece of it" (text: Text) {
  meaning = parse_meaning("hope:{text}") catch _ { return }
  expect meaning is some(found)
    and found.base == "hope"
    and found.text != ""
    and text.contains(found.text)
}

test "a meaning is the same however its accents were typed, and the first is kept" {
  expect parse_list("\u{feff}cafe\u{301}: a cafe\u{301}\ncafé\ncafé: a café").meanings
    == Map.of_pairs([("café", "a cafe\u{301}")])
}

// Everything at which Unicode says that a line has to end (UAX #14).
table LineEnd | characters: Str {
  line_feed   | "\n"
  windows     | "\r\n"
  old_mac     | "\r"
  vertical    | "\u{b}"
  form_feed   | "\u{c}"
  next_line   | "\u{85}"
  line        | "\u{2028}"
  paragraph   | "\u{2029}"
}

// A word, a comment, or both. With neither, the line holds only spaces.
data TypedLine { sample: Sample?, has_comment: Bool, end: LineEnd }

fn TypedLine.typed(self) -> Text {
  "{@sample?.line() else ""}  {if @has_comment { "# week 1" } else { "" }}{@end.characters}"
}

test "every word is read, and every line counted, however the lines end" (
  first: Sample,
  lines: List<TypedLine>,
) {
  list = first.line() + "\n" + lines.map(line => line.typed()).join("")
  expect parse_list(list) == WordList {
    entries: samples.entries_of([first] + lines.filter_map(line => line.sample)),
    meanings: Map(),
  }

  expect parse_list(list + "hope!") fails BadList {
    messages: ["line {lines.size + 2}: a word can't contain '!'"],
  }
}

test "a character that isn't a ligature from U+FB00 to U+FB06 stays as it is" {
  c = each("æ", "œ", "ß", "ĳ", "ſ", "ǆ", "ｆ", "\u{fb13}")
  list = parse_list("a{c}\na{c}: {c}²")
  expect list.entries[0].spelling == "a{c}" and list.meanings == Map.of_pairs([("a{c}", "{c}²")])
}
