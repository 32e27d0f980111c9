import ./samples { word }

// The mark at the only join of a word, with its bold letters in brackets.
fn label(line: Str) -> Text {
  found = word(line)
  mark = match (found.prefixes.first(), found.suffixes.first()) {
    (some(prefix), _) => mark_for(prefix.change, prefix.letters, found.base)
    (_, some(suffix)) => mark_for(suffix.change, found.base, suffix.letters)
    else => panic("the word has no join")
  }

  shown = mark else return "no mark"
  text = shown.spans.map(span => if span.is_bold { "[{span.text}]" } else { span.text }).join("")
  if shown.is_exception { "exception: {text}" } else { text }
}

test "a regular change is named" {
  expect label("hopeful = hope -ful") == "no mark"
  expect label("hoping = hope -ing") == "drop [e]"
  expect label("hopping = hop -ing") == "double [p]"
  expect label("happiness = happy -ness") == "[y] → [i]"
  expect label("illegal = in- legal") == "[n] → [l]"
  expect label("boxes = box -s") == "add [e]"
  expect label("re-enter = re- enter") == "add hyphen"
}

test "an exception shows the parts that it rewrites" {
  expect label("truly = true -ly") == "exception: tru[e] → tru"
  expect label("scription = scribe -ion") == "exception: scri[be] → scri[pt]"
  expect label("expire = ex- spire") == "exception: [s]pire → pire"
  expect label("went = go -ed") == "exception: [go] + [ed] → [went]"
  expect label("mice = mouse") == "exception: m[ouse] → m[ice]"
  expect label("children = child -en") == "exception: add [r]"
  expect label("put = put -ed") == "exception: drop [ed]"
}
