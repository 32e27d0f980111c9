import ./samples { word }

fn drawn(lines: [Str]) -> Drawing { draw(panels.make_panels(lines.map(word), 8)[0]) }

// The text in one font, from top to bottom and then from left to right.
fn texts(drawing: Drawing, wanted: svg.Font) -> List<Text> {
  var found = List<(Int, Int, Text)>()
  for shape in drawing.shapes {
    if shape is :writing(x, y, _, font, spans) and font == wanted {
      found.push((y, x, spans.map(span => span.text).join("")))
    }
  }

  found.sorted().map(item => item.2)
}

test "a shared affix is drawn once, and each finished word is listed" {
  drawing = drawn([
    "hopeful = hope -ful",
    "hopefully = hope -ful -ly",
    "unhopeful = un- hope -ful",
    "unhopefully = un- hope -ful -ly",
  ])
  expect texts(drawing, :part) == ["hope", "ful", "un", "ly"]
  expect texts(drawing, :word) == ["hopeful", "unhopeful", "hopefully", "unhopefully"]
  expect texts(drawing, :note)[1..] == ["prefix", "base", "suffix", "suffix", "word"]
}

test "a base that changes by itself has a mark, but no suffix" {
  drawing = drawn(["mice = mouse"])
  expect texts(drawing, :part) == ["mouse"]
  expect texts(drawing, :mark) == ["mouse → mice"]
  expect texts(drawing, :note)[1..] == ["base", "word", "exception"]
}
