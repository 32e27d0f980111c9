// Reads a finished SVG as a student would: from each triangle, along the lines and through the
// tiles to a dot, applying the marks on the way. It uses none of the program's code.

data Span { text: Text, is_bold: Bool }
data Line { from: Int, to: Int, y: Int }

// A tile or a mark, with the text that's inside it.
data Area {
  class: Text,
  left: Int,
  top: Int,
  right: Int,
  bottom: Int,
  spans: List<Span> = [],
  caption: Text = "",
}

pub type Picture {
  areas: List<Area> = [],
  lines: List<Line> = [],
  starts: List<(Int, Int)> = [],
  stops: List<(Int, Int)> = [],
  pub finished_words: List<Text> = [],
}

fn between(text: Str, open: Str, close: Str) -> Text {
  (_, some(rest)) = text.cut_text(open) else return ""
  rest.cut_text(close).0
}

fn number(element: Str, name: Str) -> Int {
  between(element, " {name}=\"", "\"").to_int() else panic("no {name} in {element}")
}

fn text_of(spans: [Span]) -> Text { spans.map(span => span.text).join("") }

fn bold_of(spans: [Span]) -> Text { text_of(spans.filter(span => span.is_bold)) }

// One picture for each panel in the file.
pub fn pictures(svg: Str) -> List<Picture> {
  var found = List<Picture>()
  for element in svg.lines() {
    class = between(element, "class=\"", "\"")
    if class == "panel" {
      found.push(Picture {})
    } else if class != "" {
      found[found.size - 1].add(class, element)
    }
  }

  found
}

fn Picture.add(edit self, class: Str, element: Str) {
  if element.starts_with("<rect") {
    left = number(element, "x")
    top = number(element, "y")
    @areas.push(Area {
      class,
      left,
      top,
      right: left + number(element, "width"),
      bottom: top + number(element, "height"),
    })
  } else if element.starts_with("<text") {
    @add_text(class, element)
  } else if class == "link" {
    expect number(element, "y1") == number(element, "y2")
    @lines.push(Line {
      from: number(element, "x1"),
      to: number(element, "x2"),
      y: number(element, "y1"),
    })
  } else if class == "stop" {
    @stops.push((number(element, "cx"), number(element, "cy")))
  } else if class == "start" {
    corners =
      between(element, "points=\"", "\"").replace(",", " ").words().filter_map(n => n.to_int())
    @starts.push(((corners[0] + corners[2]) / 2, corners[3]))
  }
}

fn Picture.add_text(edit self, class: Str, element: Str) {
  spans = element.split_text("<tspan")
    .list()[1..]
    .map(piece => Span { text: between(piece, ">", "<"), is_bold: piece.contains("\"bold\"") })

  if class == "word" { @finished_words.push(text_of(spans)) }
  x = number(element, "x")
  y = number(element, "y")
  for edit area in @areas {
    if area.left < x < area.right and area.top < y < area.bottom {
      if class == "note" { area.caption = text_of(spans) } else { area.spans = spans }
    }
  }
}

fn Area.is_mark(self) -> Bool { @class is "change" | "exception" }

// Whether any two tiles or marks are closer than `gap`.
pub fn Picture.is_crowded(self, gap: Int) -> Bool {
  @areas.any(
    a => @areas.count(b => {
      a.left < b.right + gap
        and b.left < a.right + gap
        and a.top < b.bottom + gap
        and b.top < a.bottom + gap
    }) > 1
  )
}

// The word that each path spells.
pub fn Picture.spellings(self) -> List<Text> {
  var paths = List<List<Area>>()
  for (x, y) in @starts {
    for line in @lines {
      if line.from == x and line.y == y { paths.append(@follow(line, [])) }
    }
  }

  paths.map(path => spell(path))
}

// Every way to reach a dot from this line, as the tiles and marks that it passes.
fn Picture.follow(self, line: Line, so_far: [Area]) -> List<List<Area>> {
  crossed = @areas.filter(area => {
    area.top <= line.y <= area.bottom and line.from < area.right and area.left < line.to
  })

  expect crossed.size <= 1 and crossed.all(area => area.is_mark())
  path = so_far + crossed
  if @stops.has((line.to, line.y)) { return [path] }

  [tile] = @areas.filter(area => area.left == line.to and area.top < line.y < area.bottom) else {
    panic("a line leads nowhere")
  }

  onward = @lines.filter(next => next.from == tile.right and tile.top < next.y < tile.bottom)
  expect not onward.is_empty()
  onward.flat_map(next => @follow(next, path + [tile]))
}

fn spell(path: [Area]) -> Text {
  var word = "", cut_next = ""
  for at, area in path {
    if area.is_mark() {
      after = if path.get(at + 1) is some(tile) { text_of(tile.spans) } else { "" }
      (cut_before, added, cut_after) = read_mark(area, text_of(path[at - 1].spans), after)
      word = (word.strip_suffix(cut_before) else panic("{word} has no {cut_before}")) + added
      cut_next = cut_after
    } else {
      word += text_of(area.spans).strip_prefix(cut_next) else panic("a part has no {cut_next}")
      cut_next = ""
    }
  }

  word
}

// Returns the letters that go from before the mark, those that come, and those that go from after.
fn read_mark(mark: Area, before: Str, after: Str) -> (Text, Text, Text) {
  expect mark.caption == if mark.class == "exception" { "exception" } else { "" }
  label = text_of(mark.spans)
  if label == "add hyphen" { return ("", "-", "") }
  if mark.spans[0].text == "add " { return ("", bold_of(mark.spans), "") }
  if mark.spans[0].text == "double " {
    expect before.ends_with(bold_of(mark.spans))
    return ("", bold_of(mark.spans), "")
  }

  arrow = mark.spans.find_where(span => span.text == " → ") else mark.spans.size
  source = mark.spans[..arrow].filter(span => span.text != "drop ")
  added = bold_of(mark.spans[arrow..])
  if source.find_where(span => span.text == " + ") is some(plus) {
    expect text_of(source) == "{before} + {after}"
    return (bold_of(source[..plus]), added, bold_of(source[plus..]))
  }

  if mark.class == "change" or text_of(source) == before { return (bold_of(source), added, "") }
  expect text_of(source) == after
  ("", added, bold_of(source))
}
