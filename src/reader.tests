// Reads a finished SVG as a student would: from each triangle, along the lines and through the
// tiles to a dot, applying the marks on the way. It uses none of the program's code.

data Span { text: Text, is_bold: Bool }
data Line { from: Int, to: Int, y: Int }

// A tile or a mark, with the text that's inside it.
data Area {
  class: Text,
  left: Int,
  top: Int,
  right: Int,
  bottom: Int,
  spans: List<Span> = [],
  caption: Text = "",
}

// `y` is the baseline.
data Writing { class: Text, x: Int, y: Int, size: Int, spans: List<Span> }

// One way across a panel. The parts are written as in a word list, as in "un- hope -ful".
pub data Reading { spelling: Text, parts: Text, exceptions: Int }

pub Reading is Ordered

// The tiles and marks between a triangle and a dot.
data Route { start: (Int, Int), areas: List<Area>, stop: (Int, Int) }

pub type Picture {
  areas: List<Area> = [],
  lines: List<Line> = [],
  starts: List<(Int, Int)> = [],
  stops: List<(Int, Int)> = [],
  dividers: List<Int> = [],
  writings: List<Writing> = [],
}

fn between(text: Str, open: Str, close: Str) -> Text {
  (_, some(rest)) = text.cut_text(open) else return ""
  rest.cut_text(close).0
}

fn number(element: Str, name: Str) -> Int {
  between(element, " {name}=\"", "\"").to_int() else panic("no {name} in {element}")
}

fn text_of(spans: [Span]) -> Text { spans.map(span => span.text).join("") }

fn bold_of(spans: [Span]) -> Text { text_of(spans.filter(span => span.is_bold)) }

// One picture for each panel in the file.
pub fn pictures(svg: Str) -> List<Picture> {
  var found = List<Picture>()
  for element in svg.lines() {
    class = between(element, "class=\"", "\"")
    if class == "panel" {
      found.push(Picture {})
    } else if class != "" {
      found[found.size - 1].add(class, element)
    }
  }

  found
}

fn Picture.add(edit self, class: Str, element: Str) {
  if element.starts_with("<rect") {
    left = number(element, "x")
    top = number(element, "y")
    @areas.push(Area {
      class,
      left,
      top,
      right: left + number(element, "width"),
      bottom: top + number(element, "height"),
    })
  } else if element.starts_with("<text") {
    @add_text(class, element)
  } else if class == "link" {
    expect number(element, "y1") == number(element, "y2")
    @lines.push(Line {
      from: number(element, "x1"),
      to: number(element, "x2"),
      y: number(element, "y1"),
    })
  } else if class == "divider" {
    @dividers.push(number(element, "y1"))
  } else if class == "stop" {
    @stops.push((number(element, "cx"), number(element, "cy")))
  } else if class == "start" {
    corners =
      between(element, "points=\"", "\"").replace(",", " ").words().filter_map(n => n.to_int())
    @starts.push(((corners[0] + corners[2]) / 2, corners[3]))
  }
}

fn Picture.add_text(edit self, class: Str, element: Str) {
  spans = element.split_text("<tspan")
    .list()[1..]
    .map(piece => Span { text: between(piece, ">", "<"), is_bold: piece.contains("\"bold\"") })

  x = number(element, "x")
  y = number(element, "y")
  @writings.push(Writing { class, x, y, size: number(element, "font-size"), spans })
  for edit area in @areas {
    if area.left < x < area.right and area.top < y < area.bottom {
      if class == "note" { area.caption = text_of(spans) } else { area.spans = spans }
    }
  }
}

fn Area.is_mark(self) -> Bool { @class is "change" | "exception" }

// Whether any two tiles or marks are closer than `gap`.
pub fn Picture.is_crowded(self, gap: Int) -> Bool {
  @areas.any(
    a => @areas.count(b => {
      a.left < b.right + gap
        and b.left < a.right + gap
        and a.top < b.bottom + gap
        and b.top < a.bottom + gap
    }) > 1
  )
}

pub fn Picture.finished_words(self) -> List<Text> {
  @writings.filter(writing => writing.class == "word").map(writing => text_of(writing.spans))
}

pub fn Picture.readings(self) -> List<Reading> {
  @routes().map(route => Reading {
    spelling: spell(route.areas),
    parts: route.areas.filter_map(as_part).join(" "),
    exceptions: route.areas.count(area => area.class == "exception"),
  })
}

fn as_part(area: Area) -> Text? {
  letters = text_of(area.spans)
  match area.class {
    "prefix" => "{letters}-"
    "base" => letters
    "suffix" => "-{letters}"
    else => none
  }
}

// The words beside a dot have to be those whose paths end there, in the order of their triangles.
pub fn Picture.expect_words_beside_their_dots(self) {
  routes = @routes().sorted_by(route => route.start.1)
  finished = @writings.filter(writing => writing.class == "word").sorted_by(writing => writing.y)
  for stop in @stops {
    beside = finished.filter(writing => @nearest_stop(writing) == stop)
    expect beside.map(writing => text_of(writing.spans))
      == routes.filter(route => route.stop == stop).map(route => spell(route.areas))

    // They begin just after the dot, and the dot is level with their middle.
    expect not beside.is_empty() and beside.all(writing => 20 <= writing.x - stop.0 <= 60)
    expect (beside[0].middle() + beside[beside.size - 1].middle() - 2 * stop.1).abs() <= 8
  }
}

// About the middle of its small letters.
fn Writing.middle(self) -> Int { @y - @size / 3 }

// The eye doesn't cross a divider.
fn Picture.nearest_stop(self, writing: Writing) -> (Int, Int) {
  y = writing.middle()
  near = @stops.filter(stop => @dividers.all(divider => (divider < y) == (divider < stop.1)))
  near.min_by(stop => (stop.1 - y).abs()) else panic("{text_of(writing.spans)} has no dot")
}

fn Picture.routes(self) -> List<Route> {
  var routes = List<Route>()
  for start in @starts {
    [line] = @lines.filter(line => (line.from, line.y) == start) else {
      panic("a triangle needs one line")
    }

    routes.append(@follow(start, line, []))
  }

  routes
}

// Every way to reach a dot from this line.
fn Picture.follow(self, start: (Int, Int), line: Line, so_far: [Area]) -> List<Route> {
  crossed = @areas.filter(area => {
    area.top <= line.y <= area.bottom and line.from < area.right and area.left < line.to
  })

  expect crossed.size <= 1 and crossed.all(area => area.is_mark())
  path = so_far + crossed
  stop = (line.to, line.y)
  if @stops.has(stop) { return [Route { start, areas: path, stop }] }

  [tile] = @areas.filter(area => area.left == line.to and area.top < line.y < area.bottom) else {
    panic("a line leads nowhere")
  }

  onward = @lines.filter(next => next.from == tile.right and tile.top < next.y < tile.bottom)
  expect not onward.is_empty()
  onward.flat_map(next => @follow(start, next, path + [tile]))
}

fn spell(path: [Area]) -> Text {
  var word = "", cut_next = ""
  for at, area in path {
    if area.is_mark() {
      after = if path.get(at + 1) is some(tile) { text_of(tile.spans) } else { "" }
      (cut_before, added, cut_after) = read_mark(area, text_of(path[at - 1].spans), after)
      word = (word.strip_suffix(cut_before) else panic("{word} has no {cut_before}")) + added
      cut_next = cut_after
    } else {
      word += text_of(area.spans).strip_prefix(cut_next) else panic("a part has no {cut_next}")
      cut_next = ""
    }
  }

  word
}

// Returns the letters that go from before the mark, those that come, and those that go from after.
fn read_mark(mark: Area, before: Str, after: Str) -> (Text, Text, Text) {
  expect mark.caption == if mark.class == "exception" { "exception" } else { "" }
  label = text_of(mark.spans)
  if label == "add hyphen" { return ("", "-", "") }
  if mark.spans[0].text == "add " { return ("", bold_of(mark.spans), "") }
  if mark.spans[0].text == "double " {
    expect before.ends_with(bold_of(mark.spans))
    return ("", bold_of(mark.spans), "")
  }

  arrow = mark.spans.find_where(span => span.text == " → ") else mark.spans.size
  source = mark.spans[..arrow].filter(span => span.text != "drop ")
  added = bold_of(mark.spans[arrow..])
  if source.find_where(span => span.text == " + ") is some(plus) {
    expect text_of(source) == "{before} + {after}"
    return (bold_of(source[..plus]), added, bold_of(source[plus..]))
  }

  if mark.class == "change" or text_of(source) == before { return (bold_of(source), added, "") }
  expect text_of(source) == after
  ("", added, bold_of(source))
}
