// Reads a finished SVG as a student would: from each triangle, along the lines and through the
// tiles to a dot, applying the marks on the way. It uses none of the program's code.
import ./dejavu

data Span { text: Text, is_bold: Bool }
data Line { from: Int, to: Int, y: Int }

// A tile or a mark, with the text that's inside it.
data Area {
  class: Text,
  left: Int,
  top: Int,
  right: Int,
  bottom: Int,
  spans: List<Span> = [],
  caption: Text = "",
}

// `y` is the baseline. The bounds are where the letters come in DejaVu Sans.
data Writing { class: Text, x: Int, y: Int, size: Int, spans: List<Span>, bounds: Area }

// One way across a panel. The parts are written as in a word list, as in "un- hope -ful".
pub data Reading { spelling: Text, parts: Text, exceptions: Int }

pub Reading is Ordered

// The tiles and marks between a triangle and a dot.
data Route { start: (Int, Int), areas: List<Area>, stop: (Int, Int) }

pub type Picture {
  frame: Area,
  areas: List<Area> = [],
  lines: List<Line> = [],
  starts: List<(Int, Int)> = [],
  stops: List<(Int, Int)> = [],
  dividers: List<Int> = [],
  blanks: List<Line> = [],
  writings: List<Writing> = [],
}

fn between(text: Str, open: Str, close: Str) -> Text {
  (_, some(rest)) = text.cut_text(open) else return ""
  rest.cut_text(close).0
}

fn number(element: Str, name: Str) -> Int {
  between(element, " {name}=\"", "\"").to_int() else panic("no {name} in {element}")
}

fn unescaped(text: Str) -> Text {
  text
    .replace("&#39;", "'")
    .replace("&quot;", "\"")
    .replace("&lt;", "<")
    .replace("&gt;", ">")
    .replace("&amp;", "&")
}

fn text_of(spans: [Span]) -> Text { spans.map(span => span.text).join("") }

fn bold_of(spans: [Span]) -> Text { text_of(spans.filter(span => span.is_bold)) }

fn rectangle(class: Str, element: Str) -> Area {
  left = number(element, "x")
  top = number(element, "y")
  Area {
    class,
    left,
    top,
    right: left + number(element, "width"),
    bottom: top + number(element, "height"),
  }
}

// One picture for each panel in the file. They have to be on the sheet, and clear of each other.
pub fn pictures(svg: Str) -> List<Picture> {
  elements = svg.lines()
  sheet_width = number(elements[0], "width")
  sheet_height = number(elements[0], "height")
  expect between(elements[0], "viewBox=\"", "\"") == "0 0 {sheet_width} {sheet_height}"

  var found = List<Picture>(), filled_height = 0
  for at, element in elements {
    class = between(element, "class=\"", "\"")
    if class == "panel" {
      offset = between(element, "translate(0 ", ")").to_int() else panic("a panel has no place")
      frame = rectangle(class, elements[at + 2])
      expect filled_height <= offset + frame.top and 0 <= frame.left and frame.right <= sheet_width
      filled_height = offset + frame.bottom
      found.push(Picture { frame })
    } else if class != "" {
      found[found.size - 1].add(class, element)
    }
  }

  expect filled_height <= sheet_height
  found
}

// A panel on a page. The lengths are in millimetres, and take in its frame's border.
pub data Placed { picture: Picture, left: F64, top: F64, width: F64, height: F64, scale: F64 }

pub data Page { width: F64, height: F64, panels: List<Placed>, footer: Text }

fn decimals(text: Str) -> List<F64> {
  text.words().map(digits => digits.to_float() else panic("{digits} isn't a number"))
}

pub fn is_close(a: F64, b: F64) -> Bool { (a - b).abs() < 0.002 }

// It has to have 5 pixels to a millimetre, and its footer has to be inside the bottom margin.
pub fn page(svg: Str) -> Page {
  [root, .., footer, "</svg>"] = svg.lines() else panic("the page is incomplete")
  width = decimals(between(root, " width=\"", "mm\""))[0]
  height = decimals(between(root, " height=\"", "mm\""))[0]
  expect decimals(between(root, "viewBox=\"", "\"")) == [0.0, 0.0, width * 5.0, height * 5.0]

  var outside = Picture { frame: Area { class: "page", left: 0, top: 0, right: 0, bottom: 0 } }
  outside.add_text("footer", footer)
  Writing { bounds, spans, .. } = take outside.writings.remove(0)
  expect (height - 10.0) * 5.0 < F64(bounds.top) and F64(bounds.bottom) < (height - 4.0) * 5.0
  expect 50 < bounds.left and F64(bounds.right) < (width - 10.0) * 5.0

  panels = svg.split_text("<g ").list()[1..].map(group => placed(group.cut_text("</g>").0))
  Page { width, height, panels, footer: text_of(spans) }
}

fn placed(group: Str) -> Placed {
  elements = group.lines()
  [x, y] = decimals(between(elements[0], "translate(", ")")) else panic("a panel has no place")
  scale = decimals(between(elements[0], "scale(", ")"))[0]
  frame = rectangle("panel", elements[2])
  expect frame.left == 1 and frame.top == 1 and number(elements[2], "stroke-width") == 2

  var picture = Picture { frame }
  for element in elements[3..] { picture.add(between(element, "class=\"", "\""), element) }
  Placed {
    picture,
    left: x / 5.0,
    top: y / 5.0,
    width: F64(frame.right + 1) * scale / 5.0,
    height: F64(frame.bottom + 1) * scale / 5.0,
    scale,
  }
}

fn Picture.add(edit self, class: Str, element: Str) {
  if element.starts_with("<rect") {
    @areas.push(rectangle(class, element))
  } else if element.starts_with("<text") {
    @add_text(class, element)
  } else if class == "link" {
    expect number(element, "y1") == number(element, "y2")
    line = Line { from: number(element, "x1"), to: number(element, "x2"), y: number(element, "y1") }

    // It would strike through a mark that was drawn before it.
    expect not @areas.any(area => line.crosses(area))
    @lines.push(line)
  } else if class == "divider" {
    @dividers.push(number(element, "y1"))
  } else if class == "blank" {
    expect number(element, "y1") == number(element, "y2")
    @blanks.push(Line {
      from: number(element, "x1"),
      to: number(element, "x2"),
      y: number(element, "y1"),
    })
  } else if class == "stop" {
    @stops.push((number(element, "cx"), number(element, "cy")))
  } else if class == "start" {
    corners =
      between(element, "points=\"", "\"").replace(",", " ").words().filter_map(n => n.to_int())
    @starts.push(((corners[0] + corners[2]) / 2, corners[3]))
  }
}

fn Picture.add_text(edit self, class: Str, element: Str) {
  spans = element.split_text("<tspan").list()[1..].map(piece => Span {
    text: unescaped(between(piece, ">", "<")),
    is_bold: piece.contains("\"bold\""),
  })

  x = number(element, "x")
  y = number(element, "y")
  size = number(element, "font-size")
  thousandths = spans.sum(span => span.text.char_list().sum(c => dejavu.width(c, span.is_bold)))
  spacing = text_of(spans).char_count() * number(element, "letter-spacing")
  width = (thousandths * size).ceil_div(1000) + spacing
  left = match between(element, "text-anchor=\"", "\"") {
    "start" => x
    "middle" => x - width / 2
    else => panic("a text has an unknown anchor")
  }

  top = y - (dejavu.ascent * size).ceil_div(1000)
  bottom = y + (dejavu.descent * size).ceil_div(1000)
  bounds = Area { class, left, top, right: left + width, bottom }
  @writings.push(Writing { class, x, y, size, spans, bounds })
  for edit area in @areas {
    if area.left < x < area.right and area.top < y < area.bottom {
      if class == "note" { area.caption = text_of(spans) } else { area.spans = spans }
    }
  }
}

fn Area.is_mark(self) -> Bool { @class is "change" | "exception" }

fn Line.crosses(self, area: Area) -> Bool {
  area.top <= @y <= area.bottom and @from < area.right and area.left < @to
}

fn Area.is_near(self, other: Area, gap: Int) -> Bool {
  @left < other.right + gap
    and other.left < @right + gap
    and @top < other.bottom + gap
    and other.top < @bottom + gap
}

fn Area.holds(self, inner: Area, side_margin: Int, top_margin: Int) -> Bool {
  @left + side_margin <= inner.left
    and inner.right + side_margin <= @right
    and @top + top_margin <= inner.top
    and inner.bottom + top_margin <= @bottom
}

// Whether any two tiles or marks are closer than `gap`.
pub fn Picture.is_crowded(self, gap: Int) -> Bool {
  @areas.any(area => @areas.count(other => area.is_near(other, gap)) > 1)
}

// Each text has to be inside its own tile or mark, or else clear of them all, and of the lines. No
// two may touch, and nothing may come near the panel's edge.
pub fn Picture.expect_everything_to_fit(self) {
  dots = (@starts + @stops).map(((x, y)) => Area {
    class: "dot",
    left: x - 11,
    top: y - 11,
    right: x + 11,
    bottom: y + 11,
  })

  for area in @areas + dots + @writings.map(writing => writing.bounds) {
    expect @frame.holds(area, 24, 24)
  }

  for writing in @writings {
    bounds = writing.bounds
    expect @writings.count(other => other.bounds.is_near(bounds, 0)) == 1
    touched = (@areas + dots).filter(area => area.is_near(bounds, 0))
    is_caption = writing.class == "note" and text_of(writing.spans) == "exception"
    if is_caption or writing.class is "part" | "mark" {
      expect touched.size == 1 and touched[0].holds(bounds, 12, 6)
    } else {
      expect touched.is_empty() and not @lines.any(line => line.crosses(bounds))
      expect not @dividers.any(y => bounds.top <= y <= bounds.bottom)
    }
  }
}

fn Picture.texts(self, class: Str) -> List<Text> {
  @writings.filter(writing => writing.class == class).map(writing => text_of(writing.spans))
}

pub fn Picture.title(self) -> Text { @texts("title").join("") }

// It has to be between the title and the instruction, in letters as large as a mark's.
pub fn Picture.meaning(self) -> Text? {
  if @texts("meaning").is_empty() { return none }
  [title, meaning, instruction, ..] = @writings.sorted_by(writing => writing.y) else {
    panic("the panel is incomplete")
  }

  expect (title.class, meaning.class, instruction.class) == ("title", "meaning", "note")
  expect text_of(instruction.spans).contains("Follow the line")
  expect title.bounds.bottom < meaning.bounds.top and meaning.bounds.bottom < instruction.bounds.top
  expect @texts("meaning").size == 1 and meaning.size == 21 and meaning.x == title.x
  text_of(meaning.spans)
}

pub fn Picture.finished_words(self) -> List<Text> { @texts("word") }

pub fn Picture.parts(self) -> List<Text> { @texts("part") }

// It has to be the key's panel with its answers taken out. `finished` are the words on its page.
pub fn Picture.expect_practice_for(self, key: Picture, finished: [Text]) {
  expect (@frame, @lines, @starts, @stops) == (key.frame, key.lines, key.starts, key.stops)
  expect @dividers == key.dividers and @title() == key.title()
  expect @texts("note")[0] == "Follow the line. Fill in each change. Write the word."
  expect @texts("note")[1..] == key.texts("note")[1..]

  // Each line is where its word would stand, and ends at the panel's margin of 48 pixels.
  expect @finished_words().is_empty() and key.blanks.is_empty()
  expect @blanks == key.writings
    .filter(writing => writing.class == "word")
    .map(writing => Line { from: writing.x, to: @frame.right + 1 - 48, y: writing.y })
  expect @blanks.all(blank => blank.from == @blanks[0].from)

  expect @areas == key.areas.map(area => {
    (_, outcome) = text_of(area.spans).cut_text(" → ")
    is_answer = outcome is some(letters) and finished.has(letters)
    if area.class == "change" or is_answer { Area { ..area, spans: [] } } else { area }
  })
}

// Every piece of text in these lines of a file, whether it's shown or not.
fn all_text(lines: [Str]) -> List<Text> {
  lines
    .map(line => unescaped(line.split('<').map(piece => copy (piece.cut('>').1 else "")).join("")))
    .filter(text => not text.is_empty())
}

// A screen reader's title is the description.
fn is_tile_or_title(line: Str) -> Bool {
  ["<text class=\"part\"", "<text class=\"title\"", "<desc>"].any(start => line.starts_with(start))
}

pub fn text_in_tiles_and_titles(svg: Str) -> List<Text> {
  all_text(svg.lines().filter(line => is_tile_or_title(line)))
}

pub fn text_outside_tiles_and_titles(svg: Str) -> List<Text> {
  all_text(svg.lines().filter(line => not is_tile_or_title(line)))
}

// The tiles and marks along each path, with an exception's label in brackets.
pub fn Picture.labels(self) -> List<Text> {
  @routes().map(
    route => route.areas
      .map(area => {
        if area.class == "exception" { "[{text_of(area.spans)}]" } else { text_of(area.spans) }
      })
      .join(", ")
  )
}

pub fn Picture.readings(self) -> List<Reading> {
  @routes().map(route => Reading {
    spelling: spell(route.areas),
    parts: route.areas.filter_map(as_part).join(" "),
    exceptions: route.areas.count(area => area.class == "exception"),
  })
}

fn as_part(area: Area) -> Text? {
  letters = text_of(area.spans)
  match area.class {
    "prefix" => "{letters}-"
    "base" => letters
    "suffix" => "-{letters}"
    else => none
  }
}

// The words beside a dot have to be those whose paths end there, in the order of their triangles.
pub fn Picture.expect_words_beside_their_dots(self) {
  routes = @routes().sorted_by(route => route.start.1)
  finished = @writings.filter(writing => writing.class == "word").sorted_by(writing => writing.y)
  for stop in @stops {
    beside = finished.filter(writing => @nearest_stop(writing) == stop)
    expect beside.map(writing => text_of(writing.spans))
      == routes.filter(route => route.stop == stop).map(route => spell(route.areas))

    // They begin just after the dot, and the dot is level with their middle.
    expect not beside.is_empty() and beside.all(writing => 20 <= writing.x - stop.0 <= 60)
    expect (beside[0].middle() + beside[beside.size - 1].middle() - 2 * stop.1).abs() <= 8
  }
}

// About the middle of its small letters.
fn Writing.middle(self) -> Int { @y - @size / 3 }

// The eye doesn't cross a divider.
fn Picture.nearest_stop(self, writing: Writing) -> (Int, Int) {
  y = writing.middle()
  near = @stops.filter(stop => @dividers.all(divider => (divider < y) == (divider < stop.1)))
  near.min_by(stop => (stop.1 - y).abs()) else panic("{text_of(writing.spans)} has no dot")
}

fn Picture.routes(self) -> List<Route> {
  var routes = List<Route>()
  for start in @starts {
    [line] = @lines.filter(line => (line.from, line.y) == start) else {
      panic("a triangle needs one line")
    }

    routes.append(@follow(start, line, []))
  }

  routes
}

// Every way to reach a dot from this line.
fn Picture.follow(self, start: (Int, Int), line: Line, so_far: [Area]) -> List<Route> {
  crossed = @areas.filter(area => line.crosses(area))
  expect crossed.size <= 1 and crossed.all(area => area.is_mark())
  path = so_far + crossed
  stop = (line.to, line.y)
  if @stops.has(stop) { return [Route { start, areas: path, stop }] }

  [tile] = @areas.filter(area => area.left == line.to and area.top < line.y < area.bottom) else {
    panic("a line leads nowhere")
  }

  onward = @lines.filter(next => next.from == tile.right and tile.top < next.y < tile.bottom)
  expect not onward.is_empty()
  onward.flat_map(next => @follow(start, next, path + [tile]))
}

fn spell(path: [Area]) -> Text {
  var word = "", cut_next = ""
  for at, area in path {
    if area.is_mark() {
      after = if path.get(at + 1) is some(tile) { text_of(tile.spans) } else { "" }
      (cut_before, added, cut_after) = read_mark(area, text_of(path[at - 1].spans), after)
      word = (word.strip_suffix(cut_before) else panic("{word} has no {cut_before}")) + added
      cut_next = cut_after
    } else {
      word += text_of(area.spans).strip_prefix(cut_next) else panic("a part has no {cut_next}")
      cut_next = ""
    }
  }

  word
}

// Returns the letters that go from before the mark, those that come, and those that go from after.
fn read_mark(mark: Area, before: Str, after: Str) -> (Text, Text, Text) {
  expect mark.caption == if mark.class == "exception" { "exception" } else { "" }
  label = text_of(mark.spans)
  if label == "add hyphen" { return ("", "-", "") }
  if mark.spans[0].text == "add " { return ("", bold_of(mark.spans), "") }
  if mark.spans[0].text == "double " {
    expect before.ends_with(bold_of(mark.spans))
    return ("", bold_of(mark.spans), "")
  }

  arrow = mark.spans.find_where(span => span.text == " → ") else mark.spans.size
  source = mark.spans[..arrow].filter(span => span.text != "drop ")
  added = bold_of(mark.spans[arrow..])
  if source.find_where(span => span.text == " + ") is some(plus) {
    expect text_of(source) == "{before} + {after}"
    return (bold_of(source[..plus]), added, bold_of(source[plus..]))
  }

  if mark.class == "change" or text_of(source) == before { return (bold_of(source), added, "") }
  expect text_of(source) == after
  ("", added, bold_of(source))
}
