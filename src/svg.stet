// The shapes that panels are drawn with, and how they look in SVG. Sizes are in pixels.
//
// The look follows common advice for dyslexic readers: a plain sans-serif font with wide spacing,
// dark text on cream, and no italics or underlining. Nothing is shown by color alone.
import markup
import ./paper { Paper }

pub table Font | size: Int {
  title        | 38
  part         | 30
  word         | 28
  mark         | 21
  meaning      | 21
  note         | 17
}

pub table Ink | color: Str {
  plain       | "#22303c"
  quiet       | "#55606b"
  prefix      | "#17508f"
  suffix      | "#1b6337"
  change      | "#7a2ea0"
  exception   | "#a8321a"
}

pub table Fill | color: Str | border: Str | dashes: Str | radius: Int {
  prefix       | "#dcebfa"  | "#5b8fc7"   | "none"      | 12
  base         | "#ffe7a3"  | "#c2952b"   | "none"      | 12
  suffix       | "#dcf1df"  | "#5c9f70"   | "none"      | 12
  change       | "#f6ecfb"  | "#7a2ea0"   | "none"      | 22
  exception    | "#fdebe3"  | "#a8321a"   | "7 5"       | 22
}

pub data Span { text: Text, ink: Ink = :plain, is_bold: Bool = false }

pub type Anchor = start | middle

pub data Rect { x: Int, y: Int, width: Int, height: Int }

// A `y` is the middle of the shape. A path runs along links, from a start to a stop. A blank
// is a line to write a finished word on.
pub type Shape =
  | box(Rect, Fill)
  | writing(x: Int, y: Int, Anchor, Font, List<Span>)
  | link(from_x: Int, to_x: Int, y: Int)
  | start(x: Int, y: Int)
  | stop(x: Int, y: Int)
  | divider(from_x: Int, to_x: Int, y: Int)
  | blank(from_x: Int, to_x: Int, y: Int)

// The description is for a screen reader.
pub data Drawing { description: Text, width: Int, height: Int, shapes: List<Shape> }

const font_family = "Verdana, 'DejaVu Sans', sans-serif"
const sheet_gap = 32

// How far a start's triangle reaches to each side of its x.
pub const start_radius = 10

// `element` writes this number out, since markup allows no value in that attribute.
const letter_spacing = 3

// The viewer chooses the font, so this is an estimate that errs on the wide side.
pub fn text_width(spans: [Span], font: Font) -> Int {
  var percent = 0, count = 0
  for span in spans {
    for letter in span.text.chars {
      percent += percent_of_size(letter) + if span.is_bold { 10 } else { 0 }
      count += 1
    }
  }

  (percent * font.size).ceil_div(100) + count * letter_spacing
}

table percent_of_size(letter: Char) -> Int {
  'i' or 'j' or 'l' or '\'' or ' ' or '.' or ',' => 37
  'f' or 'r' or 't' or '-' => 46
  'm' or 'w' or 'M' or 'W' => 100
  'a'..='z' or '0'..='9'   => 64
  'A'..='Z' or '+'         => 84
  else                     => 105
}

// One SVG file, with the drawings one below another.
pub fn document(drawings: [Drawing]) -> Text {
  require drawings.size > 0

  width = drawings.map(drawing => drawing.width).max() else panic("there's a drawing")
  var cards = List<Html>(), top = 0
  for drawing in drawings {
    cards.push(card(drawing, "translate(0 {top})", width))
    top += drawing.height + sheet_gap
  }

  height = top - sheet_gap
  sheet: Html = """
    <svg xmlns="http://www.w3.org/2000/svg" width="{width}" height="{height}" viewBox="0 0 {width} {height}" font-family="{font_family}">
    {cards}</svg>

    """
  sheet.xml()
}

// A drawing at a page's left margin. `top` is in micrometres.
pub data Card { drawing: Drawing, top: Int, scale: F64 }

// One sheet of paper at its true size, with the footer in its bottom margin.
pub fn page(sheet: Paper, cards: [Card], footer: Str) -> Html {
  elements: List<Html> = cards.map(placed => {
    place = "translate({pixels(paper.margin)} {pixels(placed.top)}) scale({placed.scale})"
    card(placed.drawing, place, placed.drawing.width)
  })

  // It's high in the margin, since most printers can't reach the paper's edge.
  y = (sheet.height - paper.margin) / paper.pixel + 16
  spans: List<Span> = [Span { text: footer, ink: :quiet }]
  number = element(:writing(sheet.width / paper.pixel / 2, y, :middle, :note, spans))
  """
    <svg xmlns="http://www.w3.org/2000/svg" width="{millimetres(sheet.width)}mm" height="{millimetres(sheet.height)}mm" viewBox="0 0 {pixels(sheet.width)} {pixels(sheet.height)}" font-family="{font_family}">
    {elements}{number}</svg>

    """
}

fn pixels(micrometres: Int) -> F64 { F64(micrometres) / F64(paper.pixel) }

fn millimetres(micrometres: Int) -> F64 { F64(micrometres) / F64(paper.millimetre) }

fn card(drawing: Drawing, transform: Str, width: Int) -> Html {
  elements: List<Html> = drawing.shapes.map(element)
  """
    <g class="panel" transform="{transform}">
    <desc>{drawing.description}</desc>
    <rect x="1" y="1" width="{width - 2}" height="{drawing.height - 2}" rx="20" fill="#fdf9ee" stroke="#d9cfb6" stroke-width="2"/>
    {elements}</g>

    """
}

fn element(shape: Shape) -> Html {
  match shape {
    :box(Rect { x, y, width, height }, fill) => """
      <rect class="{fill.name}" x="{x}" y="{y}" width="{width}" height="{height}" rx="{fill.radius}" fill="{fill.color}" stroke="{fill.border}" stroke-width="2" stroke-dasharray="{fill.dashes}"/>

      """
    :writing(x, y, anchor, font, spans) => {
      // A viewer would show a run of spaces as one, and only a meaning can have such a run.
      pieces: List<Html> = spans.map(span => span_element(span, keeps_spaces: font == :meaning))
      """
        <text class="{font.name}" x="{x}" y="{baseline(y, font)}" text-anchor="{anchor.name}" font-size="{font.size}" letter-spacing="3">{pieces}</text>

        """
    }
    :link(from_x, to_x, y) => """
      <line class="link" x1="{from_x}" y1="{y}" x2="{to_x}" y2="{y}" stroke="{Ink.quiet.color}" stroke-width="3"/>

      """
    :start(x, y) => """
      <polygon class="start" points="{x - start_radius},{y - 11} {x + start_radius},{y} {x - start_radius},{y + 11}" fill="{Ink.plain.color}"/>

      """
    :stop(x, y) => """
      <circle class="stop" cx="{x}" cy="{y}" r="9" fill="{Ink.plain.color}"/>

      """
    :divider(from_x, to_x, y) => """
      <line class="divider" x1="{from_x}" y1="{y}" x2="{to_x}" y2="{y}" stroke="#e6ddc6" stroke-width="2"/>

      """
    :blank(from_x, to_x, y) => """
      <line class="blank" x1="{from_x}" y1="{baseline(y, :word)}" x2="{to_x}" y2="{baseline(y, :word)}" stroke="{Ink.quiet.color}" stroke-width="2"/>

      """
  }
}

// Not every viewer can center text vertically, so the baseline is worked out here.
fn baseline(middle: Int, font: Font) -> Int { middle + font.size / 3 }

fn span_element(span: Span, keeps_spaces: Bool) -> Html {
  weight = if span.is_bold { "bold" } else { "normal" }
  if keeps_spaces {
    "<tspan fill=\"{span.ink.color}\" font-weight=\"{weight}\" xml:space=\"preserve\">{span.text}</tspan>"
  } else {
    "<tspan fill=\"{span.ink.color}\" font-weight=\"{weight}\">{span.text}</tspan>"
  }
}
