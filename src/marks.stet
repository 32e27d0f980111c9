// The label that sits on a join and says how the spelling changes there.
import ./changes { Change, Edit }
import ./svg { Ink, Rect, Shape, Span }

pub data Mark { is_exception: Bool, spans: List<Span> }

pub const arrow = " → "

pub fn Mark.label(self) -> Text { @spans.map(span => span.text).join("") }

// `before` and `after` are the parts that meet, in reading order. A plain join has no mark.
pub fn mark_for(change: Change, before: Str, after: Str) -> Mark? {
  claim (result is none) == (change.kind == :plain)
  claim if result is some(mark) { mark.is_exception == (change.kind == :exception) }

  Edit { cut_before, added, .. } = change.letters
  spans: List<Span> = match change.kind {
    :plain => return none
    :dropped => [plain("drop "), bold(cut_before, :change)]
    :doubled => [plain("double "), bold(added, :change)]
    :changed => [bold(cut_before, :change), plain(arrow), bold(added, :change)]
    :added => addition(added, :change)
    :exception => rewriting(change.letters, before, after)
  }

  Mark { is_exception: change.kind == :exception, spans }
}

fn addition(added: Str, ink: Ink) -> List<Span> {
  // A lone hyphen is easy to miss.
  [plain("add "), if added == "-" { plain("hyphen") } else { bold(added, ink) }]
}

// An exception has no rule to name, so it shows each part that loses letters, before and after:
// "scribe → script", or "go + ed → went". The letters that go and come are bold.
fn rewriting(letters: Edit, before: Str, after: Str) -> List<Span> {
  Edit { cut_before, added, cut_after } = letters
  if cut_before.is_empty() and cut_after.is_empty() { return addition(added, :exception) }

  // If the parts are alike, showing one wouldn't say which of them changes.
  shows_before = not cut_before.is_empty() or before == after
  shows_after = not cut_after.is_empty() or before == after
  head = if shows_before { before.trim_suffix(cut_before) } else { "" }
  tail = if shows_after { after.trim_prefix(cut_after) } else { "" }
  plus = if shows_before and shows_after { " + " } else { "" }
  is_all_cut = head.is_empty() and added.is_empty() and tail.is_empty()
  source: List<Span> = [
    plain(head),
    bold(cut_before, :exception),
    plain(plus),
    bold(cut_after, :exception),
    plain(tail),
  ]
  outcome: List<Span> = [plain(head), bold(added, :exception), plain(tail)]

  spans = if is_all_cut { [plain("drop ")] + source } else { source + [plain(arrow)] + outcome }
  spans.filter(span => not span.text.is_empty())
}

fn plain(text: Str) -> Span { Span { text } }

fn bold(text: Str, ink: Ink) -> Span { Span { text, ink, is_bold: true } }

const padding = 14

fn caption() -> List<Span> { [bold("exception", :exception)] }

pub fn Mark.width(self) -> Int {
  caption_width = if @is_exception { svg.text_width(caption(), :note) } else { 0 }
  max(svg.text_width(@spans, :mark), caption_width) + 2 * padding
}

// The mark, with its center at this point. It has the same outline without its label.
pub fn Mark.shapes(self, x: Int, y: Int, has_label: Bool) -> List<Shape> {
  width = @width()
  height = if @is_exception { 70 } else { 44 }
  outline = Rect { x: x - width / 2, y: y - height / 2, width, height }
  var shapes: List<Shape> = if @is_exception {
    [:box(outline, :exception), :writing(x, y - 16, :middle, :note, caption())]
  } else {
    [:box(outline, :change)]
  }

  label_y = if @is_exception { y + 12 } else { y }
  if has_label { shapes.push(:writing(x, label_y, :middle, :mark, @spans)) }
  shapes
}
