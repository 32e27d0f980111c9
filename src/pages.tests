import ./samples { word }

fn pages_of(lines: [Text], sheet: Paper) -> List<Page> {
  paginate(panels.make_panels(lines.map(line => word(line)), 8, sheet), sheet)
}

// A family that has this many rows, for a panel of 260 pixels and 88 more for each.
fn family(base: Str, rows: Int) -> List<Text> {
  List.filled_by(rows, row => "{base}{row} = {base} -{row}")
}

fn tops(pages: [Page]) -> List<List<Int>> { pages.map(page => page.places.map(place => place.top)) }

test "panels go down the page 6 mm apart, until one doesn't fit" {
  lines = family("a", 1) + family("b", 1) + family("c", 1)
  expect tops(pages_of(lines, :a4)) == [[10_000, 85_600], [10_000]]
}

test "a panel doesn't go back to fill the space on an earlier page" {
  lines = family("a", 1) + family("b", 7) + family("c", 1)
  expect tops(pages_of(lines, :letter)) == [[10_000], [10_000], [10_000]]
}

test "a panel may touch the bottom margin, but not enter it" {
  [first] = pages_of(["a"], :a4)[0].places else panic("there's one panel")
  (height, page_count) = each((114_400, 1), (114_401, 2))
  var pages: List<Page> = [Page { places: [first] }]
  add(edit pages, Place { ..first, height }, :a4)
  expect pages.size == page_count
}

test "a narrow panel is widened, and a wide one is shrunk and takes less of the page" {
  long = "m".repeat(60)
  [page] = pages_of(["a", long, "b"], :a4) else panic("they take one page")
  [narrow, wide, last] = page.places else panic("there are three panels")
  space = paper.pixels_across(:a4)
  expect narrow.drawing.width == space and narrow.scale(:a4) == 1.0 and narrow.height == 69_600
  expect wide.drawing == layout.draw(wide.panel)
  expect (wide.scale(:a4) * F64(wide.drawing.width) - F64(space)).abs() < 0.000_001
  expect 0.0 <= F64(wide.height) - wide.scale(:a4) * 69_600.0 < 1.0
  expect last.top == wide.bottom() + 6000
}
