// Puts panels on the pages of a workbook. Lengths on a page are in micrometres.
import ./editions { Practice }
import ./layout
import ./panels { Panel }
import ./paper { Paper }
import ./practice { Answers }
import ./svg { Drawing }

const gap = 6 * paper.millimetre

// A panel on a page. Its drawing is scaled to run from one side margin to the other.
pub data Place { panel: Panel, drawing: Drawing, top: Int, height: Int }

fn Place.bottom(self) -> Int { @top + @height }

// The places are in order from the top.
pub data Page { places: List<Place> }

spec fn panels_on(pages: [Page]) -> [Panel] {
  pages.flat_map(page => page.places.map(place => place.panel))
}

// The claims have the lengths written out, so that they don't share a slip with the code.
spec fn is_stacked(page: Page) -> Bool {
  page.places.size > 0 and page.places[0].top == 10_000 and every at in 1..page.places.size {
    page.places[at].top == page.places[at - 1].top + page.places[at - 1].height + 6000
  }
}

spec fn had_no_room(page: Page, next: Page, sheet: Paper) -> Bool {
  page.places.last() is some(last)
    and next.places.first() is some(first)
    and last.top + last.height + 6000 + first.height > sheet.height - 10_000
}

spec fn is_clear(page: Page, sheet: Paper) -> Bool {
  every at, place in page.places {
    10_000 <= place.top < place.top + place.height <= sheet.height - 10_000
      and every above in page.places[..at] { above.top + above.height < place.top }
  }
}

// Whether the place is as tall as the drawing is when it runs from one side margin to the other.
spec fn covers_its_drawing(place: Place, sheet: Paper) -> Bool {
  place.height * place.drawing.width >= place.drawing.height * (sheet.width - 20_000)
}

// The panels have to have been made for this paper.
pub fn paginate(all_panels: [Panel], sheet: Paper) -> List<Page> {
  // Each panel is on exactly one page, and they stay in order.
  claim panels_on(result) == all_panels
  claim every page in result { is_stacked(page) }
  claim every at in 1..result.size { had_no_room(result[at - 1], result[at], sheet) }

  // No panel enters a margin, overlaps another or is taller than its place.
  claim every page in result { is_clear(page, sheet) }
  claim every page in result {
    every place in page.places { covers_its_drawing(place, sheet) }
  }

  var pages = List<Page>()
  for at, panel in all_panels {
    invariant panels_on(pages) == all_panels[..at]

    drawing = layout.draw(panel, min_width: sheet.inner_width() / paper.pixel)
    height = (drawing.height * sheet.inner_width()).ceil_div(drawing.width)
    add(edit pages, Place { panel, drawing, top: paper.margin, height }, sheet)
  }

  pages
}

// `place` is where the panel would be on a page of its own.
fn add(edit pages: List<Page>, take place: Place, sheet: Paper) {
  require place.top == paper.margin, 0 < place.height <= sheet.inner_height()

  if pages.last()?.places.last() is some(above)
      and above.bottom() + gap + place.height <= sheet.height - paper.margin {
    top = above.bottom() + gap
    pages[pages.size - 1].places.push(Place { ..place, top })
  } else {
    pages.push(Page { places: [place] })
  }
}

// This is 1, unless the panel is too wide and has to be shrunk.
pub fn Place.scale(self, sheet: Paper) -> F64 {
  F64(sheet.inner_width()) / F64(@drawing.width * paper.pixel)
}

// The same panels in the same places, for the student to fill in.
pub fn Page.for_practice(self) -> Page {
  claim result.places.size == @places.size
  claim every at, place in result.places {
    identical(place, Place { ..@places[at], drawing: place.drawing })
  }

  edition = Practice { answers: Answers(@places.flat_map(place => place.panel.words)) }
  places = @places.map(place => Place {
    ..place,
    drawing: layout.draw_as(edition, place.panel, min_width: place.drawing.width),
  })

  Page { places }
}
