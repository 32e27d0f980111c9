// Puts panels on the pages of a workbook. Lengths on a page are in micrometres.
import ./layout
import ./panels { Panel }
import ./paper { Paper }
import ./practice { Answers }
import ./svg { Drawing }

const gap = 6 * paper.millimetre

// A panel on a page. Its drawing is scaled to run from one side margin to the other.
pub data Place { panel: Panel, drawing: Drawing, top: Int, height: Int }

fn Place.bottom(self) -> Int { @top + @height }

// The places are in order from the top.
pub data Page { places: List<Place> }

// The panels have to have been made for this paper.
pub fn paginate(all_panels: [Panel], sheet: Paper) -> List<Page> {
  var pages = List<Page>()
  for panel in all_panels {
    drawing = layout.draw(panel, min_width: sheet.inner_width() / paper.pixel)
    height = (drawing.height * sheet.inner_width()).ceil_div(drawing.width)
    add(edit pages, Place { panel, drawing, top: paper.margin, height }, sheet)
  }

  pages
}

// `place` is where the panel would be on a page of its own.
fn add(edit pages: List<Page>, take place: Place, sheet: Paper) {
  require place.top == paper.margin, 0 < place.height <= sheet.inner_height()

  if pages.last()?.places.last() is some(above)
      and above.bottom() + gap + place.height <= sheet.height - paper.margin {
    top = above.bottom() + gap
    pages[pages.size - 1].places.push(Place { ..place, top })
  } else {
    pages.push(Page { places: [place] })
  }
}

// This is 1, unless the panel is too wide and has to be shrunk.
pub fn Place.scale(self, sheet: Paper) -> F64 {
  F64(sheet.inner_width()) / F64(@drawing.width * paper.pixel)
}

// The same panels in the same places, for the student to fill in.
pub fn Page.for_practice(self) -> Page {
  answers = Answers(@places.flat_map(place => place.panel.words))
  places = @places.map(place => Place {
    ..place,
    drawing: layout.draw(place.panel, min_width: place.drawing.width, hidden: answers),
  })

  Page { places }
}
