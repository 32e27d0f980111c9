// The files of a workbook.
import ./pages { Page }
import ./paper { Paper }
import ./svg { Card }

pub data File { name: Text, contents: Text }

// The files are in the order in which they're saved.
pub fn files(all_pages: [Page], sheet: Paper) -> List<File> {
  var found = List<File>()
  for at, page in all_pages {
    cards = page.places.map(place => Card {
      drawing: place.drawing,
      top: place.top,
      scale: place.scale(sheet),
    })

    picture = svg.page(sheet, cards, "Page {at + 1} of {all_pages.size}")
    found.push(File { name: "page-{at + 1}.svg", contents: picture.xml() })
  }

  found
}
