// The files of a workbook.
import markup
import ./pages { Page }
import ./paper { Paper }
import ./svg { Card }

pub data File { name: Text, contents: Text }

// The files are in the order in which they're saved.
pub fn files(all_pages: [Page], sheet: Paper) -> List<File> {
  var found = List<File>(), pictures = List<Html>()
  for at, page in all_pages {
    cards = page.places.map(place => Card {
      drawing: place.drawing,
      top: place.top,
      scale: place.scale(sheet),
    })

    picture = svg.page(sheet, cards, "Page {at + 1} of {all_pages.size}")
    found.push(File { name: "page-{at + 1}.svg", contents: picture.xml() })
    pictures.push(picture)
  }

  found.push(File { name: "print.html", contents: printable(pictures, sheet).into_text() })
  found
}

// A browser prints this with one picture to a sheet.
fn printable(pictures: [Html], sheet: Paper) -> Html {
  // Markup allows no value in a style, so each size is written out.
  size: Html = match sheet {
    :a4 => "<style>@page \{ size: 297mm 210mm; margin: 0 }</style>"
    :letter => "<style>@page \{ size: 279.4mm 215.9mm; margin: 0 }</style>"
  }

  """
    <!doctype html>
    <html lang="en">
    <meta charset="utf-8">
    <title>Word Family Panels</title>
    {size}
    <style>body \{ margin: 0 } svg \{ display: block } svg + svg \{ break-before: page }</style>
    <body>
    {pictures}</body>
    </html>

    """
}
