// The files of a workbook.
import markup
import ./pages { Page }
import ./paper { Paper }
import ./svg { Card }

pub data File { name: Text, contents: Text }

pub const print_name = "print.html"

// Each kind's files are named for it, as page-1.svg is.
table PageKind | footer: Str {
  page         | "Page"
  practice     | "Practice"
}

// Whether a workbook may have a file with this before its number.
pub fn is_page_stem(stem: Str) -> Bool { PageKind.from_name(stem) is not none }

// The files are in the order in which they're saved and printed.
pub fn files(all_pages: [Page], sheet: Paper, has_practice: Bool) -> List<File> {
  var pictures = numbered(:page, all_pages, sheet)
  if has_practice {
    pictures.append(numbered(:practice, all_pages.map(page => page.for_practice()), sheet))
  }

  whole = printable(pictures.map(picture => picture.image), sheet)
  pictures.map(picture => File { name: picture.name, contents: picture.image.xml() })
    + [File { name: print_name, contents: whole.into_text() }]
}

data Picture { name: Text, image: Html }

fn numbered(kind: PageKind, all_pages: [Page], sheet: Paper) -> List<Picture> {
  List.filled_by(all_pages.size, at => {
    cards = all_pages[at].places.map(place => Card {
      drawing: place.drawing,
      top: place.top,
      scale: place.scale(sheet),
    })

    Picture {
      name: "{kind.name}-{at + 1}.svg",
      image: svg.page(sheet, cards, "{kind.footer} {at + 1} of {all_pages.size}"),
    }
  })
}

// A browser prints this with one image to a sheet.
fn printable(images: [Html], sheet: Paper) -> Html {
  // Markup allows no value in a style, so each size is written out.
  size: Html = match sheet {
    :a4 => "<style>@page \{ size: 297mm 210mm; margin: 0 }</style>"
    :letter => "<style>@page \{ size: 279.4mm 215.9mm; margin: 0 }</style>"
  }

  """
    <!doctype html>
    <html lang="en">
    <meta charset="utf-8">
    <title>Word Family Panels</title>
    {size}
    <style>body \{ margin: 0 } svg \{ display: block } svg + svg \{ break-before: page }</style>
    <body>
    {images}</body>
    </html>

    """
}
