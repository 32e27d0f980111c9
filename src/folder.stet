// Saves a workbook, or each panel as a file of its own, for printing or for a slide.
import io
import unicode
import ./layout
import ./panels { Panel }
import ./svg
import ./workbook

// This leaves room for the number in the 255 bytes that a file system allows a name.
const max_stem_bytes = 100

// Names such as hope-1.svg, which stay the same when other families are added to the list. Bases
// that differ only in case are numbered together, since many disks can't tell them apart.
fn file_names(bases: [Text]) -> List<Text> {
  var used = Map<Text, Int>(), names = List<Text>()
  for base in bases {
    stem = copy unicode.fold_full(base).first_bytes(max_stem_bytes)
    used.increment(stem)

    // A workbook has page-1.svg, and no base can hold an underscore.
    separator = if workbook.is_page_stem(stem) { "_" } else { "-" }
    names.push("{stem}{separator}{used[stem]}.svg")
  }

  names
}

// `others` are the SVG files and any print.html in the folder that this run didn't write.
pub data Saved { names: List<Text>, others: List<Text> }

pub fn save_panels(all_panels: [Panel], folder: Path) -> Saved {
  names = file_names(all_panels.map(panel => panel.base))
  save(folder, names, at => svg.document([layout.draw(all_panels[at])]))
}

pub fn save_workbook(files: [workbook.File], folder: Path) -> Saved {
  save(folder, files.map(file => file.name), at => files[at].contents)
}

fn save(folder: Path, names: [Text], contents_of: fn(Int) -> Text) -> Saved {
  io.make_folders(folder)
  for at, name in names {
    // A file can always be made again, so it needn't survive a power cut.
    io.save("{folder}/{name}", contents_of(at), durable: false)
  }

  written = Set.of(names)
  others = io.list_names(folder).filter(
    name => (name.ends_with(".svg") or name == workbook.print_name) and not written.has(name)
  )
  Saved { names, others }
}

test "every panel gets a name of its own" {
  expect file_names(["hope", "hope", "Polish", "polish"])
    == ["hope-1.svg", "hope-2.svg", "polish-1.svg", "polish-2.svg"]
  long = "é".repeat(50)
  expect file_names([long + "a", long + "b"]) == ["{long}-1.svg", "{long}-2.svg"]
}
