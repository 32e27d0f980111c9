// What the tests of the whole command share.
import server/scenarios { CommandResult }
import ../reader

// These take three pages of A4.
pub const five_families = """
  hoping = hope -ing
  boxes = box -s
  tries = try -s
  hopping = hop -ing
  impossible = in- possible
  """

pub fn failure(exit_code: Int, messages: [Str]) -> CommandResult {
  CommandResult { exit_code, stderr: messages.map(message => "word-panels: {message}\n").join("") }
}

// What a run says about these files in its folder, if it didn't write them.
pub fn left_over(names: [Str]) -> Text {
  names
    .map(name => "word-panels: {name} is also in the folder, and isn't from this list\n")
    .join("")
}

// A file that was saved by `--out book`.
pub fn saved_file(name: Str) -> Text {
  scenarios.read_file("book/{name}") else panic("{name} is missing")
}

// Each path in these files, as a line of a word list, and whether it passes an exception.
pub fn paths_in(files: [Text]) -> List<(Text, Bool)> {
  files
    .flat_map(file => reader.pictures(file))
    .flat_map(picture => picture.readings())
    .map(path => ("{path.spelling} = {path.parts}", path.exceptions > 0))
    .sorted()
}

// The tiles and marks of each path in these saved panels.
pub fn labels_in(names: [Str]) -> List<Text> {
  names.flat_map(name => reader.pictures(saved_file(name))[0].labels())
}

// Each panel in a saved picture or page, as "title: meaning".
pub fn meanings_in(name: Str) -> List<Text> {
  file = saved_file(name)
  pictures = if name.starts_with("page-") or name.starts_with("practice-") {
    reader.page(file).panels.map(panel => panel.picture)
  } else {
    reader.pictures(file)
  }

  for picture in pictures { picture.expect_everything_to_fit() }
  pictures.map(picture => "{picture.title()}: {picture.meaning() else "none"}")
}
