// Words for the other tests to use.
import ./entries
import ./words { Word }

pub fn word(line: Str) -> Word {
  entry = entries.parse_line(line) catch mistake { panic("{line}: {mistake.message()}") }
  Word(entry else panic("the line is blank"))
}
