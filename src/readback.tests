// Compares what the reader finds in some panels with the list that they were drawn from.
import ./reader { Picture, Reading }
import ./words { Word }

fn as_read(found: Word) -> Reading {
  parts = found.prefixes.reversed().map(affix => "{affix.letters}-")
    + [found.base]
    + found.suffixes.filter(affix => affix.letters != "").map(affix => "-{affix.letters}")
  exceptions = (found.prefixes + found.suffixes).count(affix => affix.change.kind == :exception)
  Reading { spelling: found.spelling, parts: parts.join(" "), exceptions }
}

// The paths have to spell each word once and nothing else, in panels that are easy to read.
pub fn expect_to_show(
  pictures: [Picture],
  list: [Word],
  max_words: Int,
  meanings: Map<Text, Text> = Map(),
) {
  for picture in pictures {
    expect picture.readings().map(path => path.spelling).sorted()
      == picture.finished_words().sorted()
    expect picture.finished_words().size <= max_words
    expect picture.meaning() == meanings.get(picture.title().cut(' ').0)
    expect not picture.is_crowded(16)
    picture.expect_words_beside_their_dots()
    picture.expect_everything_to_fit()
  }

  expect pictures.flat_map(picture => picture.readings()).sorted()
    == Set.of(list).map(as_read).sorted()
}
