// Lemmas about dividing a family among panels.
part of panels

proof fn once_if_distinct(list: [Word], word: Word) {
  require list.all_distinct(other => other)
  claim times(list, word) == Int(list.has(word))
}

proof fn singles_hold_the_same(singles: [List<Word>], list: [Word], word: Word) {
  require singles.size == list.size, every at, single in singles { single == [list[at]] }
  claim times_among(singles, word) == times(list, word)
}
