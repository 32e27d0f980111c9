// Lemmas about dividing a family among panels.
part of panels

proof fn once_if_distinct(list: [Word], word: Word) {
  require list.all_distinct(other => other)
  claim times(list, word) == Int(list.has(word))
}

proof fn singles_hold_the_same(singles: [List<Word>], list: [Word], word: Word) {
  require singles.size == list.size, every at, single in singles { single == [list[at]] }
  claim times_among(singles, word) == times(list, word)
}

proof fn distinct_if_once(list: [Word]) {
  require every word in list { times(list, word) <= 1 }
  claim list.all_distinct(word => word)
}

proof fn share_has_no_more(shares: [List<Word>], share: [Word], word: Word) {
  require shares.has(share)
  claim times(share, word) <= times_among(shares, word)
}

// A word's spelling follows from its parts and changes, so two words of a family differ in those.
proof fn paths_differ(shares: [List<Word>], family: [Word], base: Str) {
  require family.all_distinct(word => word), every word in family { word.base == base }
  require every share in shares { list_has_all(family, share) }
  require every word: Word { times_among(shares, word) == times(family, word) }
  claim every share in shares { share.all_distinct(word => (word.prefixes, word.suffixes)) } by {
    prove every word in share { times(share, word) <= 1 } by {
      share_has_no_more(shares, share, word)
      once_if_distinct(family, word)
    }

    distinct_if_once(share)
  }
}

proof fn family_is_distinct(list: [Word], base: Text) {
  require list.all_distinct(word => word)
  claim list.filter(word => word.base == base).all_distinct(word => word)
}
