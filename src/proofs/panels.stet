// Lemmas about dividing a family among panels.
part of panels

proof fn once_if_distinct(list: [Word], word: Word) {
  require list.all_distinct(other => other)
  claim times(list, word) == Int(list.has(word))
}

proof fn singles_hold_the_same(singles: [List<Word>], list: [Word], word: Word) {
  require singles.size == list.size, every at, single in singles { single == [list[at]] }
  claim times_among(singles, word) == times(list, word)
}

// A word's spelling follows from its parts and changes, so two words of a family differ in those.
proof fn paths_differ(shares: [List<Word>], family: [Word], base: Str) {
  require family.all_distinct(word => word), every word in family { word.base == base }
  require every share in shares { list_has_all(family, share) }
  require every word: Word { times_among(shares, word) == times(family, word) }
  claim every share in shares { share.all_distinct(word => (word.prefixes, word.suffixes)) }
}

proof fn family_is_distinct(list: [Word], base: Text) {
  require list.all_distinct(word => word)
  claim list.filter(word => word.base == base).all_distinct(word => word)
}

proof fn more_shares_keep_together(first: [List<Word>], second: [List<Word>], max_words: Int) {
  claim every family: [Word] {
    if keeps_together(first, family, max_words) or keeps_together(second, family, max_words) {
      keeps_together(first + second, family, max_words)
    }
  }
}

proof fn order_is_ignored(shares: [List<Word>], sorted: [Word], family: [Word], max_words: Int) {
  require is_permutation(sorted, family), keeps_together(shares, sorted, max_words)
  claim keeps_together(shares, family, max_words)

  prove every word in family {
    every count: Int {
      is_permutation(relatives(sorted, word, count), relatives(family, word, count))
    }
  }
}

proof fn whole_group_is_together(shares: [List<Word>], group: [Word], max_words: Int) {
  claim if any share in shares { list_has_all(share, group) } {
    keeps_together(shares, group, max_words)
  }
}

// Words that have just the same suffixes can't be kept together if there are too many.
proof fn one_ending_is_too_large(
  shares: [List<Word>],
  group: [Word],
  first: Word,
  depth: Int,
  max_words: Int,
) {
  require group.size > max_words, depth >= 0
  require every word in group {
    end_alike(word, first, depth) and word.suffixes.size <= depth
  }

  claim keeps_together(shares, group, max_words)
}

proof fn relatives_share_the_suffix(family: [Word], word: Word, depth: Int, count: Int) {
  require 0 <= depth < count
  claim relatives(family, word, count) == relatives(
    family.filter(other => other.suffixes.get(depth)?.letters == word.suffixes.get(depth)?.letters),
    word,
    count,
  )
}

// A short ending belongs to the whole family, and a longer one to the words of just one group.
proof fn endings_keep_together(
  shares: [List<Word>],
  family: [Word],
  endings: [MapEntry<Text?, List<Word>>],
  depth: Int,
  max_words: Int,
) {
  require depth >= 0, every word in family { end_alike(word, family[0], depth) }
  require if 0 < family.size <= max_words {
    any share in shares { list_has_all(share, family) }
  }

  require every word in family {
    any ending in endings { ending.value.has(word) }
  }

  require every ending in endings {
    ending.value == family.filter(word => word.suffixes.get(depth)?.letters == ending.key)
      and keeps_together(shares, ending.value, max_words)
  }

  claim keeps_together(shares, family, max_words)

  prove every word in family {
    every count: Int {
      if count <= depth { relatives(family, word, count) == family }
    }
  }

  prove every ending in endings {
    every word in ending.value {
      every count: Int {
        if count > depth {
          relatives(family, word, count) == relatives(ending.value, word, count)
        }
      }
    }
  } by {
    relatives_share_the_suffix(family, word, depth, count)
  }
}
