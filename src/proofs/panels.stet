// Lemmas about dividing a family among panels.
part of panels

proof fn once_if_distinct(list: [Word], word: Word) {
  require list.all_distinct(other => other)
  claim times(list, word) == Int(list.has(word))
}

proof fn singles_hold_the_same(singles: [List<Word>], list: [Word]) {
  require singles.size == list.size, every at, single in singles { single == [list[at]] }
  claim every word: Word { times_among(singles, word) == times(list, word) }
}

// A word's spelling follows from its parts and changes, so two words of a family differ in those.
proof fn paths_differ(shares: [List<Word>], family: [Word], base: Str) {
  require family.all_distinct(word => word), every word in family { word.base == base }
  require every share in shares { list_has_all(family, share) }
  require every word: Word { times_among(shares, word) == times(family, word) }
  claim every share in shares { share.all_distinct(word => (word.prefixes, word.suffixes)) }
}

proof fn family_is_distinct(list: [Word], base: Text) {
  require list.all_distinct(word => word)
  claim list.filter(word => word.base == base).all_distinct(word => word)
}

proof fn families_hold_each_word_once(list: [Word], by_base: Map<Text, List<Word>>) {
  require every word in Set.of(list).keys() { by_base.has(word.base) }
  require every base, family in by_base { identical(family, family_of(list, base)) }
  claim every family in by_base.entry_list() { family.value.all_distinct(word => word) } by {
    family_is_distinct(Set.of(list).keys(), family.key)
  }

  claim every word in list {
    by_base.entry_list().sum(family => times(family.value, word)) == 1
  } by {
    sum_by_groups(Set.of(list).keys(), other => other.base, by_base, other => Int(other == word))
    once_if_distinct(Set.of(list).keys(), word)
  }

  claim every word in list {
    any family in by_base.entry_list() {
      family.key == word.base and family.value == family_of(list, word.base)
    }
  }
}

proof fn endings_hold_the_same(family: [Word], by_ending: Map<Text?, List<Word>>, depth: Int) {
  require every word in family { by_ending.has(word.ending().get(depth)?.letters) }
  require every key, group in by_ending {
    identical(group, family.filter(word => word.ending().get(depth)?.letters == key))
  }

  claim every word: Word {
    by_ending.entry_list().sum(ending => times(ending.value, word)) == times(family, word)
  } by {
    sum_by_groups(
      family,
      other => other.ending().get(depth)?.letters,
      by_ending,
      other => Int(other == word),
    )
  }
}

proof fn more_shares_keep_together(first: [List<Word>], second: [List<Word>], room: Room) {
  claim every family: [Word] {
    if keeps_together(first, family, room) or keeps_together(second, family, room) {
      keeps_together(first + second, family, room)
    }
  }
}

// Each family has a room of its own.
proof fn more_panels_keep_together(first: [Panel], second: [Panel]) {
  claim every room: Room {
    every family: [Word] {
      if keeps_together(first.map(panel => panel.words), family, room)
          or keeps_together(second.map(panel => panel.words), family, room) {
        keeps_together((first + second).map(panel => panel.words), family, room)
      }
    }
  } by {
    more_shares_keep_together(
      first.map(panel => panel.words),
      second.map(panel => panel.words),
      room,
    )
  }
}

proof fn whole_group_is_together(shares: [List<Word>], group: [Word], room: Room) {
  claim if any share in shares { list_has_all(share, group) } {
    keeps_together(shares, group, room)
  }
}

// Words that have just the same suffixes can't be kept together if they don't fit.
proof fn one_ending_is_too_large(
  shares: [List<Word>],
  group: [Word],
  first: Word,
  depth: Int,
  room: Room,
) {
  require group.size > 0, not fits(room, group), depth >= 0
  require every word in group {
    end_alike(word, first, depth) and word.ending().size <= depth
  }

  claim keeps_together(shares, group, room)
}

proof fn relatives_share_the_suffix(family: [Word], word: Word, depth: Int, count: Int) {
  require 0 <= depth < count
  claim relatives(family, word, count) == relatives(
    family.filter(other => other.ending().get(depth)?.letters == word.ending().get(depth)?.letters),
    word,
    count,
  )
}

// A short ending belongs to the whole family, and a longer one to the words of just one group.
proof fn groups_keep_together(
  shares: [List<Word>],
  family: [Word],
  endings: [MapEntry<Text?, List<Word>>],
  depth: Int,
  room: Room,
) {
  require depth >= 0, every word in family { end_alike(word, family[0], depth) }
  require family.size == 0 or not fits(room, family)

  require every word in family {
    any ending in endings { ending.value.has(word) }
  }

  require every ending in endings {
    ending.value == family.filter(word => word.ending().get(depth)?.letters == ending.key)
      and keeps_together(shares, ending.value, room)
  }

  claim keeps_together(shares, family, room)

  prove every word in family {
    every count: Int {
      if count <= depth { relatives(family, word, count) == family }
    }
  }

  prove every ending in endings {
    every word in ending.value {
      every count: Int {
        if count > depth {
          relatives(family, word, count) == relatives(ending.value, word, count)
        }
      }
    }
  } by {
    relatives_share_the_suffix(family, word, depth, count)
  }
}

// The `small` endings went whole into `packed`, and each of the others was split within `large`.
proof fn endings_keep_together(
  packed: [List<Word>],
  small: [List<Word>],
  large: [List<Word>],
  family: [Word],
  endings: [MapEntry<Text?, List<Word>>],
  depth: Int,
  room: Room,
) {
  require depth >= 0, every word in family { end_alike(word, family[0], depth) }
  require every word in family {
    any ending in endings { ending.value.has(word) }
  }

  require every ending in endings {
    ending.value == family.filter(word => word.ending().get(depth)?.letters == ending.key)
      and (small.has(ending.value) or keeps_together(large, ending.value, room))
  }

  require every group in small {
    any share in packed { list_has_all(share, group) }
  }

  require family.size == 0 or not fits(room, family)

  claim keeps_together(packed + large, family, room)

  prove every ending in endings { keeps_together(packed + large, ending.value, room) } by {
    whole_group_is_together(packed, ending.value, room)
  }

  groups_keep_together(packed + large, family, endings, depth, room)
}
