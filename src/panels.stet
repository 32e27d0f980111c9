// Groups words into families by their base, and splits a large family by its endings.
part proofs/panels

import ./blocks { Block }
import ./layout
import ./paper { Paper }
import ./words { Affix, Word }

pub type WordLimit = Int where it >= 1, "has to be at least 1"

// What one of a family's panels has to suit. With no paper, it can be of any size. The family's
// meaning takes up some of the paper.
data Room { max_words: WordLimit, paper: Paper?, meaning: Text? }

fn Room.holds(self, list: [Word]) -> Bool {
  claim result == fits(self, list)

  list.size <= @max_words and (@paper is not some(sheet) or layout.suits(sheet, list, @meaning))
}

// This only copies the words if they have to be measured.
fn Room.holds_both(self, first: [Word], second: [Word]) -> Bool {
  claim result == fits(self, first + second)

  first.size + second.size <= @max_words and (@paper is none or @holds(first + second))
}

spec fn fits(room: Room, list: [Word]) -> Bool {
  if list.size > room.max_words { return false }
  sheet = room.paper else return true
  list.size <= Size.max_items() and layout.suits(sheet, list, room.meaning)
}

// One word can't be split, so it gets a panel even if it's too wide.
spec fn fills_a_panel(room: Room, list: [Word]) -> Bool {
  list.size == 1 or (list.size > 1 and fits(room, list))
}

// This is panel `number`, counted from 1, of the `count` that its family has.
pub type Panel {
  pub readonly base: Text,
  pub readonly meaning: Text?,
  pub readonly number: Int,
  pub readonly count: Int,
  pub readonly words: List<Word>,
  pub readonly blocks: List<Block>,
}
  // The paths across a panel are exactly its words.
  claim every word in @words { word.base == @base }
  claim blocks.has_every_word(@blocks, @words)
  claim blocks.has_only_words(@blocks, @words)
  claim blocks.has_no_path_twice(@blocks)

// Families stay in the order in which they were entered. A repeated word is shown once.
pub fn make_panels(
  list: [Word],
  max_words: WordLimit,
  paper: Paper? = none,
  meanings: Map<Text, Text> = Map(),
) -> List<Panel> {
  // Over all the panels, each word is there exactly once.
  claim every word in list { times_shown(result, word) == 1 }
  claim every panel in result { list_has_all(list, panel.words) }
  claim every panel in result { 1 <= panel.words.size <= max_words }

  // A panel has its own base's meaning, if there is one, and no other.
  claim every panel in result { panel.meaning == meanings.get(panel.base) }
  claim every panel in result {
    fills_a_panel(Room { max_words, paper, meaning: panel.meaning }, panel.words)
  }

  // Words that share a base and an ending are in one panel if they fit. So is a whole family.
  claim every word in list {
    family = in_order(family_of(list, word.base))
    room = Room { max_words, paper, meaning: meanings.get(word.base) }
    keeps_together(result.map(panel => panel.words), family, room)
  }

  by_base = Set.of(list).keys().group_by(word => word.base)
  families = by_base.entry_list()
  proof families_hold_each_word_once(list, by_base)

  var panels = List<Panel>()
  for at, family in families {
    invariant every word in list {
      times_shown(panels, word) == families[..at].sum(done => times(done.value, word))
    }

    invariant every done in families[..at] {
      its_room = Room { max_words, paper, meaning: meanings.get(done.key) }
      keeps_together(panels.map(panel => panel.words), in_order(done.value), its_room)
    }

    // Without this step, the proof takes a long search.
    prove list_has_all(list, family.value)
    room = Room { max_words, paper, meaning: meanings.get(family.key) }
    more = family_panels(family.key, family.value, room)
    proof more_panels_keep_together(panels, more)
    panels.append(more)
  }

  panels
}

// How many times the list has this word.
spec fn times(list: [Word], word: Word) -> Int { list.sum(other => Int(other == word)) }

spec fn times_among(shares: [List<Word>], word: Word) -> Int {
  shares.sum(share => times(share, word))
}

spec fn times_shown(panels: [Panel], word: Word) -> Int {
  panels.sum(panel => times(panel.words, word))
}

spec fn list_has_all(list: [Word], some_words: [Word]) -> Bool {
  every word in some_words { list.has(word) }
}

spec fn family_of(list: [Word], base: Text) -> [Word] {
  Set.of(list).keys().filter(word => word.base == base)
}

// Whether two words have the same first `count` suffixes, or the same ones if they have fewer.
spec fn end_alike(a: Word, b: Word, count: Int) -> Bool {
  every depth in 0..count {
    a.ending().get(depth)?.letters == b.ending().get(depth)?.letters
  }
}

spec fn relatives(family: [Word], word: Word, count: Int) -> [Word] {
  family.filter(other => end_alike(other, word, count))
}

// Whether the words that share an ending, of any length, are in one share wherever they fit.
spec fn keeps_together(shares: [List<Word>], family: [Word], room: Room) -> Bool {
  opaque
  every word in family {
    every count: Int {
      group = relatives(family, word, count)
      not fits(room, group) or any share in shares { list_has_all(share, group) }
    }
  }
}

// Whether the shares hold all of these words and no others, and each fills one panel.
spec fn divides(shares: [List<Word>], list: [Word], room: Room) -> Bool {
  (every word in list {
    any share in shares { share.has(word) }
  }) and (every share in shares { list_has_all(list, share) and fills_a_panel(room, share) })
}

fn family_panels(base: Str, family: [Word], room: Room) -> List<Panel> {
  proved require every word in family { word.base == base }
  proved require family.all_distinct(word => word)
  claim every word in family {
    any panel in result { panel.words.has(word) }
  }

  claim every word: Word { times_shown(result, word) == times(family, word) }
  claim keeps_together(result.map(panel => panel.words), in_order(family), room)
  claim every panel in result { panel.base == base and panel.meaning == room.meaning }
  claim every panel in result { list_has_all(family, panel.words) }
  claim every panel in result { fills_a_panel(room, panel.words) }

  sorted = in_order(family)
  shares = split(sorted, room)
  proof paths_differ(shares, family, base)
  List.filled_by(shares.size, index => Panel {
    base,
    meaning: room.meaning,
    number: index + 1,
    count: shares.size,
    words: shares[index],
    blocks: blocks.arrange(shares[index]),
  })
}

// The order of a panel's words can change its blocks, and so whether it fits on paper.
fn in_order(family: [Word]) -> List<Word> { family.sorted_by(alphabetical) }

fn alphabetical(word: Word) -> (List<Text>, List<Text>, Text) {
  (letters_of(word.ending()), letters_of(word.prefixes), word.spelling)
}

fn letters_of(chain: [Affix]) -> List<Text> { chain.map(affix => affix.letters) }

// How many suffixes, counting from the base, all these words have in common.
fn shared_depth(family: [Word]) -> Int {
  claim result >= 0
  claim every word in family { end_alike(word, family[0], result) }

  first = family.first() else return 0
  for depth, affix in first.ending() {
    if family.any(word => word.ending().get(depth)?.letters != affix.letters) { return depth }
  }

  first.ending().size
}

// Divides words by the first suffix in which they differ. Endings that fit in a panel come first,
// and then each that needs panels of its own.
fn split(family: [Word], room: Room) -> List<List<Word>> {
  claim divides(result, family, room)
  claim keeps_together(result, family, room)
  claim every word: Word { times_among(result, word) == times(family, word) }

  // This has to be asked first, since words can fit on paper where some of them alone wouldn't.
  if family.size == 1 or (family.size > 1 and room.holds(family)) { return [family] }

  depth = shared_depth(family)
  by_ending = family.group_by(word => word.ending().get(depth)?.letters)
  endings = by_ending.entry_list()
  proof endings_hold_the_same(family, by_ending, depth)
  prove every word in family { endings.any(ending => ending.value.has(word)) }

  var small = List<List<Word>>(), large = List<List<Word>>()
  for at, ending in endings {
    invariant every done in endings[..at] {
      every word in done.value {
        small.any(group => group.has(word)) or large.any(share => share.has(word))
      }
    }

    invariant every word: Word {
      times_among(small, word) + times_among(large, word)
        == endings[..at].sum(done => times(done.value, word))
    }

    invariant every done in endings[..at] {
      small.has(done.value) or keeps_together(large, done.value, room)
    }

    invariant every group in small { list_has_all(family, group) and fills_a_panel(room, group) }
    invariant every share in large { list_has_all(family, share) and fills_a_panel(room, share) }

    group = ending.value
    if room.holds(group) {
      small.push(group)
    } else if ending.key is none {
      packed_singles = split_one_ending(group, room)
      proof one_ending_is_too_large(packed_singles, group, family[0], depth, room)
      proof more_shares_keep_together(large, packed_singles, room)
      large.append(packed_singles)
    } else {
      parts = split(group, room)
      proof more_shares_keep_together(large, parts, room)
      large.append(parts)
    }
  }

  packed = pack(small, room)
  prove every word in family {
    small.any(group => group.has(word)) or large.any(share => share.has(word))
  }

  prove every word in family {
    packed.any(share => share.has(word)) or large.any(share => share.has(word))
  }

  proof endings_keep_together(packed, small, large, family, endings, depth, room)
  packed + large
}

// Divides words that differ only in their prefixes. Any that's too wide by itself comes last, so
// that it doesn't come between words which could share a panel.
fn split_one_ending(group: [Word], room: Room) -> List<List<Word>> {
  claim divides(result, group, room)
  claim every word: Word { times_among(result, word) == times(group, word) }

  singles: List<List<Word>> = group.map(word => [word])
  proof singles_hold_the_same(singles, group)
  pack(singles.filter(single => room.holds(single)), room)
    + singles.filter(single => not room.holds(single))
}

// Fills as few panels as it can with whole groups, in order. It aims for even panels, so that nine
// words make five and four, and not eight and one.
fn pack(groups: [List<Word>], room: Room) -> List<List<Word>> {
  proved require every group in groups { fills_a_panel(room, group) }
  claim every group in groups {
    every word in group { result.any(share => share.has(word)) }
  }

  claim every share in result {
    every word in share { groups.any(group => group.has(word)) }
  }

  claim every group in groups {
    any share in result { list_has_all(share, group) }
  }

  claim every share in result { fills_a_panel(room, share) }
  claim every word: Word { times_among(result, word) == times_among(groups, word) }

  needed = panels_needed(groups, room)
  var shares = List<List<Word>>(), words_left = groups.sum(group => group.size), fair_share = 0
  for at, group in groups {
    invariant every word: Word { times_among(shares, word) == times_among(groups[..at], word) }
    invariant every done in groups[..at] {
      any share in shares { list_has_all(share, done) }
    }

    // A group that fits is added if that saves a panel, or brings this one nearer its fair share.
    if shares.last() is some(last)
        and room.holds_both(last, group)
        and (shares.size + needed[at] > needed[0] or last.size + group.size / 2 < fair_share) {
      shares[shares.size - 1].extend(group)
    } else {
      shares.push(group)
      fair_share = words_left.ceil_div(needed[at])
    }

    words_left -= group.size
  }

  shares
}

// For each group, the fewest panels that can hold it and all those after it.
fn panels_needed(groups: [List<Word>], room: Room) -> List<Int> {
  claim result.size == groups.size
  claim every count in result { count >= 1 }

  // The panel that's being filled has `size` words, from the groups before `end`.
  var needed = List<Int>(), count = 1, size = 0, end = groups.size
  for at, group in reverse groups {
    size += group.size
    is_full = size > room.max_words
      or (room.paper is not none and not room.holds(groups[at..end].flat_map(other => other)))
    if is_full {
      count += 1
      size = group.size
      end = at + 1
    }

    needed.push(count)
  }

  needed.reversed()
}
