// Decides which words can share one copy of their base.
//
// A reader can go from any prefix through the base to any suffix. If "unhopeful" and "hoping"
// shared a base, that would spell "unhoping". So a panel is divided into blocks, in which every
// such combination is a listed word.
import ./words { Chain, Word }

pub data Block { prefixes: List<Chain>, suffixes: List<Chain> }

// The two sides stand next to each other, and each chain has a row.
pub fn Block.row_count(self) -> Int { max(@prefixes.size, @suffixes.size) }

pub fn Block.word_count(self) -> Int { @prefixes.size * @suffixes.size }

pub spec fn has_every_word(blocks: [Block], list: [Word]) -> Bool {
  every word in list {
    any block in blocks {
      block.prefixes.has(word.prefixes) and block.suffixes.has(word.suffixes)
    }
  }
}

pub spec fn has_only_words(blocks: [Block], list: [Word]) -> Bool {
  every block in blocks {
    every start in block.prefixes {
      every ending in block.suffixes {
        any word in list { word.prefixes == start and word.suffixes == ending }
      }
    }
  }
}

// Whether no two paths go through the same affixes.
pub spec fn has_no_path_twice(blocks: [Block]) -> Bool {
  every at, block in blocks {
    block.prefixes.all_distinct(chain => chain)
      and block.suffixes.all_distinct(chain => chain)
      and every earlier in blocks[..at] {
        are_apart(block.prefixes, earlier.prefixes) or are_apart(block.suffixes, earlier.suffixes)
      }
  }
}

spec fn are_apart(chains: [Chain], others: [Chain]) -> Bool {
  every chain in chains { not others.has(chain) }
}

// The words have to share a base. Their chains stay in the order in which they first appear.
pub fn arrange(list: [Word]) -> List<Block> {
  claim has_every_word(result, list)
  claim has_only_words(result, list)
  claim if list.all_distinct(word => (word.prefixes, word.suffixes)) { has_no_path_twice(result) }

  by_prefix = rectangles(list.map(word => (word.prefixes, word.suffixes)))
    .map(found => Block { prefixes: found.keys, suffixes: found.partners })
  by_suffix = rectangles(list.map(word => (word.suffixes, word.prefixes)))
    .map(found => Block { prefixes: found.partners, suffixes: found.keys })

  if height(by_suffix) < height(by_prefix) { by_suffix } else { by_prefix }
}

// Each block counts as a row more, since it repeats the base and needs space around it.
fn height(blocks: [Block]) -> Int { blocks.sum(block => block.row_count() + 1) }

data Rectangle { keys: List<Chain>, partners: List<Chain> }

// Gathers the keys that are paired with exactly the same partners.
fn rectangles(pairs: [(Chain, Chain)]) -> List<Rectangle> {
  claim every pair in pairs {
    any found in result { found.keys.has(pair.0) and found.partners.has(pair.1) }
  }

  claim every found in result {
    every key in found.keys {
      every partner in found.partners { pairs.has((key, partner)) }
    }
  }

  claim if pairs.all_distinct(pair => pair) {
    every at, found in result {
      found.keys.all_distinct(key => key)
        and found.partners.all_distinct(partner => partner)
        and every earlier in result[..at] { are_apart(found.keys, earlier.keys) }
    }
  }

  partners_of = gather(pairs)
  keys_of = gather(partners_of.map((key, partners) => (partners, key)))
  prove every partners, keys in keys_of { keys.size > 0 and partners_of.get(keys[0]) == partners }
  keys_of.map((partners, keys) => Rectangle { keys, partners })
}

// Lists the second items of the pairs under their first.
fn gather<K: Key + Copy + Owned>(pairs: [(K, Chain)]) -> Map<K, List<Chain>> {
  claim every pair in pairs { result.get(pair.0) is some(chains) and chains.has(pair.1) }
  claim every _, chains in result { chains.size > 0 }
  claim every key, chains in result {
    every chain in chains { pairs.has((key, chain)) }
  }

  claim if pairs.all_distinct(pair => pair) {
    every _, chains in result { chains.all_distinct(chain => chain) }
  }

  var gathered = Map<K, List<Chain>>()
  for at, pair in pairs {
    invariant every done in pairs[..at] {
      gathered.get(done.0) is some(chains) and chains.has(done.1)
    }

    invariant every key, chains in gathered {
      every chain in chains { pairs[..at].has((key, chain)) }
    }

    invariant if pairs.all_distinct(other => other) {
      every _, chains in gathered { chains.all_distinct(chain => chain) }
    }

    gathered.get_or_insert(pair.0, []).push(pair.1)
  }

  gathered
}
