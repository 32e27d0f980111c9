// Decides which words can share one copy of their base.
//
// A reader can go from any prefix through the base to any suffix. If "unhopeful" and "hoping"
// shared a base, that would spell "unhoping". So a panel is divided into blocks, in which every
// such combination is a listed word.
import ./words { Chain, Word }

pub data Block { prefixes: List<Chain>, suffixes: List<Chain> }

pub fn Block.reads(self, word: Word) -> Bool {
  @prefixes.has(word.prefixes) and @suffixes.has(word.suffixes)
}

// The two sides stand next to each other, and each chain has a row.
pub fn Block.row_count(self) -> Int { max(@prefixes.size, @suffixes.size) }

pub spec fn has_every_word(blocks: [Block], list: [Word]) -> Bool {
  every word in list {
    any block in blocks {
      block.prefixes.has(word.prefixes) and block.suffixes.has(word.suffixes)
    }
  }
}

pub spec fn has_only_words(blocks: [Block], list: [Word]) -> Bool {
  every block in blocks {
    every start in block.prefixes {
      every ending in block.suffixes {
        any word in list { word.prefixes == start and word.suffixes == ending }
      }
    }
  }
}

// The words have to share a base. Their chains stay in the order in which they first appear.
pub fn arrange(list: [Word]) -> List<Block> {
  claim has_every_word(result, list)
  claim has_only_words(result, list)

  by_prefix = rectangles(list.map(word => (word.prefixes, word.suffixes)))
    .map(found => Block { prefixes: found.keys, suffixes: found.partners })
  by_suffix = rectangles(list.map(word => (word.suffixes, word.prefixes)))
    .map(found => Block { prefixes: found.partners, suffixes: found.keys })

  if height(by_suffix) < height(by_prefix) { by_suffix } else { by_prefix }
}

// Each block counts as a row more, since it repeats the base and needs space around it.
fn height(blocks: [Block]) -> Int { blocks.sum(block => block.row_count() + 1) }

data Rectangle { keys: List<Chain>, partners: List<Chain> }

// Gathers the keys that are paired with exactly the same partners.
fn rectangles(pairs: [(Chain, Chain)]) -> List<Rectangle> {
  claim every pair in pairs {
    any found in result { found.keys.has(pair.0) and found.partners.has(pair.1) }
  }

  claim every found in result {
    every key in found.keys {
      every partner in found.partners { pairs.has((key, partner)) }
    }
  }

  partners_of = gather(pairs)
  keys_of = gather(partners_of.map((key, partners) => (partners, key)))
  keys_of.map((partners, keys) => Rectangle { keys, partners })
}

// Lists the second items of the pairs under their first.
fn gather<K: Key + Copy + Owned>(pairs: [(K, Chain)]) -> Map<K, List<Chain>> {
  claim every pair in pairs { result.get(pair.0) is some(chains) and chains.has(pair.1) }
  claim every key, chains in result {
    every chain in chains { pairs.has((key, chain)) }
  }

  var gathered = Map<K, List<Chain>>()
  for at, pair in pairs {
    invariant every done in pairs[..at] {
      gathered.get(done.0) is some(chains) and chains.has(done.1)
    }

    invariant every key, chains in gathered {
      every chain in chains { pairs.has((key, chain)) }
    }

    gathered.get_or_insert(pair.0, []).push(pair.1)
  }

  gathered
}
