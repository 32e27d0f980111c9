import ./samples { Sample, word }

// Each block as "prefixes / suffixes".
fn arranged(lines: [Str]) -> List<Text> {
  arrange(lines.map(word)).map(block => "{names(block.prefixes)} / {names(block.suffixes)}")
}

fn names(chains: [Chain]) -> Text {
  chains.map(chain => "(" + chain.map(affix => affix.letters).join(" ") + ")").join("")
}

test "words share a base when every combination is listed" {
  expect arranged(["do", "doing = do -ing", "undo = un- do", "undoing = un- do -ing"])
    == ["()(un) / ()(ing)"]
}

test "words are kept apart when a combination is missing" {
  expect arranged(["hoping = hope -ing", "hopeful = hope -ful", "unhopeful = un- hope -ful"])
    == ["() / (ing)(ful)", "(un) / (ful)"]
}

test "words are gathered by suffix when that takes less room" {
  expect arranged([
    "react = re- act",
    "reaction = re- act -ion",
    "inaction = in- act -ion",
    "inactive = in- act -ive",
    "transaction = trans- act -ion",
    "proactive = pro- act -ive",
  ]) == ["(re) / ()", "(re)(in)(trans) / (ion)", "(in)(pro) / (ive)"]
}

test "one suffix with two spellings is two chains" {
  expect arranged(["traveled = travel -ed", "travelled = travel -ed"]) == ["() / (ed)(ed)"]
}

fn Block.reads(self, word: Word) -> Bool {
  @prefixes.has(word.prefixes) and @suffixes.has(word.suffixes)
}

test "each word has one path, and there are no other paths" (chosen: List<Sample>) {
  list = Set.of(samples.words_of(chosen)).keys().filter(found => found.base == "pose")
  blocks = arrange(list)
  expect list.all(found => blocks.count(block => block.reads(found)) == 1)
  expect blocks.sum(block => block.prefixes.size * block.suffixes.size) == list.size
}
