// Lists that were pasted from a PDF, with ligatures in them.
import server/scenarios { CommandResult, run_command }
import ../main { with_tool }
import ../samples { Ligature }
import ./helpers { failure, labels_in, meanings_in }

test "a ligature makes no exception and no second family" with scenarios {
  with_tool(() => {
    input = """
      re\u{fb02}ex = re- flex
      re\u{fb02}exes = re- \u{fb02}ex -s
      \u{fb02}ex: to bend
      di\u{fb00}er = dis- fer
      """
    expect run_command("--out book", input: input)
      == CommandResult { stdout: "flex-1.svg\nfer-1.svg\n" }
    expect labels_in(["flex-1.svg", "fer-1.svg"])
      == ["re, flex", "re, flex, add e, s", "dis, s → f, fer"]
    expect meanings_in("flex-1.svg") == ["flex: to bend"]
  })
}

test "a ligature's letters each count toward a meaning's length" with scenarios {
  with_tool(() => {
    input = "fixed = fix -ed\nfix: to \u{fb01}x \u{fb01}rmly in place so that it will not move\n"
    expect run_command("--out panels", input: input)
      == failure(1, ["line 2: a meaning can have at most 45 characters, and this has 47"])
  })
}

test "a word to write is blanked out of a meaning that has it with a ligature" with scenarios {
  with_tool(() => {
    input = "fixed = fix -ed\nfix: \u{fb01}xed in place\n"
    expect run_command("--out book --paper a4 --practice", input: input)
      == CommandResult { stdout: "page-1.svg\npractice-1.svg\nprint.html\n" }
    expect meanings_in("practice-1.svg") == ["fix: _____ in place"]
    expect meanings_in("page-1.svg") == ["fix: fixed in place"]
  })
}

// An accent may follow a ligature, and belongs to its last letter.
type Pasted = ligature(Ligature) | letter(samples.Letter) | accent
type PastedPart = List<Pasted> where 1 <= it.size <= 4

fn pasted(characters: [Pasted]) -> Text {
  characters
    .map(character => match character {
      :ligature(found) => copy found.character
      :letter(letter) => samples.text_of([letter])
      :accent => "\u{301}"
    })
    .join("")
}

// The longer meanings have too many letters, and a second base is a mistake that quotes both.
type Repeats = Int where 1 <= it <= 8

test "a list that was pasted gives just what it would if it were typed" (
  prefix: PastedPart,
  base: PastedPart,
  suffix: PastedPart,
  repeats: Repeats,
  has_two_bases: Bool,
) with scenarios {
  (start, middle, ending) = (pasted(prefix), pasted(base), pasted(suffix))
  input = """
    {start}{middle}{ending} = {start}- {middle} {if has_two_bases { "" } else { "-" }}{ending}
    {middle}
    {middle}: {"{start} ".repeat(repeats)}
    {samples.retyped(middle)}: {samples.retyped("{start} ".repeat(repeats))}
    """
  with_tool(() => {
    expect run_command("", input: input) == run_command("", input: samples.retyped(input))
  })
}
