// These tests run the real main on a simulated machine.
import server/scenarios { CommandResult, run_command }
import ./command/helpers { failure, labels_in, meanings_in, paths_in, saved_file }
import ./reader
import ./samples { Ligature, Samples, SmallLimit }

pub const word_list = "# Week 1\nhope\nunhopeful = un- hope -ful\n"

pub fn with_tool(scene: fn()) {
  scenarios.run(main, autostart: false, files: [("words.txt", word_list)], scene)
}

test "the list comes from a file or from standard input" with scenarios {
  with_tool(() => {
    expected = run_command("words.txt")
    expect expected.exit_code == 0 and expected.stderr == ""
    expect expected.stdout.contains("<desc>Words built on hope: hope, unhopeful</desc>")
    expect run_command("", input: word_list) == expected
    expect run_command("-", input: "\u{feff}" + word_list.replace("\n", "\r\n")) == expected
  })
}

test "every mistake is reported with its line, and nothing is printed" with scenarios {
  with_tool(() => {
    expect run_command("", input: "hope!\nhope\n\nundo = -un do\n") == failure(1, [
      "line 1: a word can't contain '!'",
      "line 4: the suffix '-un' has to come after the base",
    ])
  })
}

test "a list that is empty, missing or not text is refused" with scenarios {
  with_tool(() => {
    expect run_command("", input: "# later\n") == failure(1, ["the list has no words"])
    expect run_command("", input: [0xff, 0xfe])
      == failure(1, ["save the word list as plain text, in UTF-8"])
    expect run_command("x") == failure(2, ["\"x\": no such file or folder"])
  })
}

test "--max-words decides when a family is split" with scenarios {
  with_tool(() => {
    expect run_command("words.txt").stdout.count("<desc>") == 1
    expect run_command("words.txt --max-words 1").stdout.count("<desc>") == 2
    refused = run_command("words.txt --max-words 0")
    expect refused.exit_code == 2 and refused.stderr.contains("has to be at least 1")
  })
}

test "a family is split above eight words, unless the user says otherwise" with scenarios {
  with_tool(() => {
    lines = List.filled_by(9, i => "do{i} = do -{i}\n")
    expect run_command("", input: lines[..8].join("")).stdout.count("<desc>") == 1
    expect run_command("", input: lines.join("")).stdout.count("<desc>") == 2
  })
}

test "each kind of mistake says how to mend the line" with scenarios {
  with_tool(() => {
    lines: List<Str> = [
      "un- do", "ice cream = ice", "undo = un-do", "undo = un-", "undo = un do", "redo = do re-",
    ]
    example = "as in: unhopeful = un- hope -ful"
    expect run_command("", input: lines.join("\n")) == failure(1, [
      "line 1: put = between the word and its parts, {example}",
      "line 2: put one word before the =, {example}",
      "line 3: 'un-do' isn't one part. Put spaces between the parts, {example}",
      "line 4: one part has to be the base, with no hyphen, {example}",
      "line 5: 'un' and 'do' can't both be the base. Give one a hyphen, {example}",
      "line 6: the prefix 're-' has to come before the base",
    ])
  })
}

test "hyphens that may hide a word's parts are still a mistake" with scenarios {
  with_tool(() => {
    advice = "isn't one part. Put spaces between the parts, as in: unhopeful = un- hope -ful"
    expect run_command("--out panels", input: "x-rays = x-ray -s\nunhopeful = un-hope-ful\n")
      == failure(1, ["line 2: 'un-hope-ful' {advice}"])
    expect run_command("--out panels", input: "x-ray\n")
      == failure(1, ["line 1: 'x-ray' {advice}. If it's all one base, write: x-ray = x-ray"])
  })
}

test "a comment ends with its line, in a list that was saved with carriage returns" with scenarios {
  with_tool(() => {
    outcome = run_command("", input: "hope  # the base\rhoping = hope -ing\r")
    expect outcome.stdout.contains("<desc>Words built on hope: hope, hoping</desc>")
  })
}

test "a wrong option for a workbook saves nothing" with scenarios {
  (options, named) = each(
    ("--paper a4", "--out"),
    ("--paper a4 --practice", "--out"),
    ("--out book --practice", "--paper"),
    ("--practice", "--paper"),
    ("--out book --paper a3", "--paper"),
    ("--out book --paper", "--paper"),
  )
  with_tool(() => {
    outcome = run_command(options, input: "hope\n")
    expect outcome.exit_code == 2 and outcome.stdout == "" and outcome.stderr.contains(named)
    expect ["page-1.svg", "print.html", "hope-1.svg"].all(
      name => scenarios.read_file("book/{name}") is none
    )
  })
}

test "a meaning may come anywhere, and doesn't affect the order of families" with scenarios {
  with_tool(() => {
    input = "hope: to wish for\nproduce = pro- duce\nhoping = hope -ing\nduce: to lead or bring\n"
    expect run_command("--out book", input: input)
      == CommandResult { stdout: "duce-1.svg\nhope-1.svg\n" }
    expect ["duce-1.svg", "hope-1.svg"].flat_map(name => meanings_in(name))
      == ["duce: to lead or bring", "hope: to wish for"]
    expect reader.pictures(run_command("", input: input).stdout)
        .map(picture => picture.meaning() else "none")
      == ["to lead or bring", "to wish for"]
  })
}

test "a meaning may have 45 characters of any kind, and may be repeated" with scenarios {
  with_tool(() => {
    line = `x-ray: a "ray" (x = unknown): it sees <bone> & teeth`
    input = "x-rays = x-ray -s\n{line.replace("y: ", "y:  ")}  # 45 characters\n{line}\n"
    expect run_command("--out book", input: input) == CommandResult { stdout: "x-ray-1.svg\n" }
    expect meanings_in("x-ray-1.svg") == [line]
  })
}

test "a meaning is on a workbook's pages, and takes room there" with scenarios {
  with_tool(() => {
    input = "hope\nhoping = hope -ing\nbox\nboxes = box -s\nhope: to wish for\n"
    expect run_command("--out book --paper a4", input: input)
      == CommandResult { stdout: "page-1.svg\nprint.html\n" }
    expect meanings_in("page-1.svg") == ["hope: to wish for", "box: none"]

    names: List<Str> = ["page-1.svg", "page-2.svg", "practice-1.svg", "practice-2.svg"]
    expect run_command(
      "--out book --paper a4 --practice",
      input: input + "box: a case with a lid\n",
    ) == CommandResult { stdout: names.join("\n") + "\nprint.html\n" }
    expect names.flat_map(name => meanings_in(name)) == [
      "hope: to wish for",
      "box: a case with a lid",
      "hope: to wish for",
      "box: a case with a lid",
    ]
    expect saved_file("print.html").contains(names.map(name => saved_file(name)).join(""))
  })
}

test "a mistake in a meaning is reported with its line, and nothing is saved" with scenarios {
  (input, message) = each(
    (
      "analyse = ana- lyse\nlyse: to loosen, untie, or break into smaller pieces\n",
      "line 2: a meaning can have at most 45 characters, and this has 46",
    ),
    (
      "analyse = ana- lyse\nlyse:  # to look up\n",
      "line 2: put a meaning after the colon, as in: duce: to lead or bring",
    ),
    (
      "Duce: to lead\nproduce = pro- duce\n",
      "line 1: no word has the base 'Duce', so it can't have a meaning",
    ),
    (
      "duce: to lead\nproduce = pro- duce\nduce: to bring\n",
      "line 3: 'duce' already has a different meaning: to lead",
    ),
    ("duce: to lead\n", "line 1: no word has the base 'duce', so it can't have a meaning"),
  )
  with_tool(() => {
    expect run_command("--out panels", input: input) == failure(1, [message])
    expect ["lyse-1.svg", "duce-1.svg"].all(name => scenarios.read_file("panels/{name}") is none)
  })
}

test "mistakes in meanings and in words are reported together, in order" with scenarios {
  with_tool(() => {
    lines: List<Str> = [
      "hoping: wishing", "hope!", "hope: to wish", "hope: To wish", "hoping = hope -ing",
      "hope: to wish", "hope: to\twish", ": to wish",
    ]
    expect run_command("", input: lines.join("\n")) == failure(1, [
      "line 1: no word has the base 'hoping', so it can't have a meaning",
      "line 2: a word can't contain '!'",
      "line 4: 'hope' already has a different meaning: to wish",
      "line 7: a meaning can't contain the hidden character U+0009",
      "line 8: put one base before the colon, as in: duce: to lead or bring",
    ])
  })
}

test "a meaning changes no word, no path and no warning" (chosen: Samples, place: u8)
    with scenarios {
  lines = chosen.map(sample => sample.line() + "\n")
  at = Int(place) % (lines.size + 1)
  base = samples.word(chosen[0].line()).base
  input = lines[..at].join("") + "{base}: hopeing = hope -ing\n" + lines[at..].join("")
  expect entries.parse_list(input).entries == samples.entries_of(chosen)
  with_tool(() => {
    plain = run_command("", input: lines.join(""))
    outcome = run_command("", input: input)
    expect outcome.exit_code == 0 and outcome.stderr == plain.stderr
    expect paths_in([outcome.stdout]) == paths_in([plain.stdout])
  })
}

test "a word to write is blanked out of a meaning that has it with a ligature" with scenarios {
  with_tool(() => {
    input = "fixed = fix -ed\nfix: \u{fb01}xed in place\n"
    expect run_command("--out book --paper a4 --practice", input: input)
      == CommandResult { stdout: "page-1.svg\npractice-1.svg\nprint.html\n" }
    expect meanings_in("practice-1.svg") == ["fix: _____ in place"]
    expect meanings_in("page-1.svg") == ["fix: fixed in place"]
  })
}

test "a ligature makes no exception and no second family" with scenarios {
  with_tool(() => {
    input = """
      re\u{fb02}ex = re- flex
      re\u{fb02}exes = re- \u{fb02}ex -s
      \u{fb02}ex: to bend
      di\u{fb00}er = dis- fer
      """
    expect run_command("--out book", input: input)
      == CommandResult { stdout: "flex-1.svg\nfer-1.svg\n" }
    expect labels_in(["flex-1.svg", "fer-1.svg"])
      == ["re, flex", "re, flex, add e, s", "dis, s → f, fer"]
    expect meanings_in("flex-1.svg") == ["flex: to bend"]
  })
}

test "a ligature's letters each count toward a meaning's length" with scenarios {
  with_tool(() => {
    input = "fixed = fix -ed\nfix: to \u{fb01}x \u{fb01}rmly in place so that it will not move\n"
    expect run_command("--out panels", input: input)
      == failure(1, ["line 2: a meaning can have at most 45 characters, and this has 47"])
  })
}

// An accent may follow a ligature, and belongs to its last letter.
type Pasted = ligature(Ligature) | letter(samples.Letter) | accent
type PastedPart = List<Pasted> where 1 <= it.size <= 4

fn pasted(characters: [Pasted]) -> Text {
  characters
    .map(character => match character {
      :ligature(found) => copy found.character
      :letter(letter) => samples.text_of([letter])
      :accent => "\u{301}"
    })
    .join("")
}

// The longer meanings have too many letters, and a second base is a mistake that quotes both.
type Repeats = Int where 1 <= it <= 8

test "a list that was pasted gives just what it would if it were typed" (
  prefix: PastedPart,
  base: PastedPart,
  suffix: PastedPart,
  repeats: Repeats,
  has_two_bases: Bool,
) with scenarios {
  (start, middle, ending) = (pasted(prefix), pasted(base), pasted(suffix))
  input = """
    {start}{middle}{ending} = {start}- {middle} {if has_two_bases { "" } else { "-" }}{ending}
    {middle}
    {middle}: {"{start} ".repeat(repeats)}
    {samples.retyped(middle)}: {samples.retyped("{start} ".repeat(repeats))}
    """
  with_tool(() => {
    expect run_command("", input: input) == run_command("", input: samples.retyped(input))
  })
}
