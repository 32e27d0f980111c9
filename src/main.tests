// These tests run the real main on a simulated machine.
import server/scenarios { CommandResult, run_command }
import ./command/helpers {
  failure, five_families, labels_in, left_over, meanings_in, paths_in, saved_file,
}
import ./reader
import ./samples { Ligature, Samples, SmallLimit }

pub const word_list = "# Week 1\nhope\nunhopeful = un- hope -ful\n"

pub fn with_tool(scene: fn()) {
  scenarios.run(main, autostart: false, files: [("words.txt", word_list)], scene)
}

test "the list comes from a file or from standard input" with scenarios {
  with_tool(() => {
    expected = run_command("words.txt")
    expect expected.exit_code == 0 and expected.stderr == ""
    expect expected.stdout.contains("<desc>Words built on hope: hope, unhopeful</desc>")
    expect run_command("", input: word_list) == expected
    expect run_command("-", input: "\u{feff}" + word_list.replace("\n", "\r\n")) == expected
  })
}

test "every mistake is reported with its line, and nothing is printed" with scenarios {
  with_tool(() => {
    expect run_command("", input: "hope!\nhope\n\nundo = -un do\n") == failure(1, [
      "line 1: a word can't contain '!'",
      "line 4: the suffix '-un' has to come after the base",
    ])
  })
}

test "a list that is empty, missing or not text is refused" with scenarios {
  with_tool(() => {
    expect run_command("", input: "# later\n") == failure(1, ["the list has no words"])
    expect run_command("", input: [0xff, 0xfe])
      == failure(1, ["save the word list as plain text, in UTF-8"])
    expect run_command("x") == failure(2, ["\"x\": no such file or folder"])
  })
}

test "an exception is pointed out, in case it's a typing mistake" with scenarios {
  with_tool(() => {
    outcome = run_command("", input: "hoping = hope -ing\nhopefull = hope -ful\n")
    expect outcome.exit_code == 0
    expect outcome.stderr
      == "word-panels: 'hopefull' fits no known pattern, so it's marked as an exception\n"
  })
}

test "the saved panels keep known changes out of their exceptions" with scenarios {
  with_tool(() => {
    lines: List<Str> = [
      "effect = ex- fact",
      "accept = ad- capt",
      "illiterate = in- letter -ate",
      "pronunciation = pro- nounce -ate -ion",
    ]
    outcome = run_command("--out panels", input: lines.join("\n"))
    expect outcome.exit_code == 0 and outcome.stderr.count("marked as an exception") == 4
    expect outcome.stdout == "fact-1.svg\ncapt-1.svg\nletter-1.svg\nnounce-1.svg\n"
    labels = outcome.stdout.lines().flat_map(name => {
      file = scenarios.read_file("panels/{name}") else panic("{name} is missing")
      reader.pictures(file)[0].labels()
    })

    expect labels == [
      "ex, x → f, fact, [fact → fect]",
      "ad, d → c, capt, [capt → cept]",
      "in, n → l, letter, [letter → liter], ate",
      "pro, nounce, [nounce → nunci], ate, drop e, ion",
    ]
  })
}

test "a missed change is pointed out once, and the word is drawn as typed" with scenarios {
  with_tool(() => {
    outcome = run_command("", input: "hope\nhopeing = hope -ing\nhopeing = hope -ing\n")
    expect outcome.exit_code == 0
    expect outcome.stderr == "word-panels: check 'hopeing': the usual pattern gives 'hoping'\n"
    expect paths_in([outcome.stdout]) == [("hope = hope", false), ("hopeing = hope -ing", false)]
  })
}

test "a word with a missed change is still saved" with scenarios {
  (input, names, typed, usual) = each(
    ("hope\nhopeing = hope -ing\n", "hope-1.svg\n", "hopeing", "hoping"),
    ("inmoveable = in- move -able\n", "move-1.svg\n", "inmoveable", "immovable"),
    (
      "quiting = quit -ing\nnoticeable = notice -able\n",
      "quit-1.svg\nnotice-1.svg\n",
      "quiting",
      "quitting",
    ),
    ("TRYS = TRY -S\n", "try-1.svg\n", "TRYS", "TRIES"),
  )
  with_tool(() => {
    expect run_command("--out panels", input: input) == CommandResult {
      stdout: names,
      stderr: "word-panels: check '{typed}': the usual pattern gives '{usual}'\n",
    }
  })
}

test "--max-words decides when a family is split" with scenarios {
  with_tool(() => {
    expect run_command("words.txt").stdout.count("<desc>") == 1
    expect run_command("words.txt --max-words 1").stdout.count("<desc>") == 2
    refused = run_command("words.txt --max-words 0")
    expect refused.exit_code == 2 and refused.stderr.contains("has to be at least 1")
  })
}

test "a family is split above eight words, unless the user says otherwise" with scenarios {
  with_tool(() => {
    lines = List.filled_by(9, i => "do{i} = do -{i}\n")
    expect run_command("", input: lines[..8].join("")).stdout.count("<desc>") == 1
    expect run_command("", input: lines.join("")).stdout.count("<desc>") == 2
  })
}

test "each kind of mistake says how to mend the line" with scenarios {
  with_tool(() => {
    lines: List<Str> = [
      "un- do", "ice cream = ice", "undo = un-do", "undo = un-", "undo = un do", "redo = do re-",
    ]
    example = "as in: unhopeful = un- hope -ful"
    expect run_command("", input: lines.join("\n")) == failure(1, [
      "line 1: put = between the word and its parts, {example}",
      "line 2: put one word before the =, {example}",
      "line 3: 'un-do' isn't one part. Put spaces between the parts, {example}",
      "line 4: one part has to be the base, with no hyphen, {example}",
      "line 5: 'un' and 'do' can't both be the base. Give one a hyphen, {example}",
      "line 6: the prefix 're-' has to come before the base",
    ])
  })
}

test "hyphens that may hide a word's parts are still a mistake" with scenarios {
  with_tool(() => {
    advice = "isn't one part. Put spaces between the parts, as in: unhopeful = un- hope -ful"
    expect run_command("--out panels", input: "x-rays = x-ray -s\nunhopeful = un-hope-ful\n")
      == failure(1, ["line 2: 'un-hope-ful' {advice}"])
    expect run_command("--out panels", input: "x-ray\n")
      == failure(1, ["line 1: 'x-ray' {advice}. If it's all one base, write: x-ray = x-ray"])
  })
}

test "a comment ends with its line, in a list that was saved with carriage returns" with scenarios {
  with_tool(() => {
    outcome = run_command("", input: "hope  # the base\rhoping = hope -ing\r")
    expect outcome.stdout.contains("<desc>Words built on hope: hope, hoping</desc>")
  })
}

const play = """
  play
  plays = play -s
  played = play -ed
  playing = play -ing
  player = play -er
  playful = play -ful
  playable = play -able
  playlet = play -let
  """

const wide_family = """
  electrochemical = electro- chem -ical
  chemistries = chem -ist -ry -s
  hoping = hope -ing
  """

test "--paper saves pages in place of single panels, and then print.html" with scenarios {
  (input, sheet, titles) = each(
    (five_families, "a4", "hope, box | try, hop | possible"),
    (play, "letter", "play"),
    (play, "a4", "play (1 of 2) | play (2 of 2)"),
    (wide_family, "a4", "chem (1 of 2), chem (2 of 2) | hope"),
  )
  with_tool(() => {
    names = List.filled_by(titles.count("|") + 1, at => "page-{at + 1}.svg")
    expect run_command("--out book --paper {sheet}", input: input)
      == CommandResult { stdout: names.join("\n") + "\nprint.html\n" }
    printed = names.map(name => reader.page(saved_file(name)))
    expect printed
        .map(page => page.panels.map(panel => panel.picture.title()).join(", "))
        .join(" | ")
      == titles
    expect saved_file("print.html").contains(names.map(name => saved_file(name)).join(""))
  })
}

test "a word that's too wide for the page is shrunk, and named" with scenarios {
  with_tool(() => {
    input = "antidisestablishmentarianism = anti- dis- establish -ment -ary -an -ism\n"
    stderr = "word-panels: 'antidisestablishmentarianism' was shrunk to fit the page\n"
    expect run_command("--out book --paper a4", input: input)
      == CommandResult { stdout: "page-1.svg\nprint.html\n", stderr }
    expect run_command("--out book --paper a4 --practice", input: input)
      == CommandResult { stdout: "page-1.svg\npractice-1.svg\nprint.html\n", stderr }
  })
}

test "a wrong option for a workbook saves nothing" with scenarios {
  (options, named) = each(
    ("--paper a4", "--out"),
    ("--paper a4 --practice", "--out"),
    ("--out book --practice", "--paper"),
    ("--practice", "--paper"),
    ("--out book --paper a3", "--paper"),
    ("--out book --paper", "--paper"),
  )
  with_tool(() => {
    outcome = run_command(options, input: "hope\n")
    expect outcome.exit_code == 2 and outcome.stdout == "" and outcome.stderr.contains(named)
    expect ["page-1.svg", "print.html", "hope-1.svg"].all(
      name => scenarios.read_file("book/{name}") is none
    )
  })
}

test "a workbook has the same warnings and exit codes as single panels" with scenarios {
  (input, folder) = each(
    ("hopeing = hope -ing\nmice = mouse\n", "book"),
    ("hope!\n", "book"),
    ("hope\n", "words.txt"),
  )
  with_tool(() => {
    single = run_command("--out {folder}", input: input)
    outcome = run_command("--out {folder} --paper a4", input: input)
    expect outcome.exit_code == single.exit_code
    expect outcome.stderr == single.stderr + left_over(single.stdout.lines().sorted())
    expect single.stdout.lines().all(name => saved_file(name).contains("<desc>"))
  })
}

test "--practice adds a practice page for each page, and leaves those as they were" with scenarios {
  with_tool(() => {
    input = """
      hoping = hope -ing
      hopeful = hope -ful
      paid = pay -ed
      production = pro- duce -ion
      mice = mouse
      """
    outcome = run_command("--out book --paper a4 --practice", input: input)
    expect outcome.exit_code == 0 and outcome.stderr.count("marked as an exception") == 3
    expect outcome.stdout == "page-1.svg\npage-2.svg\npractice-1.svg\npractice-2.svg\nprint.html\n"
    saved = outcome.stdout.lines()[..4].map(name => saved_file(name))
    expect saved_file("print.html").contains(saved.join(""))
    labels = saved[2..]
      .flat_map(file => reader.page(file).panels)
      .flat_map(panel => panel.picture.labels())
    expect labels
      == ["hope, ful", "hope, , ing", "pay, [], ed", "pro, duce, [duce → duct], ion", "mouse, []"]

    again = run_command("--out book --paper a4", input: input)
    expect [saved_file("page-1.svg"), saved_file("page-2.svg")] == saved[..2]
    expect not saved_file("print.html").contains("Practice")
    expect again.stderr.contains("practice-2.svg is also in the folder")
  })
}

test "a meaning may come anywhere, and doesn't affect the order of families" with scenarios {
  with_tool(() => {
    input = "hope: to wish for\nproduce = pro- duce\nhoping = hope -ing\nduce: to lead or bring\n"
    expect run_command("--out book", input: input)
      == CommandResult { stdout: "duce-1.svg\nhope-1.svg\n" }
    expect ["duce-1.svg", "hope-1.svg"].flat_map(name => meanings_in(name))
      == ["duce: to lead or bring", "hope: to wish for"]
    expect reader.pictures(run_command("", input: input).stdout)
        .map(picture => picture.meaning() else "none")
      == ["to lead or bring", "to wish for"]
  })
}

test "a meaning may have 45 characters of any kind, and may be repeated" with scenarios {
  with_tool(() => {
    line = `x-ray: a "ray" (x = unknown): it sees <bone> & teeth`
    input = "x-rays = x-ray -s\n{line.replace("y: ", "y:  ")}  # 45 characters\n{line}\n"
    expect run_command("--out book", input: input) == CommandResult { stdout: "x-ray-1.svg\n" }
    expect meanings_in("x-ray-1.svg") == [line]
  })
}

test "a meaning is on a workbook's pages, and takes room there" with scenarios {
  with_tool(() => {
    input = "hope\nhoping = hope -ing\nbox\nboxes = box -s\nhope: to wish for\n"
    expect run_command("--out book --paper a4", input: input)
      == CommandResult { stdout: "page-1.svg\nprint.html\n" }
    expect meanings_in("page-1.svg") == ["hope: to wish for", "box: none"]

    names: List<Str> = ["page-1.svg", "page-2.svg", "practice-1.svg", "practice-2.svg"]
    expect run_command(
      "--out book --paper a4 --practice",
      input: input + "box: a case with a lid\n",
    ) == CommandResult { stdout: names.join("\n") + "\nprint.html\n" }
    expect names.flat_map(name => meanings_in(name)) == [
      "hope: to wish for",
      "box: a case with a lid",
      "hope: to wish for",
      "box: a case with a lid",
    ]
    expect saved_file("print.html").contains(names.map(name => saved_file(name)).join(""))
  })
}

test "a mistake in a meaning is reported with its line, and nothing is saved" with scenarios {
  (input, message) = each(
    (
      "analyse = ana- lyse\nlyse: to loosen, untie, or break into smaller pieces\n",
      "line 2: a meaning can have at most 45 characters, and this has 46",
    ),
    (
      "analyse = ana- lyse\nlyse:  # to look up\n",
      "line 2: put a meaning after the colon, as in: duce: to lead or bring",
    ),
    (
      "Duce: to lead\nproduce = pro- duce\n",
      "line 1: no word has the base 'Duce', so it can't have a meaning",
    ),
    (
      "duce: to lead\nproduce = pro- duce\nduce: to bring\n",
      "line 3: 'duce' already has a different meaning: to lead",
    ),
    ("duce: to lead\n", "line 1: no word has the base 'duce', so it can't have a meaning"),
  )
  with_tool(() => {
    expect run_command("--out panels", input: input) == failure(1, [message])
    expect ["lyse-1.svg", "duce-1.svg"].all(name => scenarios.read_file("panels/{name}") is none)
  })
}

test "mistakes in meanings and in words are reported together, in order" with scenarios {
  with_tool(() => {
    lines: List<Str> = [
      "hoping: wishing", "hope!", "hope: to wish", "hope: To wish", "hoping = hope -ing",
      "hope: to wish", "hope: to\twish", ": to wish",
    ]
    expect run_command("", input: lines.join("\n")) == failure(1, [
      "line 1: no word has the base 'hoping', so it can't have a meaning",
      "line 2: a word can't contain '!'",
      "line 4: 'hope' already has a different meaning: to wish",
      "line 7: a meaning can't contain the hidden character U+0009",
      "line 8: put one base before the colon, as in: duce: to lead or bring",
    ])
  })
}

test "a meaning changes no word, no path and no warning" (chosen: Samples, place: u8)
    with scenarios {
  lines = chosen.map(sample => sample.line() + "\n")
  at = Int(place) % (lines.size + 1)
  base = samples.word(chosen[0].line()).base
  input = lines[..at].join("") + "{base}: hopeing = hope -ing\n" + lines[at..].join("")
  expect entries.parse_list(input).entries == samples.entries_of(chosen)
  with_tool(() => {
    plain = run_command("", input: lines.join(""))
    outcome = run_command("", input: input)
    expect outcome.exit_code == 0 and outcome.stderr == plain.stderr
    expect paths_in([outcome.stdout]) == paths_in([plain.stdout])
  })
}

test "a word to write is blanked out of a meaning that has it with a ligature" with scenarios {
  with_tool(() => {
    input = "fixed = fix -ed\nfix: \u{fb01}xed in place\n"
    expect run_command("--out book --paper a4 --practice", input: input)
      == CommandResult { stdout: "page-1.svg\npractice-1.svg\nprint.html\n" }
    expect meanings_in("practice-1.svg") == ["fix: _____ in place"]
    expect meanings_in("page-1.svg") == ["fix: fixed in place"]
  })
}

test "a ligature makes no exception and no second family" with scenarios {
  with_tool(() => {
    input = """
      re\u{fb02}ex = re- flex
      re\u{fb02}exes = re- \u{fb02}ex -s
      \u{fb02}ex: to bend
      di\u{fb00}er = dis- fer
      """
    expect run_command("--out book", input: input)
      == CommandResult { stdout: "flex-1.svg\nfer-1.svg\n" }
    expect labels_in(["flex-1.svg", "fer-1.svg"])
      == ["re, flex", "re, flex, add e, s", "dis, s → f, fer"]
    expect meanings_in("flex-1.svg") == ["flex: to bend"]
  })
}

test "a ligature's letters each count toward a meaning's length" with scenarios {
  with_tool(() => {
    input = "fixed = fix -ed\nfix: to \u{fb01}x \u{fb01}rmly in place so that it will not move\n"
    expect run_command("--out panels", input: input)
      == failure(1, ["line 2: a meaning can have at most 45 characters, and this has 47"])
  })
}

// An accent may follow a ligature, and belongs to its last letter.
type Pasted = ligature(Ligature) | letter(samples.Letter) | accent
type PastedPart = List<Pasted> where 1 <= it.size <= 4

fn pasted(characters: [Pasted]) -> Text {
  characters
    .map(character => match character {
      :ligature(found) => copy found.character
      :letter(letter) => samples.text_of([letter])
      :accent => "\u{301}"
    })
    .join("")
}

// The longer meanings have too many letters, and a second base is a mistake that quotes both.
type Repeats = Int where 1 <= it <= 8

test "a list that was pasted gives just what it would if it were typed" (
  prefix: PastedPart,
  base: PastedPart,
  suffix: PastedPart,
  repeats: Repeats,
  has_two_bases: Bool,
) with scenarios {
  (start, middle, ending) = (pasted(prefix), pasted(base), pasted(suffix))
  input = """
    {start}{middle}{ending} = {start}- {middle} {if has_two_bases { "" } else { "-" }}{ending}
    {middle}
    {middle}: {"{start} ".repeat(repeats)}
    {samples.retyped(middle)}: {samples.retyped("{start} ".repeat(repeats))}
    """
  with_tool(() => {
    expect run_command("", input: input) == run_command("", input: samples.retyped(input))
  })
}

test "a suffix that leaves no trace is what the exception drops" with scenarios {
  with_tool(() => {
    input = """
      species = species -s
      shed = shed -ed
      crises = cris -is -s
      hypotheses = hypo- thes -is -s
      fully = full -ly
      """
    outcome = run_command("--out book", input: input)
    expect outcome.exit_code == 0 and outcome.stderr.count("marked as an exception") == 5
    expect outcome.stderr.contains("'species'")
    expect outcome.stdout == "species-1.svg\nshed-1.svg\ncris-1.svg\nthes-1.svg\nfull-1.svg\n"
    expect labels_in(outcome.stdout.lines()) == [
      "species, [drop s], s",
      "shed, [drop ed], ed",
      "cris, [drop is], is, add e, s",
      "hypo, thes, [drop is], is, add e, s",
      "full, [full → ful], ly",
    ]
  })
}

test "a part that loses its first letter is still rewritten by one exception" with scenarios {
  with_tool(() => {
    input = """
      extinction = ex- stingue -ion
      extinguish = ex- stingue -ish
      perennial = per- annu -al
      inimical = in- amity -al
      """
    outcome = run_command("--out book", input: input)
    expect outcome.exit_code == 0 and outcome.stderr.contains("'extinction'")
    expect outcome.stdout == "stingue-1.svg\nannu-1.svg\namity-1.svg\n"
    expect labels_in(outcome.stdout.lines()) == [
      "ex, stingue, [stingue → tinct], ion",
      "ex, [stingue → tingue], stingue, drop e, ish",
      "per, annu, [annu → enni], al",
      "in, amity, [amity → imic], al",
    ]
  })
}

test "a practice mark doesn't show an answer in other capitals" with scenarios {
  with_tool(() => {
    input = "Paid = pay -ed\nrepaid = re- pay -ed\n"
    outcome = run_command("--out book --paper a4 --practice", input: input)
    expect outcome.exit_code == 0 and outcome.stderr.contains("'repaid'")
    expect outcome.stdout == "page-1.svg\npractice-1.svg\nprint.html\n"
    expect reader.page(saved_file("practice-1.svg")).panels[0].picture.labels()
      == ["pay, [], ed", "re, pay, [], ed"]
  })
}

test "tiles and titles stay whole on a practice page" with scenarios {
  with_tool(() => {
    input = "well-being = well-being\nbeing = be -ing\n"
    expect run_command("--out book --paper a4 --practice", input: input).exit_code == 0
    pictures = reader.page(saved_file("practice-1.svg")).panels.map(panel => panel.picture)
    expect pictures.map(picture => picture.title()) == ["well-being", "be"]
    expect pictures.flat_map(picture => picture.labels()) == ["well-being", "be, ing"]
  })
}
