// Lists that say what their bases mean.
import server/scenarios { CommandResult, run_command }
import ../entries
import ../main { with_tool }
import ../reader
import ../samples { Samples }
import ./helpers { failure, meanings_in, paths_in, saved_file }

test "a meaning may come anywhere, and doesn't affect the order of families" with scenarios {
  with_tool(() => {
    input = "hope: to wish for\nproduce = pro- duce\nhoping = hope -ing\nduce: to lead or bring\n"
    expect run_command("--out book", input: input)
      == CommandResult { stdout: "duce-1.svg\nhope-1.svg\n" }
    expect ["duce-1.svg", "hope-1.svg"].flat_map(name => meanings_in(name))
      == ["duce: to lead or bring", "hope: to wish for"]
    expect reader.pictures(run_command("", input: input).stdout)
        .map(picture => picture.meaning() else "none")
      == ["to lead or bring", "to wish for"]
  })
}

test "a meaning may have 45 characters of any kind, and may be repeated" with scenarios {
  with_tool(() => {
    line = `x-ray: a "ray" (x = unknown): it sees <bone> & teeth`
    input = "x-rays = x-ray -s\n{line.replace("y: ", "y:  ")}  # 45 characters\n{line}\n"
    expect run_command("--out book", input: input) == CommandResult { stdout: "x-ray-1.svg\n" }
    expect meanings_in("x-ray-1.svg") == [line]
  })
}

test "a meaning is on a workbook's pages, and takes room there" with scenarios {
  with_tool(() => {
    input = "hope\nhoping = hope -ing\nbox\nboxes = box -s\nhope: to wish for\n"
    expect run_command("--out book --paper a4", input: input)
      == CommandResult { stdout: "page-1.svg\nprint.html\n" }
    expect meanings_in("page-1.svg") == ["hope: to wish for", "box: none"]

    names: List<Str> = ["page-1.svg", "page-2.svg", "practice-1.svg", "practice-2.svg"]
    expect run_command(
      "--out book --paper a4 --practice",
      input: input + "box: a case with a lid\n",
    ) == CommandResult { stdout: names.join("\n") + "\nprint.html\n" }
    expect names.flat_map(name => meanings_in(name)) == [
      "hope: to wish for",
      "box: a case with a lid",
      "hope: to wish for",
      "box: a case with a lid",
    ]
    expect saved_file("print.html").contains(names.map(name => saved_file(name)).join(""))
  })
}

test "a meaning changes no word, no path and no warning" (chosen: Samples, place: u8)
    with scenarios {
  lines = chosen.map(sample => sample.line() + "\n")
  at = Int(place) % (lines.size + 1)
  base = samples.word(chosen[0].line()).base
  input = lines[..at].join("") + "{base}: hopeing = hope -ing\n" + lines[at..].join("")
  expect entries.parse_list(input).entries == samples.entries_of(chosen)
  with_tool(() => {
    plain = run_command("", input: lines.join(""))
    outcome = run_command("", input: input)
    expect outcome.exit_code == 0 and outcome.stderr == plain.stderr
    expect paths_in([outcome.stdout]) == paths_in([plain.stdout])
  })
}

test "a mistake in a meaning is reported with its line, and nothing is saved" with scenarios {
  (input, message) = each(
    (
      "analyse = ana- lyse\nlyse: to loosen, untie, or break into smaller pieces\n",
      "line 2: a meaning can have at most 45 characters, and this has 46",
    ),
    (
      "analyse = ana- lyse\nlyse:  # to look up\n",
      "line 2: put a meaning after the colon, as in: duce: to lead or bring",
    ),
    (
      "Duce: to lead\nproduce = pro- duce\n",
      "line 1: no word has the base 'Duce', so it can't have a meaning",
    ),
    (
      "duce: to lead\nproduce = pro- duce\nduce: to bring\n",
      "line 3: 'duce' already has a different meaning: to lead",
    ),
    ("duce: to lead\n", "line 1: no word has the base 'duce', so it can't have a meaning"),
  )
  with_tool(() => {
    expect run_command("--out panels", input: input) == failure(1, [message])
    expect ["lyse-1.svg", "duce-1.svg"].all(name => scenarios.read_file("panels/{name}") is none)
  })
}

test "mistakes in meanings and in words are reported together, in order" with scenarios {
  with_tool(() => {
    lines: List<Str> = [
      "hoping: wishing", "hope!", "hope: to wish", "hope: To wish", "hoping = hope -ing",
      "hope: to wish", "hope: to\twish", ": to wish",
    ]
    expect run_command("", input: lines.join("\n")) == failure(1, [
      "line 1: no word has the base 'hoping', so it can't have a meaning",
      "line 2: a word can't contain '!'",
      "line 4: 'hope' already has a different meaning: to wish",
      "line 7: a meaning can't contain the hidden character U+0009",
      "line 8: put one base before the colon, as in: duce: to lead or bring",
    ])
  })
}
