// These tests run the real main on a simulated machine, to try its input and its options. Those in
// src/command/ do the same for each other subject.
import server/scenarios { run_command }

pub const word_list = "# Week 1\nhope\nunhopeful = un- hope -ful\n"

pub fn with_tool(scene: fn()) {
  scenarios.run(main, autostart: false, files: [("words.txt", word_list)], scene)
}

test "the list comes from a file or from standard input" with scenarios {
  with_tool(() => {
    expected = run_command("words.txt")
    expect expected.exit_code == 0 and expected.stderr == ""
    expect expected.stdout.contains("<desc>Words built on hope: hope, unhopeful</desc>")
    expect run_command("", input: word_list) == expected
    expect run_command("-", input: "\u{feff}" + word_list.replace("\n", "\r\n")) == expected
  })
}

test "a comment ends with its line, in a list that was saved with carriage returns" with scenarios {
  with_tool(() => {
    outcome = run_command("", input: "hope  # the base\rhoping = hope -ing\r")
    expect outcome.stdout.contains("<desc>Words built on hope: hope, hoping</desc>")
  })
}

test "a family is split above eight words, unless the user says otherwise" with scenarios {
  with_tool(() => {
    lines = List.filled_by(9, i => "do{i} = do -{i}\n")
    expect run_command("", input: lines[..8].join("")).stdout.count("<desc>") == 1
    expect run_command("", input: lines.join("")).stdout.count("<desc>") == 2
  })
}

test "--max-words decides when a family is split" with scenarios {
  with_tool(() => {
    expect run_command("words.txt").stdout.count("<desc>") == 1
    expect run_command("words.txt --max-words 1").stdout.count("<desc>") == 2
    refused = run_command("words.txt --max-words 0")
    expect refused.exit_code == 2 and refused.stderr.contains("has to be at least 1")
  })
}

test "a wrong option for a workbook saves nothing" with scenarios {
  (options, named) = each(
    ("--paper a4", "--out"),
    ("--paper a4 --practice", "--out"),
    ("--out book --practice", "--paper"),
    ("--practice", "--paper"),
    ("--out book --paper a3", "--paper"),
    ("--out book --paper", "--paper"),
  )
  with_tool(() => {
    outcome = run_command(options, input: "hope\n")
    expect outcome.exit_code == 2 and outcome.stdout == "" and outcome.stderr.contains(named)
    expect ["page-1.svg", "print.html", "hope-1.svg"].all(
      name => scenarios.read_file("book/{name}") is none
    )
  })
}
