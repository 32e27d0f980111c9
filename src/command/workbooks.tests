// Saving a workbook, with or without practice pages.
import server/scenarios { CommandResult, run_command }
import ../main { with_tool }
import ../reader
import ./helpers { five_families, left_over, saved_file }

const play = """
  play
  plays = play -s
  played = play -ed
  playing = play -ing
  player = play -er
  playful = play -ful
  playable = play -able
  playlet = play -let
  """

const wide_family = """
  electrochemical = electro- chem -ical
  chemistries = chem -ist -ry -s
  hoping = hope -ing
  """

test "--paper saves pages in place of single panels, and then print.html" with scenarios {
  (input, sheet, titles) = each(
    (five_families, "a4", "hope, box | try, hop | possible"),
    (play, "letter", "play"),
    (play, "a4", "play (1 of 2) | play (2 of 2)"),
    (wide_family, "a4", "chem (1 of 2), chem (2 of 2) | hope"),
  )
  with_tool(() => {
    names = List.filled_by(titles.count("|") + 1, at => "page-{at + 1}.svg")
    expect run_command("--out book --paper {sheet}", input: input)
      == CommandResult { stdout: names.join("\n") + "\nprint.html\n" }
    printed = names.map(name => reader.page(saved_file(name)))
    expect printed
        .map(page => page.panels.map(panel => panel.picture.title()).join(", "))
        .join(" | ")
      == titles
    expect saved_file("print.html").contains(names.map(name => saved_file(name)).join(""))
  })
}

test "a word that's too wide for the page is shrunk, and named" with scenarios {
  with_tool(() => {
    input = "antidisestablishmentarianism = anti- dis- establish -ment -ary -an -ism\n"
    stderr = "word-panels: 'antidisestablishmentarianism' was shrunk to fit the page\n"
    expect run_command("--out book --paper a4", input: input)
      == CommandResult { stdout: "page-1.svg\nprint.html\n", stderr }
    expect run_command("--out book --paper a4 --practice", input: input)
      == CommandResult { stdout: "page-1.svg\npractice-1.svg\nprint.html\n", stderr }
  })
}

test "a workbook has the same warnings and exit codes as single panels" with scenarios {
  (input, folder) = each(
    ("hopeing = hope -ing\nmice = mouse\n", "book"),
    ("hope!\n", "book"),
    ("hope\n", "words.txt"),
  )
  with_tool(() => {
    single = run_command("--out {folder}", input: input)
    outcome = run_command("--out {folder} --paper a4", input: input)
    expect outcome.exit_code == single.exit_code
    expect outcome.stderr == single.stderr + left_over(single.stdout.lines().sorted())
    expect single.stdout.lines().all(name => saved_file(name).contains("<desc>"))
  })
}

test "--practice adds a practice page for each page, and leaves those as they were" with scenarios {
  with_tool(() => {
    input = """
      hoping = hope -ing
      hopeful = hope -ful
      paid = pay -ed
      production = pro- duce -ion
      mice = mouse
      """
    outcome = run_command("--out book --paper a4 --practice", input: input)
    expect outcome.exit_code == 0 and outcome.stderr.count("marked as an exception") == 3
    expect outcome.stdout == "page-1.svg\npage-2.svg\npractice-1.svg\npractice-2.svg\nprint.html\n"
    saved = outcome.stdout.lines()[..4].map(name => saved_file(name))
    expect saved_file("print.html").contains(saved.join(""))
    labels = saved[2..]
      .flat_map(file => reader.page(file).panels)
      .flat_map(panel => panel.picture.labels())
    expect labels
      == ["hope, ful", "hope, , ing", "pay, [], ed", "pro, duce, [duce → duct], ion", "mouse, []"]

    again = run_command("--out book --paper a4", input: input)
    expect [saved_file("page-1.svg"), saved_file("page-2.svg")] == saved[..2]
    expect not saved_file("print.html").contains("Practice")
    expect again.stderr.contains("practice-2.svg is also in the folder")
  })
}

test "a practice mark doesn't show an answer in other capitals" with scenarios {
  with_tool(() => {
    input = "Paid = pay -ed\nrepaid = re- pay -ed\n"
    outcome = run_command("--out book --paper a4 --practice", input: input)
    expect outcome.exit_code == 0 and outcome.stderr.contains("'repaid'")
    expect outcome.stdout == "page-1.svg\npractice-1.svg\nprint.html\n"
    expect reader.page(saved_file("practice-1.svg")).panels[0].picture.labels()
      == ["pay, [], ed", "re, pay, [], ed"]
  })
}

test "tiles and titles stay whole on a practice page" with scenarios {
  with_tool(() => {
    input = "well-being = well-being\nbeing = be -ing\n"
    expect run_command("--out book --paper a4 --practice", input: input).exit_code == 0
    pictures = reader.page(saved_file("practice-1.svg")).panels.map(panel => panel.picture)
    expect pictures.map(picture => picture.title()) == ["well-being", "be"]
    expect pictures.flat_map(picture => picture.labels()) == ["well-being", "be, ing"]
  })
}
