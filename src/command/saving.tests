// Saving panels in a folder, alone or beside a workbook.
import server/scenarios { CommandResult, run_command }
import ../main { with_tool, word_list }
import ../samples { Samples, SmallLimit }
import ./helpers { five_families, left_over, paths_in, saved_file }

test "--out saves each panel, and points out files that are left from before" with scenarios {
  with_tool(() => {
    expect run_command("words.txt --out week/1 --max-words 1")
      == CommandResult { stdout: "hope-1.svg\nhope-2.svg\n" }
    second = scenarios.read_file("week/1/hope-2.svg") else ""
    expect second.contains("<desc>Words built on hope: unhopeful</desc>")

    expect run_command("words.txt -o week/1") == CommandResult {
      stdout: "hope-1.svg\n",
      stderr: "word-panels: hope-2.svg is also in the folder, and isn't from this list\n",
    }

    expect scenarios.read_file("week/1/hope-1.svg") == run_command("words.txt").stdout
    expect scenarios.read_file("week/1/hope-2.svg") == second
  })
}

test "a base with a hyphen is one tile, and names its file" with scenarios {
  with_tool(() => {
    input = "x-ray = x-ray\nx-rays = x-ray -s\nwell-being = well-being\n"
    expect run_command("--out panels", input: input)
      == CommandResult { stdout: "x-ray-1.svg\nwell-being-1.svg\n" }
    file = scenarios.read_file("panels/x-ray-1.svg") else panic("the panel is missing")
    expect paths_in([file]) == [("x-ray = x-ray", false), ("x-rays = x-ray -s", false)]
  })
}

test "a list with a mistake saves nothing" with scenarios {
  with_tool(() => {
    expect run_command("--out panels", input: "hope\nhope!\n").exit_code == 1
    expect scenarios.read_file("panels/hope-1.svg") is none
  })
}

test "a folder that can't be made is reported, and the list isn't harmed" with scenarios {
  with_tool(() => {
    outcome = run_command("words.txt --out words.txt")
    expect outcome.exit_code == 3 and outcome.stderr.contains("the output is incomplete")
    expect scenarios.read_file("words.txt") == word_list
  })
}

test "the printed sheet and the saved files both read back as the list that was typed" (
  chosen: Samples,
  max_words: SmallLimit,
) with scenarios {
  input = chosen.map(sample => sample.line() + "\n").join("")
  expected = Set.of(chosen)
    .map(sample => (sample.line().words().list().join(" "), sample.ending.is_exception))
    .sorted()
  exceptions = chosen
    .filter(sample => sample.ending.is_exception)
    .map(
      sample => "word-panels: '{sample.spelling()}' fits no known pattern, so it's marked as an exception\n"
    )
    .join("")
  missed_changes = Set.of(chosen)
    .filter(sample => sample.ending == :poseing)
    .map(sample => {
      "word-panels: check '{sample.spelling()}': the usual pattern gives '{sample.start.letters}posing'\n"
    })
    .join("")
  warnings = exceptions + missed_changes

  with_tool(() => {
    printed = run_command("--max-words {max_words}", input: input)
    expect printed.exit_code == 0 and printed.stderr == warnings
    expect paths_in([printed.stdout]) == expected

    saved = run_command("--max-words {max_words} --out panels", input: input)
    expect saved.exit_code == 0 and saved.stderr == warnings
    files = saved.stdout.lines()
      .map(name => scenarios.read_file("panels/{name}") else panic("{name} is missing"))
    expect paths_in(files) == expected
  })
}

test "panels and a workbook can share a folder, and each points out the other" with scenarios {
  with_tool(() => {
    old_book = "<p>Last week's workbook</p>\n"
    scenarios.write_file("book/page-1.svg", "<svg/>\n")
    scenarios.write_file("book/print.html", old_book)
    input = "pages = page -s\nPractices = Practice -s\nPage\npageant\n"
    expect run_command("--out book", input: input) == CommandResult {
      stdout: "page_1.svg\npractice_1.svg\npage_2.svg\npageant-1.svg\n",
      stderr: left_over(["page-1.svg", "print.html"]),
    }

    expect saved_file("page-1.svg") == "<svg/>\n" and saved_file("print.html") == old_book
    expect run_command("--out book --paper a4 --practice", input: "hoping = hope -ing\n")
      == CommandResult {
        stdout: "page-1.svg\npractice-1.svg\nprint.html\n",
        stderr: left_over(["page_1.svg", "page_2.svg", "pageant-1.svg", "practice_1.svg"]),
      }
  })
}

// A base is made from the name of one of the workbook's files, whatever those are called.
data Namesake { file: u8, has_number: Bool, capitals: u8 }

fn Namesake.line(self, names: [Str]) -> Text {
  stem = names[Int(@file) % names.size].cut('.').0
  letters = if @has_number { stem } else { stem.cut('-').0 }
  count = Int(@capitals) % (letters.size + 1)
  base = letters[..count].upper_ascii() + letters[count..]
  "{base} = {base}\n"
}

type Namesakes = List<Namesake> where 1 <= it.size <= 6

test "neither panels nor a workbook replace the other's files, and each names them all" (
  namesakes: Namesakes,
) with scenarios {
  with_tool(() => {
    save_book = "--out book --paper a4 --practice"
    book = run_command(save_book, input: five_families)
    book_names = book.stdout.lines()
    book_files = book_names.map(name => saved_file(name))

    input = namesakes.map(namesake => namesake.line(book_names)).join("")
    single = run_command("--out book", input: input)
    panel_names = single.stdout.lines()
    panel_files = panel_names.map(name => saved_file(name))
    expect book_names.map(name => saved_file(name)) == book_files
    expect single.exit_code == 0 and single.stderr == left_over(book_names.sorted())

    // Many disks can't tell capitals apart.
    all_names = book_names + panel_names
    expect Set.of(all_names.map(name => name.lower_ascii())).size == all_names.size

    expect run_command(save_book, input: five_families)
      == CommandResult { stdout: book.stdout, stderr: left_over(panel_names.sorted()) }
    expect panel_names.map(name => saved_file(name)) == panel_files
  })
}
