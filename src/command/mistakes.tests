// Lists that the command refuses, and what it says about them.
import server/scenarios { run_command }
import ../main { with_tool }
import ./helpers { failure }

test "a list that is empty, missing or not text is refused" with scenarios {
  with_tool(() => {
    expect run_command("", input: "# later\n") == failure(1, ["the list has no words"])
    expect run_command("", input: [0xff, 0xfe])
      == failure(1, ["save the word list as plain text, in UTF-8"])
    expect run_command("x") == failure(2, ["\"x\": no such file or folder"])
  })
}

test "every mistake is reported with its line, and nothing is printed" with scenarios {
  with_tool(() => {
    expect run_command("", input: "hope!\nhope\n\nundo = -un do\n") == failure(1, [
      "line 1: a word can't contain '!'",
      "line 4: the suffix '-un' has to come after the base",
    ])
  })
}

test "each kind of mistake says how to mend the line" with scenarios {
  with_tool(() => {
    lines: List<Str> = [
      "un- do", "ice cream = ice", "undo = un-do", "undo = un-", "undo = un do", "redo = do re-",
    ]
    example = "as in: unhopeful = un- hope -ful"
    expect run_command("", input: lines.join("\n")) == failure(1, [
      "line 1: put = between the word and its parts, {example}",
      "line 2: put one word before the =, {example}",
      "line 3: 'un-do' isn't one part. Put spaces between the parts, {example}",
      "line 4: one part has to be the base, with no hyphen, {example}",
      "line 5: 'un' and 'do' can't both be the base. Give one a hyphen, {example}",
      "line 6: the prefix 're-' has to come before the base",
    ])
  })
}

test "hyphens that may hide a word's parts are a mistake" with scenarios {
  with_tool(() => {
    advice = "isn't one part. Put spaces between the parts, as in: unhopeful = un- hope -ful"
    expect run_command("--out panels", input: "x-rays = x-ray -s\nunhopeful = un-hope-ful\n")
      == failure(1, ["line 2: 'un-hope-ful' {advice}"])
    expect run_command("--out panels", input: "x-ray\n")
      == failure(1, ["line 1: 'x-ray' {advice}. If it's all one base, write: x-ray = x-ray"])
  })
}
