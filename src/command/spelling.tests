// What the command marks and says about exceptions and missed changes.
import server/scenarios { CommandResult, run_command }
import ../main { with_tool }
import ../reader
import ./helpers { labels_in, paths_in }

test "an exception is pointed out, in case it's a typing mistake" with scenarios {
  with_tool(() => {
    outcome = run_command("", input: "hoping = hope -ing\nhopefull = hope -ful\n")
    expect outcome.exit_code == 0
    expect outcome.stderr
      == "word-panels: 'hopefull' fits no known pattern, so it's marked as an exception\n"
  })
}

test "the saved panels keep known changes out of their exceptions" with scenarios {
  with_tool(() => {
    lines: List<Str> = [
      "effect = ex- fact",
      "accept = ad- capt",
      "illiterate = in- letter -ate",
      "pronunciation = pro- nounce -ate -ion",
    ]
    outcome = run_command("--out panels", input: lines.join("\n"))
    expect outcome.exit_code == 0 and outcome.stderr.count("marked as an exception") == 4
    expect outcome.stdout == "fact-1.svg\ncapt-1.svg\nletter-1.svg\nnounce-1.svg\n"
    labels = outcome.stdout.lines().flat_map(name => {
      file = scenarios.read_file("panels/{name}") else panic("{name} is missing")
      reader.pictures(file)[0].labels()
    })

    expect labels == [
      "ex, x → f, fact, [fact → fect]",
      "ad, d → c, capt, [capt → cept]",
      "in, n → l, letter, [letter → liter], ate",
      "pro, nounce, [nounce → nunci], ate, drop e, ion",
    ]
  })
}

test "a suffix that leaves no trace is what the exception drops" with scenarios {
  with_tool(() => {
    input = """
      species = species -s
      shed = shed -ed
      crises = cris -is -s
      hypotheses = hypo- thes -is -s
      fully = full -ly
      """
    outcome = run_command("--out book", input: input)
    expect outcome.exit_code == 0 and outcome.stderr.count("marked as an exception") == 5
    expect outcome.stderr.contains("'species'")
    expect outcome.stdout == "species-1.svg\nshed-1.svg\ncris-1.svg\nthes-1.svg\nfull-1.svg\n"
    expect labels_in(outcome.stdout.lines()) == [
      "species, [drop s], s",
      "shed, [drop ed], ed",
      "cris, [drop is], is, add e, s",
      "hypo, thes, [drop is], is, add e, s",
      "full, [full → ful], ly",
    ]
  })
}

test "a part that loses its first letter is rewritten by one exception" with scenarios {
  with_tool(() => {
    input = """
      extinction = ex- stingue -ion
      extinguish = ex- stingue -ish
      perennial = per- annu -al
      inimical = in- amity -al
      """
    outcome = run_command("--out book", input: input)
    expect outcome.exit_code == 0 and outcome.stderr.contains("'extinction'")
    expect outcome.stdout == "stingue-1.svg\nannu-1.svg\namity-1.svg\n"
    expect labels_in(outcome.stdout.lines()) == [
      "ex, stingue, [stingue → tinct], ion",
      "ex, [stingue → tingue], stingue, drop e, ish",
      "per, annu, [annu → enni], al",
      "in, amity, [amity → imic], al",
    ]
  })
}

test "a missed change is pointed out once, and the word is drawn as typed" with scenarios {
  with_tool(() => {
    outcome = run_command("", input: "hope\nhopeing = hope -ing\nhopeing = hope -ing\n")
    expect outcome.exit_code == 0
    expect outcome.stderr == "word-panels: check 'hopeing': the usual pattern gives 'hoping'\n"
    expect paths_in([outcome.stdout]) == [("hope = hope", false), ("hopeing = hope -ing", false)]
  })
}

test "a word with a missed change is saved, with a warning" with scenarios {
  (input, names, typed, usual) = each(
    ("hope\nhopeing = hope -ing\n", "hope-1.svg\n", "hopeing", "hoping"),
    ("inmoveable = in- move -able\n", "move-1.svg\n", "inmoveable", "immovable"),
    (
      "quiting = quit -ing\nnoticeable = notice -able\n",
      "quit-1.svg\nnotice-1.svg\n",
      "quiting",
      "quitting",
    ),
    ("TRYS = TRY -S\n", "try-1.svg\n", "TRYS", "TRIES"),
  )
  with_tool(() => {
    expect run_command("--out panels", input: input) == CommandResult {
      stdout: names,
      stderr: "word-panels: check '{typed}': the usual pattern gives '{usual}'\n",
    }
  })
}
