# Word Family Panels

This program shows a dyslexic student how her course vocabulary is built. She or her tutor lists
words with their parts. The program draws a roomy panel for each base, with the prefixes and
suffixes around it, and marks each spelling change where two parts meet.

## Making a workbook
Run these commands in the project's folder. They save a short word list, build the program and turn
the list into a workbook.

    cat > words.txt <<'END'
    hope: to wish for
    hoping = hope -ing
    unhopeful = un- hope -ful
    happiness = happy -ness
    END
    stet build
    tmp/main words.txt --out book --paper a4 --practice

Then open book/print.html in a web browser, and print it at a scale of 100%. You get the answer
pages, and then the same pages with blanks for the student to fill in. For US paper, write
`--paper letter`.

To read a word, start at a triangle and follow the line to a dot. The finished word is beside the
dot.

## Other ways to run it
Without `--paper`, the program makes SVG pictures to look at in a browser. The first command below
puts every panel on one sheet, and the second saves a file for each, such as panels/hope-1.svg. The
third reads its list from standard input.

    tmp/main examples/words.txt > sheet.svg
    tmp/main examples/words.txt --out panels --max-words 4
    echo 'unhopeful = un- hope -ful' | tmp/main > sheet.svg

A family is all the words with one base. If it has more than 8 words, or more than `--max-words`,
it's split by its endings. A word's ending is its suffixes, compared from the base outward, so
"hopefully" goes with "hopeful", and not with "hopelessly".

The exit code is 1 for a mistake in the list, 2 for a wrong option or a list that can't be read, and
3 if the panels or any other output can't be written.

## What's in a workbook
`--paper a4` or `--paper letter`, with `--out`, saves landscape pages in place of single panels:
page-1.svg, page-2.svg and so on. The last file, print.html, has them all and needs no other file.
It prints one page to a sheet, at its true size.

Single panels can share a workbook's folder. Those for the bases "page" and "practice", in any
capitals, are named page_1.svg, practice_1.svg and so on, so neither replaces the other's files. A
run points out any SVG file or print.html in the folder that it didn't write.

Panels have 5 pixels to a millimetre, and go down the page 6 mm apart, inside margins of 10 mm. A
family is split until each panel suits both `--max-words` and the paper. If one word is too wide by
itself, its panel is shrunk just enough, and the command names it.

`--practice`, with `--paper`, adds practice-1.svg and so on, which come after the pages in
print.html. The page with the same number is the answer key. Each finished word becomes a line to
write on, and each regular mark is empty. An exception keeps its label, as in "duce → duct". But if
that would give away a word on the page, as "mouse → mice" would, it says only "exception". A
meaning stays as her clue, with blanks in place of any word that she has to write on that page. A
word is hidden in any capitals, but tiles and titles stay whole.

## The word list
Each line is a word, `=`, and its parts. A prefix ends with a hyphen, a suffix begins with one, and
the base does neither. It may hold single hyphens inside it if the word has one too, but then the
line needs its `=`. Write each part in full, as it is before any change. A `#` after a space, or at
the start of a line, begins a comment.

    hope
    unhopeful = un- hope -ful
    x-ray = x-ray
    immutability = in- + mute + -able + -ity    # plus signs or commas are optional

A line with a colon before any `=` says what a base means, in 1 to 45 printable characters. It may
come anywhere in the list. Every panel of that family shows the meaning under its title, and is 44
pixels taller. Some word has to have that base, with the same capitals, and a base can't have two
different meanings.

    duce: to lead or bring

Text that's pasted from a PDF may have ligatures, such as "ﬁ". Anywhere in a list, each one from
U+FB00 to U+FB06 is drawn, matched and counted as its plain letters: ff, fi, fl, ffi, ffl or st.
Other characters, such as æ, stay as they are, so "æon" and "aeon" are different words.

## Known patterns
These are the regular spelling changes, and the marks that they get.

| Mark | Where | Examples |
|-|-|-|
| drop e | before a vowel or y | hoping, shiny |
| drop le, drop y | before -ly; after a consonant and before i | gently, biologist |
| double p, and so on | a consonant other than h, j, q, w or x, after one vowel (or l after two), before a vowel or y | hopping, fuelled |
| y → i, y → ie | after a consonant, and not before i | happiness, tries |
| ie → y, le → il | before i; in -ble before -ity | dying, ability |
| f or fe → v or ve | before -s or -es | leaves, knives |
| add e, add k | between s, x, z, ch, sh or o and -s; between c and e, i or y | boxes, panicking |
| n → m, and so on | ad-, com-, con-, dis-, en-, ex-, in-, ob-, sub- or syn- suits the next letter | impossible, affix |
| add hyphen | after a prefix | re-enter |

The patterns hold only before a suffix, apart from the last two, which are for prefixes. So
`wherever = where- ever` is an exception.

Any other change gets a dashed mark that says "exception", such as mit → miss. The command lists
those words as it runs, since a typing mistake looks the same. A known prefix change keeps its own
mark, so `effect = ex- fact` has x → f before its base, and the exception fact → fect after it. But a
join has only one mark, so a prefix that also changes in some other way has one exception, as in
`Impossible = in- possible`.

Which part changed is a guess, made from the letters alone. If dropping one whole suffix spells the
word, with a known pattern or no change at every other join, that's its only exception. So
`crises = cris -is -s` has "drop is", and then "add e". If several suffixes would do, the last goes.
Otherwise exceptions touch as few letters as they can, as in "full → ful" for `fully = full -ly`.
One exception at most rewrites a part, so `extinction = ex- stingue -ion` has only "stingue → tinct".

## Missed changes
A word with no exception gets a warning if one of the joins below has no mark. It's still drawn as
typed, and the exit code is 0.

    word-panels: check 'hopeing': the usual pattern gives 'hoping'

| Before the join | After it | Example |
|-|-|-|
| a part that ends in a consonant and e, and has another vowel | -able (but not after ce or ge), -ed, -er, -est, -ing, -ion or -y | hoping |
| a part that ends in a consonant and y | a suffix that begins with a letter other than i | tries |
| a base with one vowel, followed only by a consonant that can double | -ed, -er, -est or -ing | quitting |
| a part that ends in s, x, z, ch or sh | -s | boxes |
| the prefix in- | b, l, m, p or r | immovable |

The vowels here are a, e, i, o, u (except after q) and y (except at a part's start). The rule is a
guess: it names "ageing" and "input", which are right, and misses "openning", which is wrong.

So a warning can name a right word and suggest a wrong spelling. It suggests "sufferring" for
`suffering = sub- fer -ing`, and "oxigen" for `oxygen = oxy -gen`. That compound gets no warning if
it's entered as `oxy- gen`.

## How far it's checked
`stet prove` checks the proofs, and `stet test --scripts` runs the tests.

**These rules are proved,** from the list as it was read to the plan of each panel and page. The
proofs say nothing about a run's time or memory.
- Each word has exactly one path, in exactly one panel, which is for its base. Every path in a panel
  is a listed word.
- A word keeps the spelling and the parts that were entered. Applying its changes to those parts
  gives its exact spelling, and so do the letters of the finished word.
- The search for a word's changes never gives up or splits a character, and no part loses letters to
  two exceptions.
- A change is an exception exactly when no known pattern gives it at the join where it's marked.
- No panel is empty, or has more words than `--max-words`. A panel of several words fits the paper,
  by the program's own measure.
- A family stays in one panel if it fits, and so do words that share an ending.
- Each panel has one place in the workbook, in order. The places are 6 mm apart, and stay out of the
  top and bottom margins. A new page is only begun when the next place doesn't fit.
- A practice page has the same panels as the page that it's made from, at the same heights.
- Each panel is given its own base's meaning, if there is one, and no other. A later meaning never
  replaces a base's first.

That a panel is no taller than a page is checked on every call.

**The rest is only tested,** on examples and often on generated lists too. That includes:
- Reading the list, and reporting its mistakes.
- The known patterns themselves, and the warnings about missed changes.
- Which letters a mark covers, and which join it's at. This includes preferring regular changes,
  dropping a suffix and keeping a prefix's own mark.
- Which ending a word has, the order of words and panels, and how evenly a family is split.
- All that's drawn. A separate reader follows every path in the SVG and compares it with the list.
  It also checks the meanings, that text stays inside its tile and its panel, and that each panel
  has the size and the place that were planned.
- That a practice page matches its key, and gives no answer away. NOTES.md says what counts.
- Saving the files, and printing them from Chromium, if it's installed.

**These things aren't checked.**
- Nothing tries another browser, or a real printer.
- The program can't tell whether a word is spelled correctly, or its parts are the true ones. A
  misspelling that fits a pattern, or misses a change outside the five rules above, gets no warning.
- Text is only measured in DejaVu Sans, for a to z in both cases, digits, é and common punctuation.
  The estimates for Verdana and other letters are meant to be generous, but a few letters, such as
  Щ, are wider.
