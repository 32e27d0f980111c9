# Word Family Panels

Shows how words are built, for a dyslexic student and her tutor. Give it words with their parts, and
it draws a roomy SVG panel for each base, with prefixes and suffixes nested outward and each
spelling change marked at its join. To read a word, start at a triangle and follow the line to a
dot. The finished word is beside the dot.

## Running it
Build it with `stet build`, which writes tmp/main. Then:

    tmp/main examples/words.txt > sheet.svg       # every panel on one sheet
    tmp/main examples/words.txt --out panels      # a file for each: panels/hope-1.svg, ...
    tmp/main examples/words.txt --max-words 4 > sheet.svg
    tmp/main examples/words.txt --out book --paper a4 --practice    # then print book/print.html
    echo 'unhopeful = un- hope -ful' | tmp/main > sheet.svg

Open the files in a web browser. A family with more than 8 words, or `--max-words`, is split by its
endings. The exit code is 1 for a mistake in the list, 2 for a wrong option or a list that can't be
read, and 3 if the panels or any other output can't be written.

## A workbook
`--paper a4` or `--paper letter`, with `--out`, saves landscape pages in place of single panels:
page-1.svg, page-2.svg and so on. The last file, print.html, has them all and needs no other file.
Print it from a browser, at a scale of 100%, to get one page to a sheet at its true size.

Single panels can share a workbook's folder. Those for the bases "page" and "practice", in any
capitals, are named page_1.svg, practice_1.svg and so on, so neither replaces the other's files. A
run points out any SVG file or print.html in the folder that it didn't write.

Panels have 5 pixels to a millimetre, and go down the page 6 mm apart, inside margins of 10 mm. A
family is split until each panel suits both `--max-words` and the paper. If one word is too wide by
itself, its panel is shrunk just enough, and the command names it.

`--practice`, with `--paper`, adds practice-1.svg and so on, which come after the pages in
print.html. The page with the same number is the answer key. Each finished word becomes a line to
write on, and each regular mark is empty. An exception keeps its label, as in "duce → duct". But if
that would give away a word on the page, as "mouse → mice" would, it says only "exception". A
meaning stays as her clue, with blanks in place of any word that she has to write on that page. A
word is hidden in any capitals, but tiles and titles stay whole.

## The word list
Each line is a word, `=`, and its parts. A prefix ends with a hyphen, a suffix begins with one, and
the base does neither. It may hold single hyphens inside it if the word has one too, but then the
line needs its `=`. Write each part in full, as it is before any change. A `#` after a space, or at
the start of a line, begins a comment.

    hope
    unhopeful = un- hope -ful
    x-ray = x-ray
    immutability = in- + mute + -able + -ity    # plus signs or commas are optional

A line with a colon before any `=` says what a base means, in 1 to 45 printable characters. It may
come anywhere in the list. Every panel of that family shows the meaning under its title, and is 44
pixels taller. Some word has to have that base, with the same capitals, and a base can't have two
different meanings.

    duce: to lead or bring

Text that's pasted from a PDF may have ligatures, such as "ﬁ". Anywhere in a list, each one from
U+FB00 to U+FB06 is drawn, matched and counted as its plain letters: ff, fi, fl, ffi, ffl or st.
Other characters, such as æ, stay as they are, so "æon" and "aeon" are different words.

## Known patterns
| Mark | Where | Examples |
|-|-|-|
| drop e | before a vowel or y | hoping, shiny |
| drop le, drop y | before -ly; after a consonant and before i | gently, biologist |
| double p, and so on | a consonant other than h, j, q, w or x, after one vowel (or l after two), before a vowel or y | hopping, fuelled |
| y → i, y → ie | after a consonant, and not before i | happiness, tries |
| ie → y, le → il | before i; in -ble before -ity | dying, ability |
| f or fe → v or ve | before -s or -es | leaves, knives |
| add e, add k | between s, x, z, ch, sh or o and -s; between c and e, i or y | boxes, panicking |
| n → m, and so on | ad-, com-, con-, dis-, en-, ex-, in-, ob-, sub- or syn- suits the next letter | impossible, affix |
| add hyphen | after a prefix | re-enter |

Any other change gets a dashed mark that says "exception", such as mit → miss. The command lists
those words as it runs, since a typing mistake looks the same. A known prefix change keeps its own
mark, so `effect = ex- fact` has x → f before its base, and the exception fact → fect after it. But a
join has only one mark, so a prefix that also changes in some other way has one exception, as in
`Impossible = in- possible`.

Which part changed is a guess, made from the letters alone. If dropping one whole suffix spells the
word, with a known pattern or no change at every other join, that's its only exception. So
`crises = cris -is -s` has "drop is", and then "add e". If several suffixes would do, the last goes.
Otherwise exceptions touch as few letters as they can, as in "full → ful" for `fully = full -ly`.
One exception at most rewrites a part, so `extinction = ex- stingue -ion` has only "stingue → tinct".

## Missed changes
A word with no exception gets a warning if one of the joins below has no mark. It's still drawn as
typed, and the exit code is 0.

    word-panels: check 'hopeing': the usual pattern gives 'hoping'

| Before the join | After it | Example |
|-|-|-|
| a part that ends in a consonant and e, and has another vowel | -able (but not after ce or ge), -ed, -er, -est, -ing, -ion or -y | hoping |
| a part that ends in a consonant and y | a suffix that begins with a letter other than i | tries |
| a base with one vowel, followed only by a consonant that can double | -ed, -er, -est or -ing | quitting |
| a part that ends in s, x, z, ch or sh | -s | boxes |
| the prefix in- | b, l, m, p or r | immovable |

The vowels here are a, e, i, o, u (except after q) and y (except at a part's start). The rule is a
guess: it names "ageing" and "input", which are right, and misses "openning", which is wrong.

## How far it's checked
The proofs begin once the list has been read as words, parts and meanings. They end at the
arrangement of each panel and its place on a page. What's then drawn and saved is only tested. The
proofs don't say how long a run takes, or that it has enough memory.

**Proved**
- Each word is in exactly one panel, which is for its base, and has exactly one path there. Every
  path in a panel is a listed word.
- A word keeps the spelling and the parts that were entered. Applying its changes to those parts
  gives its exact spelling, and so do the letters of the finished word.
- No part loses letters to two exceptions.
- The search for a word's changes never gives up, and never splits a character.
- A change is called an exception exactly when no known pattern gives it at the join where it's
  marked. Otherwise it's classed as that pattern. The patterns themselves are only tested, and so
  is the choice of which letters a mark covers, and at which join.
- No panel is empty, or has more words than `--max-words`. With `--paper`, a panel of several words
  also fits the page, by the program's own measure. That this agrees with the drawing is only tested.
- A family that fits in one panel isn't split. In a larger family, words that share an ending stay
  together if they fit. Endings are compared from the base outward, so "hopefully" goes with
  "hopeful", and not with "hopelessly". That a mark at the end of "effect" isn't an ending is only
  tested.
- Each panel has one place in the workbook, in order. The places start 10 mm from the top, are 6 mm
  apart and stay out of the bottom margin. A new page is only begun when the next place doesn't fit.
  That each place is just its panel's size, and inside the side margins, is only tested. That a
  panel is no taller than a page is checked on every call.
- A practice page has the same panels as the page that it's made from, at the same heights. That
  the two get the same number, and that it gives no answer away, is only tested.
- Each panel is given its own base's meaning, if there is one, and no other. A later meaning never
  replaces a base's first. All of the above holds with any meanings.

**Only tested**
- Reading the list, and reporting its mistakes. Generated lists with ligatures give the same output
  as they do in plain letters.
- The known patterns. Each has examples, as has every letter that changes a prefix, and cases where
  it mustn't apply.
- That the search chooses regular changes whenever they can spell the word. That's tried on
  generated words with up to four prefixes and four suffixes, in lower case and in capitals. That each
  exception is at its own join, and as small as the rules above allow, is tried on examples and on
  generated words with no letter twice.
- That a suffix is dropped whenever that's the only exception needed, and which one. Generated words
  are compared with a slow model that lists every such spelling.
- That a known prefix change keeps its own mark. That's tried on generated words with up to four
  such prefixes, whose other letters have nothing to do with their parts.
- The warnings. Each rule has examples, in capitals too, and is tried with all of a to z at its
  join. On generated words, the suggested spelling gets no exception and no second warning. The
  picture and the exit code are checked for words that get one.
- The order of words and panels. That endings which fit in a panel share as few panels as that order
  allows, and that two such panels are as even as they can be, is tried on small families. On
  paper, that's tried where each word adds one row.
- The picture. A separate reader follows every line of the SVG, applies the marks as they're worded,
  and compares each path's spelling, parts and exceptions with the list. It checks that each
  finished word is beside its own dot, that tiles keep apart, and that each text stays inside its
  tile, its mark and its panel. It measures text in DejaVu Sans, for a to z in both cases, digits,
  é, ASCII punctuation, dashes and curly quotes.
- Meanings. The reader checks that each is as typed, between the title and the instruction of its
  own panels, on the sheet and on pages. On generated lists, a meaning changes no path, mark or
  warning.
- Saving. The same reader reads the printed sheet and the saved files, for generated lists. A
  script checks that output which is lost to a full disk gives exit code 3. That panels and a
  workbook leave each other's files alone is tried with bases made from the workbook's file names.
- The pages. The reader checks their size, their numbers, and each panel's paths, place and width,
  for generated lists. It checks that only a panel of one word is shrunk, and just enough. A script
  has Chromium print print.html, if it's installed, and counts and measures the sheets.
- What a practice page shows. The reader compares it with its key, shape by shape. That no text
  outside its tiles and titles, shown or not, has one of its finished words in any capitals, unless
  that's a part, is tried on examples and on generated lists. That includes meanings which name
  those words. NOTES.md says which fixed wording isn't counted.

**Not checked**
- Printing from any browser but Chromium, or on a real printer.
- Whether a word is spelled correctly, or its parts are the true ones. A misspelling that fits a
  pattern, or misses a change outside the five rules above, gets no warning.
- The width of other letters, or of any text in Verdana. The estimates are meant to be generous, but
  a few letters, such as Щ, are wider.
