# Notes

## Open questions about the spec
- The spec doesn't say how a word's base is told from its other parts. Guessing could put a word in
  the wrong family, so prefixes and suffixes carry a hyphen, as in a dictionary: `un- hope -ful`.
- It doesn't list the known patterns. They are the ones that English spelling lessons teach, and
  README.md lists them.
- It doesn't say when a family is large. Here that's more than 8 words, unless the user says
  otherwise. A word's "ending" is its suffixes, compared from the base outward.
- Is a finished word "itself a part" if a tile has it in other capitals? Capitals count, so here it
  isn't, which hides more. A page that asks for `Hope = hope` hides the mark "hope → Hop".

## Rules that must always hold
1. Every word that I entered can be read across exactly one panel. In a workbook, that's on exactly
   one answer page.
2. Whichever path I follow across a panel, it spells a word that I entered.
3. If I apply the marked changes to the parts, I get the word's exact spelling. No part is rewritten
   by two exceptions.
4. A change that fits no known pattern is labeled as an exception, and a regular one isn't, within
   the limit in rule 6.
5. A panel is never crowded: a large family is split, and words that share an ending stay together
   if they fit in one panel. To fit is to suit both `--max-words` and the paper, if there is one.
6. A known prefix change is never shown as an exception, or as part of one, unless the prefix also
   changes in some other way. A join has only one mark, so that's one exception: "in → Im" for
   `Impossible = in- possible`, and "con → co-" for `co-operate = con- operate`. In the same way, a
   change inside a part takes in a dropped e at its end: "cause → cus" for
   `accusing = ad- cause -ing`.
7. A warning never changes a panel or the exit code.
8. No panel on a page is cut, overlaps another or enters a margin.
9. Outside its tiles and titles, a practice page never gives away one of its finished words, in any
   capitals, even in hidden text or to a screen reader, unless that word is itself a part. The owner
   has settled that the program's fixed wording doesn't count: a mark's "exception", the instruction,
   the page's number and a title's "(2 of 4)".
10. A meaning is only ever shown on its own base's panels.
11. A meaning never adds, removes or changes a word, a mark or a warning about spelling. But what a
    practice page hides goes by the words on that page, even where a meaning has moved them.
12. A list with no meanings gives the same output as it did before there were meanings, apart from
    faults that the owner has since had fixed.
13. Saving panels never replaces a workbook's file, nor the reverse.

## Other rules that a user would notice
- Every mistake in a list is reported with its line, and then nothing is drawn. A list with no words
  is a mistake.
- A line can end in any of Unicode's ways, such as a lone carriage return or a word processor's line
  break.
- A word may hold letters, digits, accents, apostrophes and hyphens. Accents are normalized (NFC),
  and an en dash counts as a hyphen.
- After the =, a base may hold single hyphens inside it if the word holds a hyphen too, as in
  `x-rays = x-ray -s`. It's still one tile. A prefix or a suffix may not.
- A word has one base. In a compound, the other is entered as a prefix or a suffix. A connecting
  vowel such as `-o-` can be on either side.
- Capitals count: `Polish` and `polish` are two families, and `Hopeful = hope -ful` is an exception.
  But the known patterns hold in capitals too, as in `HOPING = HOPE -ING`. Letters that are added
  after a capital may be in either case.
- A repeated line is shown once. One spelling with two sets of parts is shown both ways.
- Families are in the order entered. Within one, words are sorted by suffix and then by prefix, and
  an ending that needs several panels comes after those that don't.
- A panel repeats its base where one copy would let a path spell an unlisted word.
- Parts that join unchanged get no mark, even where a pattern could have applied, as in "ageing".
- A word with no exception gets a warning if it misses a usual change, as "hopeing" does. One line
  gives the word with all its missed changes made, even if the word is listed twice. A new letter
  takes the case of its part's last letter.
- For those warnings, an accented letter is neither a vowel nor a consonant, and each part is judged
  by its own letters. So `luckyly = luck -y -ly` gets none.
- Unless one suffix is dropped, exceptions touch as few letters as they can, even if that takes a
  mark at each end of a part. An exception between two equal parts still shows both, to say which of
  them changes. It only rewrites one that loses letters.
- Where two exceptions would rewrite a part, the one after it does it all. The join before it keeps a
  known pattern, or else a new letter for each that the earlier part loses. So
  `Perennial = per- annu -al` has "per → Per" and "annu → enni".
- A dropped suffix is marked after its tile, as in `analyses = ana- lyse -is -s`. It's marked before
  it if it's the last, or if a known pattern has the join after it, as in "crises". Those patterns go
  by the parts as entered, so `foxes = fox -um -s` gets no "add e".
- A word shows a known prefix change if it has the changed prefix and then a letter that the change
  suits, or the prefix and then a hyphen. So "suggest" shows b → g even as `sub- jest`, and
  `aspect = ad- spect` doesn't show d → s.
- A change inside a part is an exception at one of its joins. It follows the part if there's no join
  before it, as in `mice = mouse`, or a known prefix change is there, as in `effect = ex- fact`.
- For sorting and splitting, "effect" has no ending, though it ends in a mark. "mice" has its own.
- `--out` makes the folder, replaces files of the same name and prints the names. It removes
  nothing, and points out any other SVG files there, and a print.html that it didn't write. A file is
  named for its base, in lower case.
- A word that's too wide for the paper by itself counts as an ending that needs several panels, so it
  doesn't come between words that could share one. It's named once, with or without `--practice`.
- On a page, the faint lines that divide a panel run from one of its margins to the other.
- A mark, a heading or a meaning gives a word away if it has the whole word, beside any punctuation,
  as in "(Hopeful's)", and none of that page's tiles is that word. That goes for every word on the
  page, of whichever family. A longer word, such as "hopefully", doesn't give "hopeful" away.
- So "add went" says only "exception" if "went" is to be written there, as does a mark with that word
  on either side of its arrow. The heading "prefix" is left off a page that asks for "Prefix".
- A mark also says only "exception" if what follows its arrow is a finished word that's a part, with
  the same capitals. So "hope → Hope" stays on a page that asks for "hope".
- A screen reader is told only the base of a practice panel, and not its list of words. That's its
  title, so it stays whole.
- A colon in a comment gives no meaning. A `#` with no space before it is part of a meaning, as in
  `sharp: as in C# or F#`.
- A meaning's base is read as a word's is, with accents normalized and an en dash as a hyphen. The
  meaning itself is kept as typed, with its dashes and the spaces inside it, but not its ligatures.
- A meaning is counted and compared with its accents normalized, so "é" is one character however it
  was typed. It may hold any kind of space, but no tab or other hidden character.
- A base's first meaning stands, and each later one that differs is a mistake. A line with a mistake
  gives no word, so a meaning for a base that only that line has is reported too.
- A meaning's 44 pixels count toward fitting the paper, so it can split a family or move a panel to
  the next page.
