# Notes

## Rules that must always hold
1. Every word that I entered can be read across exactly one panel. In a workbook, that's on exactly
   one answer page.
2. Whichever path I follow across a panel, it spells a word that I entered.
3. If I apply the marked changes to the parts, I get the word's exact spelling. No part is rewritten
   by two exceptions.
4. A change that fits no known pattern is labeled as an exception, and a regular one isn't. But a
   join has only one mark. So a known prefix change is part of an exception only if the prefix also
   changes in some other way: "con → co-" for `co-operate = con- operate`. In the same way, a change
   inside a part takes in a dropped e at its end: "cause → cus" for `accusing = ad- cause -ing`.
5. A panel is never crowded: a large family is split, and words that share an ending stay together
   if they fit in one panel. To fit is to suit both `--max-words` and the paper, if there is one,
   with room for the family's meaning.
6. A warning never changes a panel or the exit code.
7. No panel on a page is cut, overlaps another or enters a margin.
8. Outside its tiles and titles, a practice page never gives away one of its finished words, in any
   capitals, even in hidden text or to a screen reader, unless that word is itself a part. A word is
   itself a part only if a tile on that page has it with the same capitals. A panel's description
   for a screen reader is only its base, and counts as its title. The program's fixed wording
   doesn't count: a mark's "exception", the instruction, the page's number and a title's "(2 of 4)".
9. A meaning is only ever shown on its own base's panels.
10. A meaning never adds, removes or changes a word, a mark or a warning about spelling. But what a
    practice page hides goes by the words on that page, even where a meaning has moved them.
11. Saving panels never replaces a workbook's file, nor the reverse.

## Other rules that a user would notice

### The list
- Every mistake is reported with its line, and then nothing is drawn. A list with no words is a
  mistake.
- A line can end in any of Unicode's ways, such as a lone carriage return or a word processor's line
  break.
- A word may hold letters, digits, accents, apostrophes and hyphens, but a prefix or a suffix may
  have no hyphen inside it. In words, parts and a meaning's base, accents are normalized (NFC), and
  an en dash counts as a hyphen.
- A word has one base, which is one tile even if it holds hyphens. In a compound, the other base is
  entered as a prefix or a suffix. A connecting vowel such as `-o-` can be on either side.
- Capitals count: `Polish` and `polish` are two families, and `Hopeful = hope -ful` is an exception.
  But the known patterns hold in capitals too, as in `HOPING = HOPE -ING`. Letters that are added
  after a capital may be in either case.
- A repeated line is shown once. One spelling with two sets of parts is shown both ways.
- A meaning is kept as typed, with its dashes, the spaces inside it and any `#` that begins no
  comment, as in `sharp: as in C# or F#`. It may hold any kind of space, but no tab or other hidden
  character. It's counted and compared with its accents normalized, so "é" is one character however
  it was typed. A colon in a comment gives no meaning.
- A base's first meaning stands, and each later one that differs is a mistake. A line with a mistake
  gives no word, so a meaning for a base that only that line has is reported too.

### Marks and warnings
- Parts that join unchanged get no mark, even where a pattern could have applied, as in "ageing".
- A word shows a known prefix change if it has the changed prefix and then a letter that the change
  suits, or the prefix and then a hyphen. So "suggest" shows b → g even as `sub- jest`, and
  `aspect = ad- spect` doesn't show d → s.
- An exception goes at one of the joins of the part that it changes. It may take a mark at each end
  of a part to touch the fewest letters, but it follows the part in these cases:
  - There's no join before the part, as in `mice = mouse`, or a known prefix change is there.
  - Two exceptions would rewrite the part. The join before it then keeps a known pattern, or else a
    new letter for each that the earlier part loses. So `Perennial = per- annu -al` has "per → Per"
    and "annu → enni".
  - The part is a dropped suffix, as in `analyses = ana- lyse -is -s`, unless it's the last or a
    known pattern has the join after it, as in "crises". Those patterns go by the parts as entered,
    so `foxes = fox -um -s` gets no "add e".
- An exception between two equal parts shows both, to say which of them changes. It only rewrites
  one that loses letters.
- A word gets one warning, with all its missed changes made, even if it's listed twice. A new letter
  takes the case of its part's last letter. An accented letter is neither a vowel nor a consonant,
  and each part is judged by its own letters, so `luckyly = luck -y -ly` gets no warning.

### Panels and pages
- Families are in the order entered. Within one, words are sorted by suffix and then by prefix, and
  an ending that needs several panels comes after those that don't. A word that's too wide for the
  paper by itself counts as such an ending, and is named once, with or without `--practice`.
- For sorting and splitting, "effect" has no ending, though it ends in a mark. "mice" has its own.
- A panel repeats its base where one copy would let a path spell an unlisted word.
- On a page, the faint lines that divide a panel run from one of its margins to the other.
- `--out` makes the folder, replaces files of the same name, prints the names and removes nothing. A
  panel's file is named for its base, in lower case.
- A practice page hides whatever would break rule 8 for any word on that page, of whichever family.
  A text gives a word away if it has the whole word, beside any punctuation, as in "(Hopeful's)". A
  longer word, such as "hopefully", doesn't give "hopeful" away.
  - A heading is left off, as "prefix" is on a page that asks for "Prefix".
  - A mark says only "exception" wherever its label has the word, as in "add went", or in
    "hope → Hop" on a page that asks for `Hope = hope`. It does so too if what follows its arrow is
    a finished word that's itself a part, with the same capitals. So "hope → Hope" stays on a page
    that asks for "hope".
