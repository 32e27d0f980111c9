# Reviews

## 2027-01-09, of commit 3dee056
**Tried,** on the built program:
- About 150 real words and misspellings, with each mark and warning read by hand.
- Meanings with markup, `#`, hidden characters, emoji and Arabic, and with a page's own answers in
  them. A sheet, a page and its practice page were looked at in Chromium.
- About 7,700 random lists, with and without meanings, as sheets and as workbooks. A separate script
  checked that each word is there once, that each meaning is its base's and changes no mark or
  warning on the sheet, the margins, and that no practice mark or meaning shows an answer.
- A list that's doubled, cut short, in UTF-16 or reached by a link, and the output piped back in.
  Links and odd names in the folder, four runs into it at once, and a full disk.
- Large lists, such as 20,000 prefixes on one base and 5,000 exceptions. None took over 1.2 s.

### Bug: a practice page gives a word away if its meaning has it with a ligature
This is a small one, and the only one found. Text that's pasted from a PDF often has "ﬁ" (U+FB01) or
"ﬂ" (U+FB02), which look like the two letters.

    printf 'fixed = fix -ed\nfix: \357\254\201xed in place\n' | tmp/main --out book --paper a4 --practice

- **Right:** practice-1.svg has blanks for the word, as it has "_____ in place" when the meaning is
  "Fixed in place". Rule 9 in NOTES.md says that a practice page never gives away a finished word.
- **Seen:** it shows "ﬁxed in place" above the line where she has to write "fixed", with no warning.
  The same happens with `flu: ﬂowing` on a page that asks for "flowing".

### For the owner to decide
README.md or NOTES.md allows each of these, but they could hurt a student.
1. **A warning can suggest a misspelling of a common word.** `suffering = sub- fer -ing` gets "the
   usual pattern gives 'sufferring'". So do "offering" and "differed", and `dryness = dry -ness` and
   `stomachs = stomach -s` get "driness" and "stomaches". Meanwhile `visitting = visit -ing` and
   `rooves = roof -s` are drawn as regular, with no warning. She may trust both answers.
2. **A meaning can change a mark on a practice page,** though rule 11 says that it never changes one.
   Take `mouse`, `mouser = mouse -er`, `mice = mouse` and `dormice = dor- mouse`, with
   `--max-words 2 --paper a4 --practice`. The mark for "dormice" says only "exception". Add
   `mouse: a small rodent`, and the family takes two pages. That mark now says "mouse → mice", on the
   page before the one that asks for "mice".
3. **Another family's word can blank a whole clue.** With `writing = write -ing`,
   `photograph = photo- graph` and `graph: writing`, the practice page's clue for "graph" is
   "_______", and the command doesn't say so. And "won't" becomes "___'t" if the page asks for "won".
4. **A regular change is lost in an exception that has the same join.** `Happiness = happy -ness`
   shows "happy → Happi" and no y → i, and `Hopping = hop -ing` shows "hop → Hopp". A list in which
   each line begins with a capital would teach these as exceptions. The command does name them.
5. **Two exceptions can disagree about one part** if it loses its first letter.
   `inimical = in- amity -al` shows "amity → imity" and then "amity → amic".

## 2027-01-09, second review, of commit 8a9046d
**No new bug was found.** The code hasn't changed since the review above, and its ligature bug is
still there. This one looked where that didn't.

**Tried,** on the built program:
- About 140 more real words, such as compounds, Greek and Latin plurals, possessives and stacked
  prefixes, with each mark read by hand against README.md and the earlier tickets.
- 30,000 random words made of real parts with repeated letters, each with a slip or two. None
  crashed. A script looked for a lost prefix change and for a part with two exceptions. Its 13 finds
  are within the stated limits: a stray letter between two changed prefixes, where no join is free
  for it, or a part that lost its first letter.
- 1,500 random families on paper, with prefixes that share rows. Where each ending fitted a panel,
  a search of every split in that order never found one with fewer panels.
- Every text on a sheet and in a workbook of about 170 words, measured in Chromium, with Greek,
  Cyrillic and Hebrew among them. Only a meaning of 45 emoji ran outside its panel.
- Options in other orders and forms, folders with `..` or odd characters in their paths, a list from
  a named pipe, closed input and output, a byte order mark, and the line numbers of mistakes.
- Chemical names of about 2,000 letters. They took under a second, or 3.8 s in capitals that their
  parts didn't have.

### For the owner to decide
1. **A compound can be taught wrongly whichever half is its base,** and NOTES.md offers both ways.
   - With the first half as a prefix, a known pattern becomes an exception. `wherever = where- ever`
     "fits no known pattern", while `wherever = where -ever` gets "drop e". So too y → i in
     `handiwork = handy- work`. That may be meant, as lessons teach these for suffixes. But README.md's
     table doesn't limit them to suffixes, so either the table or the mark is wrong under rule 4.
   - With the second half as a suffix, a right word gets a warning. `anybody = any -body`,
     `everything = every -thing` and `oxygen = oxy -gen` get "anibody", "everithing" and "oxigen".
2. **Where letters repeat, an exception can blame the wrong part.** `crises = cris -is -s` shows
   "cris → cr" and keeps -is, though it's the -is that goes. `analyses = ana- lyse -is -s` does show
   "drop is", and `hypotheses = hypo- thes -is -s` shows "thes + is → thes". Each spells its word, but
   she sees one plural explained in three ways.
3. **A practice page can show an answer that has other capitals, or is half of a base.** With
   `Mice = mouse` and `dormice = dor- mouse`, it asks for "Mice" and shows "mouse → mice". With
   `well-being = well-being` and `being = be -ing`, it asks for "being" below the title "well-being",
   though it would blank that word in a meaning.
4. **Panels saved into a workbook's folder can replace its pages.** After `--out book --paper a4`,
   `echo 'pages = page -s' | tmp/main --out book` saves that family's panel over page-1.svg, with no
   warning. The old print.html stays too, and isn't pointed out as an old SVG file is.
