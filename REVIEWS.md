# Reviews

## 2027-01-09, of commit 3dee056
**Tried,** on the built program:
- About 150 real words and misspellings, with each mark and warning read by hand.
- Meanings with markup, `#`, hidden characters, emoji and Arabic, and with a page's own answers in
  them. A sheet, a page and its practice page were looked at in Chromium.
- About 7,700 random lists, with and without meanings, as sheets and as workbooks. A separate script
  checked that each word is there once, that each meaning is its base's and changes no mark or
  warning on the sheet, the margins, and that no practice mark or meaning shows an answer.
- A list that's doubled, cut short, in UTF-16 or reached by a link, and the output piped back in.
  Links and odd names in the folder, four runs into it at once, and a full disk.
- Large lists, such as 20,000 prefixes on one base and 5,000 exceptions. None took over 1.2 s.

### Bug: a practice page gives a word away if its meaning has it with a ligature
This is a small one, and the only one found. Text that's pasted from a PDF often has "ﬁ" (U+FB01) or
"ﬂ" (U+FB02), which look like the two letters.

    printf 'fixed = fix -ed\nfix: \357\254\201xed in place\n' | tmp/main --out book --paper a4 --practice

- **Right:** practice-1.svg has blanks for the word, as it has "_____ in place" when the meaning is
  "Fixed in place". Rule 9 in NOTES.md says that a practice page never gives away a finished word.
- **Seen:** it shows "ﬁxed in place" above the line where she has to write "fixed", with no warning.
  The same happens with `flu: ﬂowing` on a page that asks for "flowing".

### For the owner to decide
README.md or NOTES.md allows each of these, but they could hurt a student.
1. **A warning can suggest a misspelling of a common word.** `suffering = sub- fer -ing` gets "the
   usual pattern gives 'sufferring'". So do "offering" and "differed", and `dryness = dry -ness` and
   `stomachs = stomach -s` get "driness" and "stomaches". Meanwhile `visitting = visit -ing` and
   `rooves = roof -s` are drawn as regular, with no warning. She may trust both answers.
2. **A meaning can change a mark on a practice page,** though rule 11 says that it never changes one.
   Take `mouse`, `mouser = mouse -er`, `mice = mouse` and `dormice = dor- mouse`, with
   `--max-words 2 --paper a4 --practice`. The mark for "dormice" says only "exception". Add
   `mouse: a small rodent`, and the family takes two pages. That mark now says "mouse → mice", on the
   page before the one that asks for "mice".
3. **Another family's word can blank a whole clue.** With `writing = write -ing`,
   `photograph = photo- graph` and `graph: writing`, the practice page's clue for "graph" is
   "_______", and the command doesn't say so. And "won't" becomes "___'t" if the page asks for "won".
4. **A regular change is lost in an exception that has the same join.** `Happiness = happy -ness`
   shows "happy → Happi" and no y → i, and `Hopping = hop -ing` shows "hop → Hopp". A list in which
   each line begins with a capital would teach these as exceptions. The command does name them.
5. **Two exceptions can disagree about one part** if it loses its first letter.
   `inimical = in- amity -al` shows "amity → imity" and then "amity → amic".
