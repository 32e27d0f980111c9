# Word Family Panels

Shows how words are built, for a dyslexic student and her tutor. Give it words with their parts, and
it draws a roomy SVG panel for each base, with prefixes and suffixes nested outward and each
spelling change marked at its join. To read a word, start at a triangle and follow the line to a
dot. The finished word is beside the dot.

## Running it
Build it with `stet build`, which writes tmp/main. Then:

    tmp/main examples/words.txt > sheet.svg       # every panel on one sheet
    tmp/main examples/words.txt --out panels      # a file for each: panels/hope-1.svg, ...
    tmp/main examples/words.txt --max-words 4 > sheet.svg
    echo 'unhopeful = un- hope -ful' | tmp/main > sheet.svg

Open the files in a web browser. A family with more than 8 words, or `--max-words`, is split by its
endings. The exit code is 1 for a mistake in the list, 2 for a wrong option or a list that can't be
read, and 3 if the panels can't be written.

## The word list
Each line is a word, `=`, and its parts. A prefix ends with a hyphen, a suffix begins with one, and
the base has none. Write each part in full, as it is before any change.

    hope
    unhopeful = un- hope -ful
    immutability = in- + mute + -able + -ity    # plus signs or commas are optional

## Known patterns
| Mark | Where | Examples |
|-|-|-|
| drop e | before a vowel or y | hoping, shiny |
| drop le, drop y | before -ly; after a consonant and before i | gently, biologist |
| double p, and so on | a consonant after one vowel (or l after two), before a vowel or y | hopping, fuelled |
| y → i, y → ie | after a consonant, and not before i | happiness, tries |
| ie → y, le → il | before i; in -ble before -ity | dying, ability |
| f or fe → v or ve | before -s or -es | leaves, knives |
| add e, add k | between s, x, z, ch, sh or o and -s; between c and e, i or y | boxes, panicking |
| n → m, and so on | ad-, com-, con-, dis-, en-, ex-, in-, ob-, sub- or syn- suits the next letter | impossible, affix |
| add hyphen | after a prefix | re-enter |

Any other change gets a dashed mark that says "exception", such as mit → miss. The command lists
those words as it runs, since a typing mistake looks the same.

## How far it's checked
- **Proved:** once the list is read and its changes are worked out, every word has a path in a
  panel for its base, every path in a panel is a listed word, and no panel has too many words.
  That's about how the parts are arranged. Drawing them is only tested.
- **Proved:** a change is classed as an exception exactly when no known pattern at its join gives
  it. The patterns themselves are only tested.
- **Checked for each word, on every run:** applying its changes to its parts gives its exact
  spelling. If that ever failed, the command would stop before it wrote anything.
- **Only tested:** reading the list; finding a regular change where there is one; that a word
  appears just once; that shared endings stay together; saving; and the picture. For that, a
  separate reader follows every line of the SVG, applies the marks as they're worded, and compares
  what it spells with the list.
- **Not checked:** whether a word is spelled correctly, or its parts are the true ones. Text widths
  are generous estimates for Verdana or DejaVu Sans, and were judged by eye.
