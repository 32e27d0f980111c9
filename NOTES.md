# Notes

## Open questions about the spec
- The spec doesn't say how a word's base is told from its other parts. Guessing could put a word in
  the wrong family, so prefixes and suffixes carry a hyphen, as in a dictionary: `un- hope -ful`.
- It doesn't list the known patterns. They are the ones that English spelling lessons teach, and
  README.md lists them.
- It doesn't say when a family is large. Here that's more than 8 words, unless the user says
  otherwise. A word's "ending" is its suffixes, compared from the base outward.

## Rules that must always hold
1. Every word that I entered can be read across exactly one panel.
2. Whichever path I follow across a panel, it spells a word that I entered.
3. If I apply the marked changes to the parts, I get the word's exact spelling.
4. A change that fits no known pattern is labeled as an exception, and a regular one isn't.
5. A panel is never crowded: a large family is split, and words that share an ending stay together
   if they fit in one panel.
