#!/bin/sh
# Runs lists that are far larger than a course's through the built program, $PROGRAM.
set -e

count_paths() { grep -c '<text class="word"' "$1"; }

# Many families, of ten words each.
awk 'BEGIN { for (i = 0; i < 20000; i++) { b = int(i / 10); print "unb" b "ing" i " = un- b" b "e -ing -" i } }' > many.txt
"$PROGRAM" many.txt > sheet.svg
test "$(count_paths sheet.svg)" = 20000
"$PROGRAM" many.txt --out panels > names
test "$(sort -u names | wc -l)" = 4000
test "$(ls panels | wc -l)" = 4000

# One family, split and whole.
awk 'BEGIN { for (i = 0; i < 20000; i++) print "p" i % 7 "hop" i % 3001 " = p" i % 7 "- hop -" i % 3001 }' > family.txt
for limit in 8 20000; do
  "$PROGRAM" family.txt --max-words $limit > sheet.svg
  test "$(count_paths sheet.svg)" = 20000
done

# A family that's split only after a thousand shared suffixes.
awk 'BEGIN { for (i = 0; i < 1000; i++) { w = w "s"; p = p " -s" }; for (i = 0; i < 9; i++) print "a" w i " = a" p " -" i }' > deep.txt
"$PROGRAM" deep.txt > sheet.svg
test "$(count_paths sheet.svg)" = 9

# A long spelling that has nothing to do with its parts.
awk 'BEGIN { for (i = 0; i < 250; i++) { w = w "abcd"; p = p "bd" }; print w " = " p " -" p }' > long.txt
"$PROGRAM" long.txt > sheet.svg 2> err
grep -q exception sheet.svg

# Many prefixes that each change by a pattern, before a base that changes inside.
awk 'BEGIN { for (i = 0; i < 200; i++) { w = w "re-"; p = p "re- " }; print w "sung = " p "sing" }' > chain.txt
"$PROGRAM" chain.txt > sheet.svg 2> err
test "$(grep -c '>hyphen<' sheet.svg)" = 200

# A thousand suffixes, of which any could be the one that's dropped.
awk 'BEGIN { for (i = 0; i < 1000; i++) { w = w "s"; p = p " -s" }; print "a" w " = a" p " -s" }' > dropped.txt
"$PROGRAM" dropped.txt > sheet.svg 2> err
test "$(grep -c '<rect class="exception"' sheet.svg)" = 1

# Many words with a ligature, whose base changes at both ends.
awk 'BEGIN { for (i = 0; i < 20000; i++) print "ex\357\254\201" i "ction = ex- sfi" i "gue -ion" }' > pasted.txt
"$PROGRAM" pasted.txt > sheet.svg 2> err
test "$(grep -c '<rect class="exception"' sheet.svg)" = 20000
test "$(grep -c "'exfi" err)" = 20000

# Many words with a missed change.
awk 'BEGIN { for (i = 0; i < 20000; i++) print i "hopeing = " i "hope -ing" }' > missed.txt
"$PROGRAM" missed.txt > sheet.svg 2> err
test "$(grep -c "hoping'" err)" = 20000

# Workbooks, of many families, of one that only the paper splits, and of words that are all shrunk.
expect_workbook() {
  count=$1
  shift
  rm -rf book
  "$PROGRAM" "$@" --out book --practice > names 2> err
  test "$(ls book | wc -l)" = "$(wc -l < names)"
  test "$(count_paths book/print.html)" = "$count"
  test "$(grep -c '<line class="blank"' book/print.html)" = "$count"
}

expect_workbook 20000 many.txt --paper a4
expect_workbook 20000 family.txt --paper letter --max-words 20000
expect_workbook 9 deep.txt --paper a4
test "$(grep -c 'was shrunk' err)" = 9

# The longest meanings, each with a word to write in it: for many families, and for one that's split.
count_meanings() { grep -c '<text class="meaning"' "$1"; }
awk 'BEGIN { for (b = 0; b < 2000; b++) printf "b%de: %.45s\n", b, "as in unb" b "ing" b * 10 ", and in a great many other words too" }' > meant.txt
cat many.txt >> meant.txt
"$PROGRAM" meant.txt > sheet.svg
test "$(count_meanings sheet.svg)" = 4000
expect_workbook 20000 meant.txt --paper a4
test "$(count_meanings book/print.html)" = "$(grep -c '<g class="panel"' book/print.html)"
test "$(grep -c '>as in __*, and' book/print.html)" = 2000

echo 'hop: as in p0hop0, and in a great many other words' >> family.txt
expect_workbook 20000 family.txt --paper letter --max-words 20000
test "$(count_meanings book/print.html)" = "$(grep -c '<g class="panel"' book/print.html)"
test "$(grep -c '>as in ______, and' book/print.html)" = 1
