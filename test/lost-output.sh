#!/bin/sh
# Runs the built program, $PROGRAM, with a full disk behind its output.
set -e

echo 'hoping = hope -ing' > words.txt

expect_loss_to_be_reported() {
  code=0
  "$PROGRAM" "$@" > /dev/full 2> err || code=$?
  test "$code" = 3 || { echo "$*: the exit code is $code"; exit 1; }
  test "$(cat err)" = 'word-panels: the output is incomplete: "standard output": the disk is full'
}

expect_loss_to_be_reported words.txt --out panels
grep -q hoping panels/hope-1.svg

# So does every other way to print, whether or not the output fits in a buffer.
awk 'BEGIN { for (i = 0; i < 1000; i++) printf "a%090d\n", i }' > many.txt
expect_loss_to_be_reported words.txt
expect_loss_to_be_reported many.txt
expect_loss_to_be_reported many.txt --out many
expect_loss_to_be_reported --help

# A warning that's lost changes neither the panel nor the exit code.
echo 'hopeing = hope -ing' > missed.txt
"$PROGRAM" missed.txt > told.svg 2> err
grep -q hoping err
"$PROGRAM" missed.txt > untold.svg 2> /dev/full
cmp told.svg untold.svg
