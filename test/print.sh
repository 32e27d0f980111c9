#!/bin/sh
# Has Chromium print the workbook of the built program, $PROGRAM, and measures the sheets.
set -e

if ! command -v chromium > /dev/null || ! command -v python3 > /dev/null; then
  echo "it needs chromium and python3" > "$SKIP_FILE"
  exit 0
fi

# Full pages and short ones, and a panel that's shrunk below one that isn't.
awk 'BEGIN { for (i = 0; i < 12; i++) for (j = 0; j <= i; j++) print "b" i "x" j " = b" i " -x" j }' > words.txt
echo 'hope' >> words.txt
echo 'antidisestablishmentarianism = anti- dis- establish -ment -ary -an -ism' >> words.txt

expect_sheets() {
  paper=$1
  "$PROGRAM" words.txt --out "$paper" --paper "$paper" --practice > names 2> err

  # It needs no other file.
  mv "$paper/print.html" "$paper.html"
  rm -r "$paper"
  timeout 120 chromium --headless --no-sandbox --disable-gpu --disable-background-networking \
    --user-data-dir="$PWD/profile" --print-to-pdf="$paper.pdf" "file://$PWD/$paper.html" > log 2>&1

  python3 - "$paper.pdf" "$(grep -c svg names)" "$2" "$3" <<'END'
import re, sys, zlib
pdf = open(sys.argv[1], "rb").read()
count, width, height = int(sys.argv[2]), float(sys.argv[3]), float(sys.argv[4])
millimetre = 72 / 25.4

sheets = re.findall(rb"/MediaBox \[0 0 ([\d.]+) ([\d.]+)\]", pdf)
assert len(sheets) == count, f"{len(sheets)} sheets for {count} pages"
for across, down in sheets:
    assert abs(float(across) / millimetre - width) < 0.3, across
    assert abs(float(down) / millimetre - height) < 0.3, down

# A sheet's first two transforms take its first panel's pixels to points, and five make a millimetre.
for number in re.findall(rb"/Contents (\d+) 0 R", pdf):
    start = pdf.index(b"stream\n", pdf.index(b"\n" + number + b" 0 obj")) + len(b"stream\n")
    drawing = zlib.decompressobj().decompress(pdf[start:])
    outer, inner = map(float, re.findall(rb"^([\d.]+) 0 0 \S+ \S+ \S+ cm$", drawing, re.M)[:2])
    assert abs(outer * inner * 5 / millimetre - 1) < 0.001, (outer, inner)
END
}

expect_sheets a4 297 210
expect_sheets letter 279.4 215.9
