#!/bin/sh
# Has Chromium draw the built program's pages, and checks the picture by print.js. The tests in src/
# only read the SVG, so they can't see what a hatching looks like, or how wide words really are.
set -eu

if ! browser=$(command -v chromium || command -v chromium-browser); then
  echo "Chromium isn't installed" > "$SKIP_FILE"
  exit 0
fi

cp "$(dirname "$0")/print.js" .
echo '<!doctype html><meta charset="utf-8"><body style="margin: 0"><script src="print.js"></script>' > pages.html

# Adds a page both as elements, to be measured, and as an image, whose pixels can be read.
add_page() {
  echo "<div title='$1'>$(cat "$2")<img src='data:image/svg+xml;base64,$(base64 < "$2")'></div>"
}

# Finds a puzzle with the longest key, which explains six pairs.
for seed in $(seq 5 50); do
  "$PROGRAM" -s "$seed" -n 80 -l hard --out sheet.svg --key key.svg 2> log
  if [ "$(grep -c '>For ' key.svg)" = 6 ]; then break; fi
done

for options in "-s $seed -n 80 -l hard" "-s 1 -n 30 -l medium" "-s 1 -n 15 -l easy"; do
  "$PROGRAM" $options --out sheet.svg --key key.svg 2> log
  add_page "sheet $options" sheet.svg >> pages.html
  add_page "key $options" key.svg >> pages.html
done

# Adds each picture of a set's document, under the document's own style.
add_pictures() {
  sed -n '/<style>/,/<\/style>/p' "$2"
  awk '/^<svg/ { file = "picture-" ++count ".svg" } file { print > file } /<\/svg>/ { file = "" }' "$2"
  for picture in picture-*.svg; do add_page "$1 $picture" "$picture"; done
}

# These are the widest names, of the letters that keep their shape and of those that don't.
for letter in W Œ Ǆ 李 🐑 ﷽; do
  echo "$(for _ in $(seq 40); do printf %s "$letter"; done), hard, 80"
done > class.txt
printf '%s\n' "Zoë <Zo> O'Neil & Co, easy, 15" "Ễ Åsa Jöngy" "محمد علي" >> class.txt

# This key has the longest farm name, beside options with the longest seed.
echo "Ben, medium, 30, 18446744073709550475" >> class.txt
"$PROGRAM" --class class.txt --seed 1 --out sheets.html --key keys.html 2> log
grep -q 'Ben: Gooseberry Meadow Farm' log
add_pictures sheet sheets.html >> pages.html
add_pictures "key of a set" keys.html >> pages.html

# It opens only these pages, so it needs no sandbox, which it can't have when it's run as root.
timeout 120 "$browser" --headless --no-sandbox --disable-background-networking \
  --user-data-dir="$PWD/profile" --dump-dom "file://$PWD/pages.html" > report.html 2> log \
  || { cat log; exit 1; }
grep -q '<pre>26 pages have 0 faults' report.html || { head -n 40 report.html | cut -c -200; exit 1; }
