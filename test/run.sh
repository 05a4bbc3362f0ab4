#!/bin/sh
# Runs the built program, $PROGRAM, at every size and level. It starts in an empty folder.
set -eu

# Counts the lines that draw the farm, and that have this pattern.
count() { sed -n "/<g id='farm'/,/^<\/g>/p" "$2" | grep -c -- "$1" || true; }

check() {
  seed=$1 fields=$2 level=$3
  echo "--seed $seed --fields $fields --level $level"
  "$PROGRAM" --seed "$seed" --fields "$fields" --level "$level" --key key.svg > sheet.svg 2> log
  blanks=$(count "<polygon.*fill='white'" sheet.svg)
  [ "$(count '<polygon' sheet.svg)" = "$fields" ]
  [ "$(count '<g class=' key.svg)" = "$fields" ]
  [ "$(count '<text' key.svg)" = "$blanks" ]
  [ $((2 * blanks)) -gt "$fields" ]
  case "$level $(count '<rect' key.svg)" in  # A step that needs a pair has a square number.
    "easy 0" | "medium "[12] | "hard "[3-6]) ;;
    *) echo "the key doesn't suit the level"; exit 1 ;;
  esac
}

for size in $(seq 15 80); do
  for each_level in easy medium hard; do check "$size" "$size" "$each_level"; done
done

check 18446744073709551615 80 hard
