#!/bin/sh
# Tries to make the built program write over a class's list, by every kind of name.
set -eu

echo "Ada, easy, 15" > class.txt
cp class.txt original
mkdir folder
ln class.txt hard-link
ln -s class.txt soft-link

is_refused() {
  echo "$*" >&2
  "$PROGRAM" "$@" && code=0 || code=$?
  [ "$code" = 2 ] && cmp class.txt original >&2 && [ ! -e other ]
}

names="class.txt ./class.txt folder/../class.txt hard-link soft-link"
for list in $names; do
  for name in $names; do
    is_refused --class "$list" --out "$name" --key other
    is_refused --class "$list" --out other --key "$name"
  done

  is_refused --class "$list" --key other >> class.txt
  is_refused --class "$list" --out other --key /dev/stdout >> class.txt
  is_refused --class /dev/stdin --out "$list" < class.txt
done
