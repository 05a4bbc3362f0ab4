#!/bin/sh
# Sends the built program's two pages to every pair of places, by every kind of name. Wherever the
# sheet goes, it has to be there whole and alone. This needs a real standard output, which a
# simulated machine can't redirect.
set -eu

ln -s a link-to-a
ln -s /dev/stdout link-to-stdout

# The file that a name leads to, while standard output goes to $stdout.
place_of() {
  case $1 in
    a | ./a | link-to-a) echo a ;;
    b) echo b ;;
    *) echo "$stdout" ;;
  esac
}

run() {
  "$PROGRAM" $options ${out:+--out "$out"} --key "$key" 2> log && echo 0 > code || echo $? > code
}

is_right() {
  sheet_place=$(place_of "$out") key_place=$(place_of "$key")
  cmp "$sheet_place" sheet.expected || return 1
  if [ "$key_place" = "$sheet_place" ]; then
    [ "$(cat code)" = 1 ] && grep -q "couldn't write the key" log
  else
    [ "$(cat code)" = 0 ] && cmp "$key_place" key.expected
  fi
}

try_every_place() {
  options=$1
  "$PROGRAM" $options --out sheet.expected --key key.expected 2> log
  for stdout in a other piped; do
    for out in "" $names; do
      for key in $names; do
        rm -f a b other piped
        if [ "$stdout" = piped ]; then run | cat > piped; else run > "$stdout"; fi
        if ! is_right; then
          echo "wrong: $options ${out:+--out $out }--key $key > $stdout"
          faults=$((faults + 1))
        fi
      done
    done
  done
}

names="a ./a link-to-a b /dev/stdout /dev/fd/1 link-to-stdout"
faults=0
echo Ada > class.txt
try_every_place "--seed 1 --fields 20 --level easy"
try_every_place "--seed 1 --fields 20 --level easy --class class.txt"

echo "$faults faults"
[ "$faults" = 0 ]
