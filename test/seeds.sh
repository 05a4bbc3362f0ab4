#!/bin/sh
# Has the built program hand out the largest set again, by the seeds of its lines.
set -eu

for child in $(seq 40); do echo "Child $child, hard, 80"; done > class.txt
"$PROGRAM" --class class.txt --seed 1 --out sheets.html --key keys.html 2> log
sed 1d log | awk '{ print "Child " NR ", hard, 80, " $7 }' > chosen.txt

# With a seed on every line, the set's own seed has no say.
"$PROGRAM" --class chosen.txt --seed 2 --out sheets-again.html --key keys-again.html 2> log
cmp sheets.html sheets-again.html
cmp keys.html keys-again.html

# The last twenty children choose the very puzzles that the first twenty would have had.
{ head -n 20 class.txt; head -n 20 chosen.txt; } > mixed.txt
"$PROGRAM" --class mixed.txt --seed 1 --out mixed.html 2> mixed-log
[ "$(tail -n 20 mixed-log)" = "$(sed -n 2,21p log)" ]
[ "$(sed 1d mixed-log | cut -d : -f 2 | sort -u | wc -l)" -eq 40 ]
