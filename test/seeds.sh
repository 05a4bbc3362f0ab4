#!/bin/sh
# Has the built program hand out the largest set again, by the seeds of its lines.
set -eu

for child in $(seq 40); do echo "Child $child, hard, 80"; done > class.txt
"$PROGRAM" --class class.txt --seed 1 --out sheets.html --key keys.html 2> log
sed 1d log | awk '{ print "Child " NR ", hard, 80, " $7 }' > chosen.txt

# With a seed on every line, the set's own seed has no say.
"$PROGRAM" --class chosen.txt --seed 2 --out sheets-again.html --key keys-again.html 2> log
cmp sheets.html sheets-again.html
cmp keys.html keys-again.html

# The last twenty children choose the very puzzles that the first twenty would have had.
{ head -n 20 class.txt; head -n 20 chosen.txt; } > mixed.txt
"$PROGRAM" --class mixed.txt --seed 1 --out mixed.html 2> mixed-log
[ "$(sed -n 22,41p mixed-log)" = "$(sed -n 2,21p log)" ]
[ "$(sed -n 2,41p mixed-log | cut -d : -f 2 | sort -u | wc -l)" -eq 40 ]

# So each of the first twenty was moved, and is named with that puzzle.
moved="Moved by a line's seed: line \\1, Child \\1, would have had"
[ "$(sed 1,41d mixed-log)" = "$(sed -n "2,21s/^Child \([0-9]*\):/$moved/p" log)" ]
