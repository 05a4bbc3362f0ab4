#!/bin/sh
# Sends the built program's sheet to a real standard output, which a simulated machine can't redirect.
set -eu

"$PROGRAM" --seed 1 > sheet.expected 2> log

"$PROGRAM" --seed 1 --key page.svg > page.svg 2> log && code=0 || code=$?
cmp page.svg sheet.expected
[ "$code" = 1 ]
