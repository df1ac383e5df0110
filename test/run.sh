#!/bin/sh
# Runs the built program, $PROGRAM, on real files.
set -eu

printf 'Þá kvað hann vísu.' | "$PROGRAM" init saga -
printf '0 2\n3 7\n8 12\n13 17\n' | "$PROGRAM" add saga word - > /dev/null
test "$("$PROGRAM" layers saga)" = 'word: 4 spans, flat'
