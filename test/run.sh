#!/bin/sh
# Runs the built program, $PROGRAM, on real files, with real locks and pipes.
set -eu

printf 'Þá kvað hann vísu.' | "$PROGRAM" init saga -
printf '0 2\n3 7\n8 12\n13 17\n' | "$PROGRAM" add saga word - > /dev/null
test "$("$PROGRAM" layers saga)" = 'word: 4 spans, flat'

# Writers that run at once lose none of each other's spans.
for start in $(seq 0 17); do
  echo "$start $((start + 1))" | "$PROGRAM" add saga letter - > /dev/null &
done
wait
test "$("$PROGRAM" query saga letter --count)" = 18

# A query can feed a change to the layer that it reads.
"$PROGRAM" query saga 'letter not within word' | "$PROGRAM" remove saga letter - > /dev/null
test "$("$PROGRAM" query saga letter | cut -f3 | tr -d '\n')" = 'Þákvaðhannvísu'

# A corpus can be reached through a link, and a layer can be a link to another of its layers.
ln -s saga current
ln -s word.layer saga/near.layer
ln -s "$PWD/saga/word.layer" saga/far.layer
test "$("$PROGRAM" query current 'near and far' --count)" = 4

# An add stays with the corpus that it opened. The comments are more than a pipe holds, so it has
# begun to read its list by the time that the link is switched.
printf 'Njáll hló.' | "$PROGRAM" init corrected -
{
  seq -f '# %g' 200000
  ln -sfn corrected current
  echo '0 17'
} | "$PROGRAM" add current word - > /dev/null
test "$("$PROGRAM" query saga word --count)" = 5
test "$("$PROGRAM" layers current)" = ''
