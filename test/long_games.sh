#!/bin/sh
set -e
# Plays the built program, $PROGRAM, through a long game and through very large stanzas.

expect_count() {
  found=$(grep -c -- "$1" out || true)
  [ "$found" = "$2" ] || { echo "expected $2 lines with '$1', but found $found"; exit 1; }
}

awk 'BEGIN {
  n = split("rain road zeppelin bread winter crow the market", words)
  for (i = 0; i < 5000; i++) print words[i % n + 1] "\n"
}' > in
"$PROGRAM" --rounds 5000 --seed 1 < in > out
expect_count ' Mine: ' 5000
expect_count '^ *Link: ' 9999
if grep -A2 ' Mine: ' out | grep -E 'a leap|circles back'; then
  echo "the partner failed to link or to shift"
  exit 1
fi

# The moon is asked for on every turn, so it comes each time that its rest is over.
awk 'BEGIN { for (i = 0; i < 5000; i++) print "/ask moon\nrain\n" }' > in
"$PROGRAM" --rounds 5000 --seed 1 < in > out
expect_count ' Mine: .*moon' 1250
expect_count '^Never used: moon\.$' 1

# One stanza has 100,000 lines, and the next has as many words on a single line.
awk 'BEGIN {
  for (i = 0; i < 100000; i++) print "word" i " rain"
  print ""
  for (i = 0; i < 100000; i++) printf "other%d ", i
}' > in
"$PROGRAM" --seed 1 < in > out
expect_count ' Mine: ' 2
expect_count 'word99999 rain' 1

# The game ends on 100,000 indented lines, each of which has the resting moon beside a keycap.
awk 'BEGIN {
  print "the moon\n"
  for (i = 0; i < 100000; i++) print "  word" i " moon1\342\203\243"
}' > in
"$PROGRAM" --seed 1 < in > out
expect_count ' Mine: ' 1
expect_count '^Left out of the chain:$' 1
expect_count '^       word' 100000
