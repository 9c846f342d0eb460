#!/bin/sh
# Plays the built program, $PROGRAM. It runs in an empty folder.
set -eu

expect_text() {
  grep -qF -- "$1" out || { echo "expected '$1', but got: $(tail -n 40 out)"; exit 1; }
}

six_rounds() { printf 'done\ndone\ndone\ndone\ndone\ndone\n'; }

# A whole game, with a promise that's refused and a line that isn't text.
{ printf 'give 16 to salt\r\ngive 1 to tin\n\377\376\n'; six_rounds; } | "$PROGRAM" --seed 1 > out
expect_text 'You have only 0 ropes free.'
expect_text "That isn't a command."
expect_text 'The promises are called in'

# A condition has no limit on its length, and the computer villages still answer it.
{
  awk 'BEGIN { printf "give 4 to salt if belu gives 1"
               for (i = 0; i < 20000; i++) printf " and others give 1 in all"; print "" }'
  six_rounds
} | "$PROGRAM" --seed 1 > out
expect_text 'Your promise of 4 to Salt'
expect_text 'The promises are called in'

# Nor has the condition of a sealed promise, or a list of bridges.
{
  printf 'done\ndone\n'
  awk 'BEGIN { printf "give 6 to salt if belu gives 1"
               for (i = 0; i < 20000; i++) printf " and others give 1 in all"; print ""
               printf "seal salt"
               for (i = 0; i < 20000; i++) printf " and salt"; print "" }'
  six_rounds
} | "$PROGRAM" --seed 270 > out
expect_text 'Salt is now sealed: you 6, Belu 4, Chaska 1 and Eshi 8.'
expect_text 'is built, with 19 of 19 ropes.'

# Nor has the number of moves that can be undone, even beside a long condition.
awk 'BEGIN { printf "give 4 to salt if belu gives 1"
             for (i = 0; i < 200; i++) printf " and others give 1 in all"; print ""
             for (i = 0; i < 10000; i++) print "give 1 to tin"
             for (i = 0; i < 10002; i++) print "undo" }' | "$PROGRAM" --seed 1 > out
[ "$(grep -c 'You take back your last move for Tin.' out)" -eq 10000 ]
expect_text 'You take back your last move for Salt.'
expect_text 'Nothing to undo.'

# Input that can't be read, as a folder can't, exits with 2.
code=0
"$PROGRAM" --seed 1 < . > /dev/null 2> out || code=$?
[ "$code" -eq 2 ] || { echo "expected exit code 2, but got $code"; exit 1; }
expect_text 'standard input'

"$PROGRAM" --help > out
expect_text '--seed'
