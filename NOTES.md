# Notes

## Open questions
None.

## Rules that must always hold
1. My promise is called in only if other promises that are called in meet its condition.
2. No promise is left out that could have joined them, alone or together with others.
3. No village owes more rope than it has.
4. A bridge is built when it's fully supplied, and only then.
5. My score is my trade over the built bridges minus the ropes that I owe.
6. Nobody can change my promises but me, and a promise that's refused changes nothing.
7. No village sees another's needs before the game ends, and its luck has no link to them.
8. When my `give` or `withdraw` changes whether another of my promises is called in, the reply says
   so, and it never says so otherwise.
9. A game has a winner just when a bridge is built, and then the winners are the villages with the
   best score.

## Other rules
- Rope that's called in costs labor, even if its bridge falls short or has rope to spare.
- Promising more rope than I have is refused when I post it.
- Promises in a circle count. If each meets the other's condition, both are called in.
- Needs are never shown before the end, but a player may work them out. The seed is printed at the
  start, so that an interrupted game can be played again.
- A village has one promise for each bridge, and a new one replaces it. A promise is called in whole
  or not at all.
- A condition counts rope for the promise's own bridge, unless it names another or says "in all". It
  can't name the village that makes the promise.
- "The rest" is the bridge's cost less the promise's own ropes.
- After an accepted `give` or `withdraw`, each of my promises for the other three bridges that
  changed gets a line: `Your promise of 5 to Tin would now be called in.` or `… is now waiting.`
  These come after any starred lines and before `You've promised`, in the order Salt, Wool, Maize,
  Tin.
- The order of the turns is drawn once for each game. Nothing is final until the last turn of the
  last round.
- Every village's needs add up to 30. A bridge costs 56% to 66% of what it's worth to all five,
  rounded down, and always more than one village has.
- If no bridge is built, the ending's last line is `No bridge is built, and nobody wins.`, whatever
  the scores are, and even if a bridge hangs unfinished.
- If a bridge is built, villages that tie for the best score share the win, even one that gave
  nothing.
- A computer village never risks a loss with its last promises, and makes no new demand of a named
  neighbor in the last round. The proud one may keep a demand that it has already made.
- Commands ignore case and commas, and any start of a village's or a bridge's name will do. A line
  that isn't understood changes nothing, and doesn't end the turn.
- `quit`, or the end of the input, leaves with exit code 0, and settles and reveals nothing. A bad
  option, or input that can't be read, exits with 2.
