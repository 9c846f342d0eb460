# Notes

## Open questions
SPEC.md is a short brief. These are the readings that change the game most.

- **Is rope wasted on a bridge that isn't built?** Yes. Every rope that's called in costs labor,
  even if its bridge falls short or has rope to spare. Without that risk, nobody would need a
  condition.
- **May a village promise more rope than it has, in the hope that not all is called in?** No. The
  promise is refused when it's posted. Otherwise there could be several largest sets of promises,
  and the game would have to pick one.
- **Do promises in a circle count?** Yes. If each meets the other's condition, both are called in,
  though neither would go first.
- **Must needs stay hidden from a player who works them out?** No, they're only never shown. The
  costs hint at them, and a neighbor's largest offer is for its favorite bridge in about 19 games
  of 20. The seed is printed at the start, so `yes done | tmp/main --seed N` in another terminal
  shows them all. It could be printed at the end instead, but an interrupted game would lose it.
- **Does anyone win if no bridge is built?** Yes, the best score does, and that's usually a tie of
  all five at 0. A player who only types `done` gets that tie in about half of all games, and so
  has a best score more often than a careful one. Such a game could be a loss for all instead.

## Rules that must always hold
1. My promise is called in only if other promises that are called in meet its condition.
2. No promise is left out that could have joined them, alone or together with others.
3. No village owes more rope than it has.
4. A bridge is built when it's fully supplied, and only then.
5. My score is my trade over the built bridges minus the ropes that I owe, and the best score wins.
6. Nobody can change my promises but me, and a promise that's refused changes nothing.
7. No village sees another's needs before the game ends, and its luck has no link to them.
8. When my `give` or `withdraw` changes whether another of my promises is called in, the reply says
   so, and it never says so otherwise.

## Other rules
- A village has one promise for each bridge, and a new one replaces it. A promise is called in whole
  or not at all.
- A condition counts rope for the promise's own bridge, unless it names another or says "in all". It
  can't name the village that makes the promise.
- "The rest" is the bridge's cost less the promise's own ropes.
- After an accepted `give` or `withdraw`, each of my promises for the other three bridges that
  changed gets a line: `Your promise of 5 to Tin would now be called in.` or `… is now waiting.`
  These come after any starred lines and before `You've promised`, in the order Salt, Wool, Maize,
  Tin.
- The order of the turns is drawn once for each game. Nothing is final until the last turn of the
  last round.
- Every village's needs add up to 30. A bridge costs 56% to 66% of what it's worth to all five,
  rounded down, and always more than one village has.
- Villages that tie for the best score share the win.
- A computer village never risks a loss with its last promises, and makes no new demand of a named
  neighbor in the last round. The proud one may keep a demand that it has already made.
- Commands ignore case and commas, and any start of a village's or a bridge's name will do. A line
  that isn't understood changes nothing, and doesn't end the turn.
- `quit`, or the end of the input, leaves with exit code 0, and settles and reveals nothing. A bad
  option, or input that can't be read, exits with 2.
