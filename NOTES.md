# Notes

## Rules that must always hold
1. My promise is called in only if other promises that are called in meet its condition.
2. No promise is left out that could have joined them, alone or together with others.
3. No village promises or owes more rope than it has, sealed and unsealed together.
4. A bridge is built when it's fully supplied, and only then.
5. My score is my trade over the built bridges minus the ropes that I owe.
6. Nobody can change my promises but me, and a promise that's refused changes nothing.
7. No village sees another's needs before the game ends, and its luck has no link to them.
8. When my `give`, `withdraw` or `undo` changes whether another of my promises is called in, the
   reply says so, and it never says so otherwise.
9. A game has a winner just when a bridge is built, and then the winners are the villages with the
   best score.
10. A sealed promise never changes, and other sealed promises always meet its condition. So it's
    called in at the end, and every sealed bridge is built, whatever anyone does afterwards.
11. Sealing changes nobody's ropes or conditions, nor what's called in. A refused `seal` changes
    nothing.
12. A move followed at once by `undo` leaves no trace. The rest of the game goes just as if I'd typed
    neither.
13. `undo` never changes a neighbor's promise, and never takes back a move from an earlier turn.
14. When `seal` or `undo` leaves my unsealed promise on a sealed bridge that I named or took a move
    back for, the reply says so, and it never says so otherwise.
15. `undo` says `Nothing to undo.` just when no move of this turn is standing.
16. A computer village never ends its turn asking one or two named neighbors for more rope than they
    could give, counting what they've sealed. Each demand is judged alone, and a village's demands
    for different bridges aren't added up.

## Other rules
- Rope that's called in costs labor, even if its bridge falls short or has rope to spare.
- Promising more rope than I have is refused when I post it.
- Promises in a circle count. If each meets the other's condition, both are called in.
- Needs are never shown before the end, but a player may work them out. The seed is printed at the
  start, so that an interrupted game can be played again.
- A village has one promise for each bridge, and a new one replaces it. A promise is called in whole
  or not at all.
- A condition counts rope for the promise's own bridge, unless it names another or says "in all". It
  can't name the village that makes the promise.
- "The rest" is the bridge's cost less the promise's own ropes.
- After an accepted `give` or `withdraw`, each of my promises for the other three bridges that
  changed gets a line: `Your promise of 5 to Tin would now be called in.` or `… is now waiting.`
  These come after any starred lines and before `You've promised`, in the order Salt, Wool, Maize,
  Tin.
- A move is a `give` or `withdraw` that was accepted, even one that repeats a promise. Each `undo`
  takes back my latest move of this turn that's still standing, and there's no redo. It costs
  nothing, works in any round, and doesn't end my turn.
- `undo` replies `You take back your last move for Salt.`, and then as an accepted `give` or
  `withdraw` that put things back would. If it can take nothing back, it changes nothing.
- `seal` isn't a move, and can't be undone. Once a move's promise is sealed, `undo` can't take back
  that move, even if it was a repeat, or any before it. It still takes back those after it, and then
  replies `You can't undo your move for Salt, which is sealed, or any before it.`
- `undo` puts back an unsealed promise of mine even if its bridge is sealed, where `give` couldn't.
- Rule 14's line is `Your promise of 3 to Salt isn't sealed. Salt will be built without it.`,
  whether the promise is called in or waiting. Such lines come in the board's order, just before
  `You've promised`.
- The order of the turns is drawn once for each game. Nothing but a sealed promise is final until
  the last turn of the last round.
- Only I can seal. It costs nothing, works in any round, and doesn't end my turn.
- `seal` imagines a board with only the named bridges' promises and those already sealed. If that
  supplies every named bridge and calls in an unsealed promise of mine, all that it calls in is
  sealed. Other promises stay ordinary, even for those bridges. The reply lists each named bridge's
  sealed promises, in the board's order, and then has the `You've promised` line.
- A refused `seal` gives the first reason that applies, for the first bridge that fits: a named
  bridge is sealed; one isn't supplied on the real board; none has a promise of mine called in on
  the real board; naming more bridges would do (the fewest, and the earliest on a tie); or it leans
  on rope that can't be sealed.
- `seal` takes its bridges in any order, with or without "and", and a repeat counts once. Any other
  word in the list is a misread name, so `seal salt rope` gets `Expected a bridge …`.
- Any `give` to a sealed bridge, even beyond my free rope, and `withdraw` of a sealed promise, get
  just `Salt is sealed.` I can still withdraw an unsealed promise for a sealed bridge. A line that
  can't be read, such as `give 17 to salt`, gets its usual complaint.
- Sealed rope counts toward its village's 16, its labor and everyone's conditions.
- On its next turn, a computer village drops any unsealed promise for a sealed bridge. It offers
  that bridge no more rope, and asks nobody to. The shrewd one asks its favors for the unsealed
  bridge that it wants most.
- Every village's needs add up to 30. A bridge costs 56% to 66% of what it's worth to all five,
  rounded down, and always more than one village has.
- The ending describes each neighbor's temper, and doesn't say that it acted on it:
  `Chaska is miserly: it likes to test how little it can give.` The order is Belu, Chaska, Dorma,
  Eshi.
- If no bridge is built, the ending's last line is `No bridge is built, and nobody wins.`, whatever
  the scores are, and even if a bridge hangs unfinished.
- If a bridge is built, villages that tie for the best score share the win, even one that gave
  nothing.
- A computer village may lose by a promise that I sealed, but its last promises never risk leaving
  it with less than the bridges sealed by then would, which is 0 if there are none.
- A computer village makes no new demand of a named neighbor in the last round. The proud one may
  keep a demand that it has already made.
- Where its two neighbors couldn't give what it would ask, the eager village asks `others` for the
  rest, as in the last round. Asking for exactly all that they have is fine. Any village may ask
  `others` for the rest, however little they have left.
- A seal can put a neighbor's demand out of reach. That demand stays until the neighbor's next turn.
- Commands ignore case and commas, and any start of a village's or a bridge's name will do. A line
  that isn't understood changes nothing, and doesn't end the turn.
- `quit`, or the end of the input, leaves with exit code 0, and settles and reveals nothing. A bad
  option, or input that can't be read, exits with 2.
