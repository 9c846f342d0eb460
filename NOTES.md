# Notes

## Rules that must always hold
1. A promise is called in only if other promises that are called in meet its condition, and none is
   left out that could have joined them, alone or together with others, as in a circle.
2. No village promises or owes more rope than it has, sealed and unsealed together. A promise of
   more is refused when I post it.
3. A bridge is built when it's fully supplied, and only then.
4. My score is my trade over the built bridges minus my ropes that are called in, even where their
   bridge falls short or has rope to spare.
5. A game has a winner just when a bridge is built. Then all the villages with the best score share
   the win, even one that gave nothing.
6. Nobody can change my promises but me. A line that's refused or isn't understood changes nothing,
   and doesn't end my turn.
7. No village is shown another's needs before the game ends, and its luck has no link to them. A
   player may still work them out.
8. When my `give`, `withdraw` or `undo` changes whether another of my promises is called in, the
   reply says so, and it never says so otherwise.
9. A sealed promise never changes, and other sealed promises always meet its condition. So it's
   called in at the end, and every sealed bridge is built, whatever anyone does afterwards.
10. Sealing changes nobody's ropes or conditions, nor what's called in.
11. When `seal` or `undo` leaves my unsealed promise on a sealed bridge that I named or took a move
    back for, the reply says so, and it never says so otherwise.
12. A move followed at once by `undo` leaves no trace. The rest of the game goes just as if I'd
    typed neither.
13. `undo` never changes a neighbor's promise, and never takes back a move from an earlier turn. It
    says `Nothing to undo.` just when no move of this turn is left.
14. A computer village never ends its turn asking one or two named neighbors for more rope than they
    could give, counting what they've sealed. Each demand is judged alone, and a village's demands
    for different bridges aren't added up. It may ask for exactly all that they have, and may always
    ask `others` for the rest. If a seal puts a demand out of reach, it stays until that village's
    next turn.

## Other rules

### The game
- Every village's needs add up to 30. A bridge costs 56% to 66% of what it's worth to all five,
  rounded down, and always more than one village has.
- The order of the turns is drawn once for each game.
- `undo` and `seal` cost nothing, and work in any round.

### Typing
- Commands ignore case and commas, and any start of a village's or a bridge's name will do.
- `seal` takes its bridges in any order, with or without "and", and a repeat counts once. Any other
  word in the list is a misread name, so `seal salt rope` gets `Expected a bridge …`.
- `quit`, or the end of the input, leaves with exit code 0, and settles and reveals nothing. A bad
  option, or input that can't be read, exits with 2.

### Promises
- A promise is called in whole or not at all.
- A condition counts rope for the promise's own bridge, unless it names another or says "in all". It
  can't name the village that makes the promise. "The rest" is the bridge's cost less the promise's
  own ropes.
- Rule 8's lines are `Your promise of 5 to Tin would now be called in.` and `… is now waiting.`
  Rule 11's is `Your promise of 3 to Salt isn't sealed. Salt will be built without it.`, whether the
  promise is called in or waiting. After any starred lines come rule 8's, then rule 11's, each in
  the board's order, and then `You've promised`.

### Undo
- A `give` that repeats a promise is a move too, and there's no redo.
- `undo` replies `You take back your last move for Salt.`, and then as an accepted `give` or
  `withdraw` that put things back would. It puts back an unsealed promise even if its bridge is
  sealed, where `give` couldn't.
- Once a move's promise is sealed, `undo` still takes back the moves after it, and then replies
  `You can't undo your move for Salt, which is sealed, or any before it.`

### Seals
- `seal` imagines a board with only the named bridges' promises and those already sealed. If that
  supplies every named bridge and calls in an unsealed promise of mine, all that it calls in is
  sealed. The reply lists each named bridge's sealed promises, in the board's order.
- A refused `seal` gives the first reason that applies, for the first bridge that fits: a named
  bridge is sealed; one isn't supplied on the real board; none has a promise of mine called in on
  the real board; naming more bridges would do (the fewest, and the earliest on a tie); or it leans
  on rope that can't be sealed.
- Any `give` to a sealed bridge, even beyond my free rope, and `withdraw` of a sealed promise, get
  just `Salt is sealed.` A misread line, such as `give 17 to salt`, gets its usual complaint.

### Computer villages
- On its next turn, a computer village drops any unsealed promise for a sealed bridge. It offers
  that bridge no more rope, and asks nobody to. The shrewd one asks its favors for the unsealed
  bridge that it wants most.
- It may lose by a promise that I sealed, but its last promises never risk leaving it with less than
  the bridges sealed by then would, which is 0 if there are none.
- It makes no new demand of a named neighbor in the last round, though the proud one may keep a
  demand that it has already made. The eager one asks `others` for the rest in that round, and
  wherever its two neighbors couldn't give what it would ask.

### The ending
- It describes each neighbor's temper, in the order Belu, Chaska, Dorma, Eshi, and doesn't say that
  the neighbor acted on it.
- If no bridge is built, its last line is `No bridge is built, and nobody wins.`, whatever the
  scores are, and even if a bridge hangs unfinished.
