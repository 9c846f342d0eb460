# Pledges for the Bridge

A negotiation game for the terminal. You speak for Anqa, one of five mountain villages that must
renew four grass bridges. Each village has 16 ropes, and its own secret need for each crossing.

For six rounds, you and four computer villages take turns to post and revise conditional promises.
Then the largest set of promises that support one another is called in, and each bridge that's
fully supplied is built. You score the worth of every built bridge, minus one for each of your ropes
that's called in. The best score wins, but if no bridge is built, nobody does.

## Playing

    stet build
    tmp/main               # a new valley
    tmp/main --seed 270    # the same valley again

| Type | To |
|-|-|
| `give 3 to salt` | promise rope, with no condition |
| `give 6 to salt if others give the rest` | pay only if the bridge is built |
| `give 6 to salt if belu and chaska give 10` | name the neighbors that you count on |
| `give 2 to tin if eshi gives 5 to wool` | trade one bridge for another |
| `give 2 to tin if eshi gives 9 in all` | count a neighbor's rope for any bridge |
| `withdraw salt` | take a promise back |
| `undo` | take back your last `give` or `withdraw` of this turn |
| `seal salt`, `seal salt, wool and tin` | shake hands on supplied bridges, and make their promises final |
| `why salt` | see the order in which its promises fall away |
| `done` | end your turn |
| `board`, `help`, `quit` | see the board or the rules, or leave |

Join conditions with `and`. With seed 270, type `done` twice, and the board includes this:

    Salt bridge, worth 9 to you
      |-------------      | 0 of 19 called in, 13 offered
      waiting  Belu    4 if others give 15
      waiting  Chaska  1 if others give 18 and Anqa gives 6 in all
      waiting  Eshi    8 if others give 11

Now `give 6 to salt if others give the rest` sets off all three:

    Your promise of 6 to Salt would be called in.
      * Salt: That triggers Belu, Chaska and Eshi. It's supplied!
    You've promised 6 of your 16 ropes. As things stand: 9 trade - 6 labor = 3.

A move can also set off your own promises for the other bridges. Had you first typed
`give 5 to tin if belu gives 4 to salt`, the reply would include:

    Your promise of 5 to Tin would now be called in.

But could you get Salt for less? Try 5, and if that falls short, `undo` puts your promise back, word
for word. Each further `undo` goes one move further back, as far as the start of your turn.

Your neighbors are testing you too. One is eager, one miserly, one proud and one shrewd, and you
learn who was which, and what they needed, at the end.

Or settle now, before anyone backs out, with `seal salt`:

    Salt is now sealed: you 6, Belu 4, Chaska 1 and Eshi 8.

Those promises are final, yours included, so Salt will be built. Everyone haggles on for the other
bridges with the rope that they have left. Only you can seal, and only a deal that you have rope in.
It has to stand alone, with no help but from what's already sealed. If it leans on other bridges
that could be sealed with it, you're told which to name. `undo` can't take back a seal, and stops at
a move whose promise is sealed.

## What's proved

For any board:
- Every promise that's called in has its condition met by other villages' promises that are called
  in. No promise is left out that could have joined them, alone or together with others. The search
  for that set always ends.
- Asked whether one promise is called in, the settlement says yes just when it's in that set, which
  is just when its condition is met. Printing that as "called", "waiting" or a gift is only tested.
- No village has promised, or owes, more rope than it has, sealed and unsealed together.
- Every sealed promise is on the board, and other sealed promises meet its condition.
- A bridge is built exactly when the rope that's called in for it reaches its cost.
- If your condition asks for all the rest of a bridge's rope, that promise is never called in for a
  bridge that isn't built. Reading the words "the rest" is only tested.
- A score is the worth of the built bridges minus the rope that's owed.
- There's a winner just when a bridge is built, and then the winners are the villages with the best
  score. The ending closes with "No bridge is built, and nobody wins." just when none is built.
- Posting a promise is refused just when its bridge is sealed or the village lacks the rope.
  Revising all of a village's unsealed promises is refused just when it lacks the rope, and
  withdrawing one just when it's sealed. Then nothing changes. Otherwise the village ends up with
  what it asked for, beside its sealed promises. None of these touches another village's promises.

For any game:
- No line that you type, and no computer village's turn, can crash it. That leaves out running out
  of memory, and doesn't say how long a turn takes.
- Only your `give`, `withdraw` and `undo` change your promises. Each changes just your promise for
  one bridge, the one that its move names, and doesn't end your turn. `why`, `board`, `help`, a
  promise that's refused and a line that isn't understood change nothing. Which command a line
  stands for is only tested.
- An accepted `give` or `withdraw` followed at once by `undo` leaves the whole game exactly as it
  was.
- `undo` puts back what your latest move of this turn replaced, not counting those already undone.
  If there's no such move, or its promise is now sealed, it says `Nothing to undo.` and changes
  nothing. It never changes a neighbor's promise, or takes back a move from an earlier turn.
- A sealed promise never changes. At every point, and so at the end, it's called in and its bridge
  is built.
- Only your `seal` seals anything. It changes no promise, and so nothing that's called in, and
  doesn't end your turn. If it's refused, nothing changes. If it's accepted, just the bridges that
  you named become sealed, and so does a promise of yours that wasn't before.
- The bridges in a `Try: seal …` hint include those that you named, and would be accepted. Printing
  them is only tested.
- When your `give`, `withdraw` or `undo` changes whether one of your promises for another bridge is
  called in, the reply says so, with the right ropes, bridge and direction. No such line is made for
  a promise that didn't change. The order and place of those lines, and that nothing else in a reply
  says the same, are only tested.
- A computer village changes only its own promises, and never asks to promise more rope than it has.
  After its turn, none of its unsealed promises is for a sealed bridge, or asks for rope for one.
- The reply to any line but `done` is the same whatever your neighbors need.
- A computer village's move depends only on what it holds itself and on what's public, and the
  account of that move is made from the settlements before and after it. That it's dealt only its
  own needs, and luck that has no link to the others' needs, is only tested.
- The turns reach the ending only after the last one of the last round, and the ending is made from
  the game's needs and its last board. That no turn is skipped on the way, and all that the ending
  prints but "nobody wins", are only tested.
- In a deal, every village's needs add up to 30, and a bridge costs 56% to 66% of what it's worth to
  all five, rounded down. That the game starts from that deal is only tested.

## What's only tested

- That the opening and the replies to `done` show no neighbor's needs before the ending. Whole
  games are retold from what's public and your own needs, and must print the same lines. The seed
  is shown, though, and playing it to its end elsewhere reveals them.
- That the ending's bridges, needs, gifts, scores and winners agree with the deal and the last
  board. A test works them out afresh for whole games.
- Which seals are accepted, just which promises they take, the reason for a refusal, and that a hint
  adds the fewest and earliest bridges. 9,000 drawn seals are compared with a plain model.
- That the reply to `undo` goes on just as the one to the `give` or `withdraw` that puts things back
  would. In 100 games of drawn moves, seals and undos, it's compared with typing that line.
- That a computer village's last promises never risk leaving it with less than the bridges sealed by
  then would, which is 0 if there are none, and make no new demand of a named neighbor.
- That careful play wins more often than idling, bluffing or overpaying.
- Reading what you type, the wording of all that's printed, the draw of turns and tempers, and the
  exit codes.

None of these rules rests on a check at run time.
