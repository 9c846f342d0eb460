# Pledges for the Bridge

A negotiation game for the terminal. You speak for Anqa, one of five mountain villages that must
renew four grass bridges. Each village has 16 ropes, and its own secret need for each crossing.

For six rounds, you and four computer villages take turns to post and revise conditional promises.
Then the largest set of promises that support one another is called in, and each bridge that's
fully supplied is built. You score the worth of every built bridge, minus one for each of your ropes
that's called in. The best score wins.

## Playing

    stet build
    tmp/main             # a new valley
    tmp/main --seed 6    # the same valley again

| Type | To |
|-|-|
| `give 3 to salt` | promise rope, with no condition |
| `give 6 to salt if others give the rest` | pay only if the bridge is built |
| `give 6 to salt if belu and chaska give 10` | name the neighbors that you count on |
| `give 2 to tin if eshi gives 5 to wool` | trade one bridge for another |
| `give 2 to tin if eshi gives 9 in all` | count a neighbor's rope for any bridge |
| `withdraw salt` | take a promise back |
| `why salt` | see the order in which its promises fall away |
| `done` | end your turn |
| `board`, `help`, `quit` | see the board or the rules, or leave |

Join conditions with `and`. With seed 6, type `done` three times, and the board includes this:

    Salt bridge, worth 9 to you
      |-------------------      | 0 of 25 called in, 19 offered
      waiting  Belu    6 if others give 19
      waiting  Chaska  3 if others give 22
      waiting  Eshi   10 if others give 15 and Anqa gives 5 in all

Now `give 6 to salt if others give the rest` sets off all three:

    Your promise of 6 to Salt would be called in.
      * Salt: That triggers Belu, Chaska and Eshi. It's supplied!
    You've promised 6 of your 16 ropes. As things stand: 9 trade - 6 labor = 3.

But could you get it for less? Your neighbors are wondering the same. One is eager, one miserly, one
proud and one shrewd, and you learn who was which, and what they needed, at the end.

## What's proved

For any board:
- Every promise that's called in has its condition met by other villages' promises that are called
  in. No promise is left out that could have joined them, alone or together with others. The search
  for that set always ends.
- No village has promised, or owes, more rope than it has.
- A bridge is built exactly when the rope that's called in for it reaches its cost.
- If your condition asks for all the rest of a bridge's rope, that promise is never called in for a
  bridge that isn't built.
- A score is the worth of the built bridges minus the rope that's owed, and the winners are the
  villages with the best of the scores.
- Posting a promise is refused only if the village lacks the rope, and then nothing changes.
  Posting, withdrawing or revising a village's promises leaves the other villages' alone.

## What's only tested

- Reading what you type (including "the rest"), all that's printed, the deal, and the turns, which
  pass each village's own promises and needs to the proved rules.
- That the other villages' needs are hidden until the end. A computer village is given only its own
  needs and what's public.
- That a computer village never ends with a loss, and that careful play beats idling, bluffing and
  overpaying.

That a computer village revises only its own promises, and doesn't try to promise more than it has,
is checked on every turn.
