# Pledges for the Bridge

This is a negotiation game for the terminal, about getting neighbors to share the cost of something
that they all want. You speak for Anqa, one of five mountain villages that must renew four grass
bridges. Each village has 16 ropes, and its own secret need for each crossing. No village can build
a bridge alone, so you make promises with conditions, and one small pledge can trigger or unravel
everyone else's.

For six rounds, you and four computer villages take turns to post and revise promises. Then the
largest set of promises that support one another is called in, and each bridge that's fully supplied
is built. You score the worth of every built bridge, minus one for each of your ropes that's called
in. The best score wins, but if no bridge is built, nobody does.

Your neighbors will test how little they can offer. One is eager, one miserly, one proud and one
shrewd. At the end you learn who was which, and what they needed.

## How to play

Build the game with `stet build`, and run `tmp/main` to play in a new valley. The first line shows
the game's seed, and `tmp/main --seed N` plays that valley again. On your turn, you can type as many
of these commands as you like before `done`.

| Type | To |
|-|-|
| `give 3 to salt` | promise rope, with no condition |
| `give 6 to salt if others give the rest` | pay only if the bridge is built |
| `give 6 to salt if belu and chaska give 10` | name the neighbors that you count on |
| `give 2 to tin if eshi gives 5 to wool` | trade one bridge for another |
| `give 2 to tin if eshi gives 9 in all` | count a neighbor's rope for any bridge |
| `withdraw salt` | take a promise back |
| `undo` | take back your last `give` or `withdraw` of this turn |
| `seal salt`, `seal salt, wool and tin` | shake hands on supplied bridges, and make their promises final |
| `why salt` | see the order in which its promises fall away |
| `done` | end your turn |
| `board`, `help`, `quit` | see the board or the rules, or leave |

You can join conditions with `and`. Each village has one promise for each bridge, and a new one
replaces the old.

Until a promise is sealed, its village can still back out. Only you can seal, and only a deal that
you have rope in. The deal has to stand alone, with no help but from what's already sealed. If it
leans on other bridges that could be sealed with it, you're told which to name. A promise that's
waiting, or leans on rope outside the deal, stays unsealed. If it's yours, you're warned and can
withdraw it, since you'd still pay it if it were called in.

A move is a `give` or `withdraw` that's accepted. Each `undo` goes one move further back, as far as
the start of your turn. It can't take back a seal, and it stops at a move whose promise is sealed.

## A whole game

Run `tmp/main --seed 270`, and type each line that follows a `>`. The prompts are left out here, and
`…` stands for other lines that are left out. First let your neighbors bid for two rounds.

    > done
    …
    > done
    …
    Salt bridge, worth 9 to you
      |-------------      | 0 of 19 called in, 13 offered
      waiting  Belu    4 if others give 15
      waiting  Chaska  1 if others give 18 and Anqa gives 6 in all
      waiting  Eshi    8 if others give 11
    …

Salt lacks six ropes, so one promise of yours sets off all three of theirs.

    > give 6 to salt if others give the rest
    Your promise of 6 to Salt would be called in.
      * Salt: That triggers Belu, Chaska and Eshi. It's supplied!
    You've promised 6 of your 16 ropes. As things stand: 9 trade - 6 labor = 3.

It costs nothing to see whether five would do. They don't, so take that move back, and seal the deal
before anyone backs out.

    > give 5 to salt if others give the rest
    Your promise of 5 to Salt is waiting.
      * Salt: That unravels Belu, Chaska and Eshi. It falls short!
    You've promised 5 of your 16 ropes. As things stand: 0 trade - 0 labor = 0.
    > undo
    You take back your last move for Salt.
    Your promise of 6 to Salt would be called in.
      * Salt: That triggers Belu, Chaska and Eshi. It's supplied!
    You've promised 6 of your 16 ropes. As things stand: 9 trade - 6 labor = 3.
    > seal salt
    Salt is now sealed: you 6, Belu 4, Chaska 1 and Eshi 8.
    You've promised 6 of your 16 ropes. As things stand: 9 trade - 6 labor = 3.

Your neighbors haggle on with the rope that they have left. Wait for the last round.

    > done
    …
    > done
    …
    > done
    …
    Tin bridge, worth 6 to you
      |----------------------------------| 0 of 34 called in, 37 offered
      waiting  Belu    9 if others give 25
      waiting  Chaska  7 if others give 27 and Anqa gives 8 in all
      waiting  Dorma  14 if others give 20
      waiting  Eshi    7 if others give 27
    …

Tin has offers enough, but Chaska is holding out for two more ropes from you. Give them, and seal
Tin too, since Chaska has a turn after yours.

    > give 2 to tin if others give the rest
    Your promise of 2 to Tin would be called in.
      * Tin: That triggers Belu, Chaska, Dorma and Eshi. It's supplied!
    You've promised 8 of your 16 ropes. As things stand: 15 trade - 8 labor = 7.
    > seal tin
    Tin is now sealed: you 2, Belu 9, Chaska 7, Dorma 14 and Eshi 7.
    You've promised 8 of your 16 ropes. As things stand: 15 trade - 8 labor = 7.
    > done
    Chaska stands firm.

    === The promises are called in ===

    Salt  /\_____________/\  is built, with 19 of 19 ropes.
    Wool  /\             /\  is never begun.
    Maize /\             /\  is never begun.
    Tin   /\_____________/\  is built, with 39 of 34 ropes.

    What each bridge was worth to each village, and (the ropes it gave):
            Salt    Wool  Maize  Tin      Trade  Labor  Score
    Anqa     9 (6)  15     0      6 (2)      15      8      7
    Belu     7 (4)   9     1     13 (9)      20     13      7
    Eshi    12 (8)   5     4      9 (7)      21     15      6
    Dorma    3       2     9     16 (14)     19     14      5
    Chaska   2 (1)   5    14      9 (7)      11      8      3

    Belu is miserly: it likes to test how little it can give.
    Chaska is proud: it hates to carry a village that gives too little.
    Dorma is eager: it likes to offer early, and to count on two neighbors.
    Eshi is shrewd: it likes to trade its help for the bridge that it wants most.

    Anqa and Belu share the win.

## What's proved

The three rules of the brief, SPEC.md, are proved for every game.

1. Every promise that's called in has its condition met by other villages' promises that are called
   in, and none is left out that could have joined them, alone or together with others.
2. No village promises or owes more rope than it has.
3. A bridge is built when the rope that's called in for it reaches its cost, and only then.

The rules below are proved too. Like those three, they're about what the game works out, and cover
what's printed only where they say so.

- **The result.** A score is the worth of the built bridges minus the rope that's owed. The best
  scores win if a bridge is built, and otherwise the ending says that nobody does.
- **Your moves.** Only your `give`, `withdraw` and `undo` change your promises, one bridge at a
  time. A promise is refused just when its bridge is sealed or you lack the rope. A line that's
  refused, isn't understood or only asks for something changes nothing. When a move or `undo`
  changes whether your promise for another bridge is called in, the reply says so.
- **Undo.** It takes back your latest move of this turn, unless that promise is sealed, and says
  `Nothing to undo.` just when none is left. A move that's undone at once leaves no trace.
- **Seals.** Only your `seal` seals anything, and it changes nobody's ropes or conditions. A sealed
  promise never changes and is called in, and its bridge is built. A hint to seal more bridges
  works. When `seal` or `undo` leaves your unsealed promise on a sealed bridge that you named or
  took a move back for, the reply warns you.
- **Your neighbors.** Each decides from what's public and its own needs, temper and luck, and
  changes only its own promises. It never ends its turn with a demand that one or two named
  neighbors lack the rope to meet, judging each demand alone.
- **Secrecy.** The reply to any line but `done` is the same whatever your neighbors need, and the
  ending comes only after the last round.
- **Crashes.** No line that you type, and no neighbor's turn, can crash the game, unless it runs out
  of memory.

## What's only tested

- **Reading and printing.** Tests check how your lines are read, the exit codes, the game above, and
  all else that's printed, including the board, `why` and the ending. They also check that no reply
  tells of a change or gives a warning that it shouldn't.
- **Setting up.** Tests check that the game uses the needs and costs that were dealt, that turns and
  tempers are drawn, and that no turn is skipped.
- **The rest of secrecy.** Tests check that each neighbor is given only its own needs, that its luck
  has no link to the others' needs, and that the opening and the replies to `done` show none of
  their needs before the ending. Playing the same seed to its end elsewhere does reveal them.
- **Which deals can be sealed.** Tests compare that, the promises that a seal takes, the reason for
  a refusal and the choice of hint with a plain model.
- **How your neighbors play.** Tests check their tempers, and that their last promises risk no loss
  beyond what's already sealed. A seal can leave a neighbor with a loss. Tests also check that
  careful play wins more often than idling, bluffing or overpaying.

## Changing the game

NOTES.md has the game's finer rules. Start reading the code at `Game.answer` in src/game.stet, which
answers each line. In src/game/, each subject has a file with its code and its proved rules, and a
file with its tests. The helpers that those tests share are in src/game.tests. To check a change,
run `stet prove --thorough` and `stet test --thorough --scripts`.
