# Reviews

## 2027-01-08, at 1530337

**No bug found.**

### What was tried
- 30,000 random games (2.6 million lines) through the built program, against a separate model of the
  rules. It checked the replies to `give`, `withdraw`, `undo`, `seal` and `why`, every board, and
  each ending's scores and winners. Those games had 231,000 undos, 16,000 seals and 8,000 hints. No
  computer village ended with less than what was sealed before its last turn would leave it.
- The ticket's 6 cases and the 14 in turns.jsonl, which match byte for byte.
- Odd lines: capitals, commas, tabs, CR, NUL, escapes, accents, repeated names, cut-off commands,
  and numbers that are 0, signed or huge. Also bad seeds, the largest seed, input that ends early,
  and the program piped into itself.
- A condition of 50,000 terms, withdrawn, put back and played to the end (1 s), and 200,000 moves
  that were all undone (0.2 s).

### For the owner to decide
README.md or NOTES.md allows each of these, so none counts as a bug. Each was seen in play.

1. **`Nothing to undo.` can leave a costly move standing.** With seed 270, type `done` twice,
   `give 5 to tin`, `give 6 to salt if others give the rest`, `seal salt` and `undo`. The reply is
   `Nothing to undo.`, though the move for Tin is from this turn, isn't sealed, and takes your score
   from 3 to -2. `withdraw tin` still works. Should `undo` skip the sealed move, or say that a seal
   stops it? This is the open question in NOTES.md.
2. **Sealing a bridge may leave your own promise for it unsealed, and you still pay it.** With
   seed 1, type `done` three times, `give 5 to maize`, `give 3 to salt if chaska gives 1 to wool`
   and `seal salt and maize`. The reply begins `Salt is now sealed: Belu 7, Chaska 11 and Dorma 9.`
   You could withdraw your 3 and still get Salt, but `help` says "Sealing a bridge makes its promises
   final, yours included." Type `done` to the end, and you pay 3 labor for spare rope. Should the
   reply or `help` point that out?
3. **A computer village can be baited into a loss.** With seed 44, type `done` twice,
   `give 8 to wool if belu gives 4 to tin`, `give 2 to tin`, `done`, `seal tin`, `withdraw wool`, and
   `done` to the end. Belu pays 4 for Tin, which is worth 2 to it. Wool is never begun, and Belu
   scores -2. Is that fair play?
4. **The seed gives away the hidden needs.** It's on the first line of every game. A second run with
   that `--seed`, and `done` six times, shows every need and temper while the first game is still
   going. Should it be shown only at the end, or on `quit`?

## 2027-01-09, at c2e291b

**No bug found.** This review looked at the computer villages, the terminal and the older tickets.

### What was tried
- 10,000 games (2,900 with seals) by a player that reads the board and closes gaps. 220,000 accounts
  of a neighbor's turn, with their starred lines, match what the boards before and after imply. No
  turn was skipped, and no line was over 80 columns.
- In those games, the neighbors' rules in NOTES.md: nothing offered or asked for a sealed bridge,
  the shrewd one's favorite, no new demand in the last round, and no risk of a loss in 19,800 sets
  of last promises. Turns after the player's last have no board, so only their order was checked.
- 83,000 of the player's promises, typed back in as the board prints them. No board changed.
- The same games, which have no `undo`, through the build from before it (3f3f3bf). Only the new
  line of help differs. The 14 cases in examples.jsonl, and the 14 from the two tickets before this
  one, differ only by wording that later tickets asked for.
- A real terminal: resizing, stopping and resuming, an arrow key, Ctrl-C, Ctrl-D in mid-line, a
  hang-up, non-blocking input and two idle minutes. Also a byte-order mark, input through a link,
  closed input, a full disk, and replaying a fresh game from its printed seed.
- Four conditions of 80,000 unmet terms, with `why` and `board` (0.2 s), four of 20,000 played to
  the end (2.5 s), and a line of 50 MB (0.2 s).

### For the owner to decide
Each was seen in play, and none breaks a stated rule.

1. **`undo` can put rope back on a sealed bridge, where it only costs labor.** With seed 1, type
   `done` three times, `give 5 to maize`, `give 3 to salt`, `withdraw salt` and
   `seal salt and maize`. Now `give 3 to salt` gets `Salt is sealed.`, but `undo` puts those 3 back,
   and your score falls from 11 to 8. The reply shows that, and `withdraw salt` mends it. NOTES.md
   allows this, but the ticket says that the reply is what typing the `give` would get. Should
   `undo` stop here too? It goes with the open question in NOTES.md.
2. **After a seal, the eager village can ask for rope that its neighbors don't have.** With
   seed 355, type `done`, `give 8 to maize`, `seal maize`, `done`, `give 1 to wool`, `seal wool` and
   `done`. Chaska offers 3 to Tin `if Dorma and Eshi give 11`, but those two have only 10 unsealed
   ropes between them, so nothing can call it in. It drops such a demand by the last round. Should
   it ask only for what can be given?
3. **The ending tells a village's temper as if it were what the village did.** With seed 4853, type
   `give 16 to salt`, and `done` to the end. It says `Chaska traded its help for the bridge that it
   wanted most.`, though Chaska never asked a favor or tied one bridge to another. Should those
   lines describe the temper instead?

The last review's question 4, on the printed seed, was settled by the ticket in 11f5f40: "The seed
stays at the start, so that an interrupted game can be played again."
