# Reviews

## 2027-01-08, at 1530337

**No bug found.**

### What was tried
- 30,000 random games (2.6 million lines) through the built program, against a separate model of the
  rules. It checked the replies to `give`, `withdraw`, `undo`, `seal` and `why`, every board, and
  each ending's scores and winners. Those games had 231,000 undos, 16,000 seals and 8,000 hints. No
  computer village ended with less than what was sealed before its last turn would leave it.
- The ticket's 6 cases and the 14 in turns.jsonl, which match byte for byte.
- Odd lines: capitals, commas, tabs, CR, NUL, escapes, accents, repeated names, cut-off commands,
  and numbers that are 0, signed or huge. Also bad seeds, the largest seed, input that ends early,
  and the program piped into itself.
- A condition of 50,000 terms, withdrawn, put back and played to the end (1 s), and 200,000 moves
  that were all undone (0.2 s).

### For the owner to decide
README.md or NOTES.md allows each of these, so none counts as a bug. Each was seen in play.

1. **`Nothing to undo.` can leave a costly move standing.** With seed 270, type `done` twice,
   `give 5 to tin`, `give 6 to salt if others give the rest`, `seal salt` and `undo`. The reply is
   `Nothing to undo.`, though the move for Tin is from this turn, isn't sealed, and takes your score
   from 3 to -2. `withdraw tin` still works. Should `undo` skip the sealed move, or say that a seal
   stops it? This is the open question in NOTES.md.
2. **Sealing a bridge may leave your own promise for it unsealed, and you still pay it.** With
   seed 1, type `done` three times, `give 5 to maize`, `give 3 to salt if chaska gives 1 to wool`
   and `seal salt and maize`. The reply begins `Salt is now sealed: Belu 7, Chaska 11 and Dorma 9.`
   You could withdraw your 3 and still get Salt, but `help` says "Sealing a bridge makes its promises
   final, yours included." Type `done` to the end, and you pay 3 labor for spare rope. Should the
   reply or `help` point that out?
3. **A computer village can be baited into a loss.** With seed 44, type `done` twice,
   `give 8 to wool if belu gives 4 to tin`, `give 2 to tin`, `done`, `seal tin`, `withdraw wool`, and
   `done` to the end. Belu pays 4 for Tin, which is worth 2 to it. Wool is never begun, and Belu
   scores -2. Is that fair play?
4. **The seed gives away the hidden needs.** It's on the first line of every game. A second run with
   that `--seed`, and `done` six times, shows every need and temper while the first game is still
   going. Should it be shown only at the end, or on `quit`?
