// The command `seal`. Which deals can be sealed, and why not, is decided in sealing.stet.
part of game

fn Game.seal(edit self, bridges: [Bridge]) -> Text {
  claim seal_rules(old self, self, bridges, result)

  sealing.seal(edit @council, player, bridges) catch e { return screens.seal_refusal(e) }
  screens.seal_reply(@council, player, @own_needs(), bridges)
}

// A seal that's refused changes nothing. One that's accepted seals each named bridge, and warns of
// any spare rope there. It changes and unseals no promise, isn't a move and doesn't end the turn.
spec fn seal_rules(before: Game, after: Game, bridges: [Bridge], reply: Text?) -> Bool {
  if not sealing.is_acceptable(before.council, player, bridges) { return identical(after, before) }
  board = after.council.board
  board.promises == before.council.board.promises
    and before.council.board.sealed.all(promise => board.sealed.has(promise))
    and after.undo_stack == before.undo_stack
    and is_same_turn(before, after)
    and reply is some(text)
    and every bridge in bridges {
      board.is_sealed(bridge) and screens.tells_of_spare_rope(text, board, player, bridge)
    }
}

// At any point in a game, and so at its end, all that's sealed would be called in and built.
pub proof fn sealed_deals_hold(game: Game) {
  spec outcome = game.council.settlement()
  claim every promise in game.council.board.sealed {
    outcome.promises.has(promise)
      and outcome.is_called(promise.giver, promise.bridge)
      and outcome.is_built(promise.bridge)
  }

  part_is_called(outcome, game.council.board.sealed)
}
