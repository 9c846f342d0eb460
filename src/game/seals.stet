// The command `seal`. Which deals can be sealed, and why not, is decided in sealing.stet.
part of game

// At any point in a game, and so at its end, all that's sealed would be called in and built.
pub proof fn sealed_deals_hold(game: Game) {
  spec outcome = game.council.settlement()
  claim every promise in game.council.board.sealed {
    outcome.promises.has(promise)
      and outcome.is_called(promise.giver, promise.bridge)
      and outcome.is_built(promise.bridge)
  }

  part_is_called(outcome, game.council.board.sealed)
}
