// The command `seal`. Which deals can be sealed, and why not, is decided in sealing.stet.
part of game

fn Game.seal_reply(self, bridges: [Bridge]) -> Text {
  claim every bridge in bridges { tells_of_spare_rope(result, @council.board, bridge) }

  var lines = bridges.map(bridge => screens.handshake(@council, bridge, player))
  lines.append(screens.spare_rope(@council, player, bridges))
  lines.push(screens.score_line(@council.settlement(), player, @needs[Int(player)]))
  lines.join("\n")
}

spec fn tells_of_spare_rope(reply: Str, board: Board, bridge: Bridge) -> Bool {
  name = bridge.title
  promise = board.promise(player, bridge) else return true
  if not board.is_sealed(bridge) or board.sealed.has(promise) { return true }
  reply.contains(
    "Your promise of {promise.ropes} to {name} isn't sealed. {name} will be built without it."
  )
}

// At any point in a game, and so at its end, all that's sealed would be called in and built.
pub proof fn sealed_deals_hold(game: Game) {
  spec outcome = game.council.settlement()
  claim every promise in game.council.board.sealed {
    outcome.promises.has(promise)
      and outcome.is_called(promise.giver, promise.bridge)
      and outcome.is_built(promise.bridge)
  }

  part_is_called(outcome, game.council.board.sealed)
}
