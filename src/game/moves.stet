// The player's moves, which are the commands `give` and `withdraw`.
part of game

fn Game.aftermath(self, before: Settlement, moved: Bridge) -> Text {
  claim every line in screens.own_ripples(before, @council.settlement(), player, moved) {
    result.contains(line)
  }

  claim tells_of_spare_rope(result, @council.board, moved)

  after = @council.settlement()
  var lines = screens.ripples(before, after, player)
  lines.append(screens.own_ripples(before, after, player, moved))
  lines.append(screens.spare_rope(@council, player, [moved]))
  lines.push(screens.score_line(after, player, @needs[Int(player)]))
  lines.join("\n")
}

spec fn is_postable(board: Board, promise: Promise) -> Bool {
  not board.is_sealed(promise.bridge) and promise.ropes <= board.free_for(player, promise.bridge)
}

// The bridge for which a command makes a move, if it's a `give` or `withdraw` that's accepted.
spec fn moved_bridge(council: Council, asked: commands.Command?) -> Bridge? {
  board = council.board
  match asked {
    some(:give(promise)) if is_postable(board, promise) => promise.bridge
    some(:withdraw(bridge))
      if board.promise(player, bridge) is not none
        and board.sealed_promise(player, bridge) is none => bridge
    else => none
  }
}
