// The player's moves, which are the commands `give` and `withdraw`.
part of game

spec fn is_postable(board: Board, promise: Promise) -> Bool {
  not board.is_sealed(promise.bridge) and promise.ropes <= board.free_for(player, promise.bridge)
}

// The bridge for which a command makes a move, if it's a `give` or `withdraw` that's accepted.
spec fn moved_bridge(council: Council, asked: commands.Command?) -> Bridge? {
  board = council.board
  match asked {
    some(:give(promise)) if is_postable(board, promise) => promise.bridge
    some(:withdraw(bridge))
      if board.promise(player, bridge) is not none
        and board.sealed_promise(player, bridge) is none => bridge
    else => none
  }
}
