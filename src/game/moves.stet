// The player's moves, which are the commands `give` and `withdraw`.
part of game

// Replaces the player's promise for a bridge with another, for `give`, or with none, for
// `withdraw`. The old one is kept for `undo`.
fn Game.make_move(edit self, bridge: Bridge, wanted: Promise?) -> Text {
  proved require if wanted is some(promise) { promise.is_for(player, bridge) }
  claim if wanted is some(promise) { give_rules(old self, self, promise, result) }
  claim if wanted is none { withdraw_rules(old self, self, bridge, result) }

  spec posted = @council.board.promises
  slot = @council.board.slot(player, bridge)
  if wanted is none and slot.promise is none { return screens.no_promise(bridge) }
  before = @council.settlement()
  {
    match wanted {
      some(promise) => @council.board.post(promise)
      none => @council.board.withdraw(player, bridge)
    }
  } catch e {
    return match e {
      Sealed(it) => screens.already_sealed(it.bridge)
      NotEnoughRope(it) => screens.not_enough_rope(it.free)
    }
  }

  proof move_can_be_undone(posted, @council.board.promises, @undo_stack, slot)
  @undo_stack.push(slot)
  after = @council.settlement()
  prove after.promise(player, bridge) == wanted
  screens.move_reply(before, after, player, @own_needs(), bridge)
}

// A promise is posted as it was typed, in place of the player's old one for that bridge, and the
// reply begins with its receipt. If it's refused, nothing changes.
spec fn give_rules(before: Game, after: Game, promise: Promise, reply: Text?) -> Bool {
  board = before.council.board
  bridge = promise.bridge
  if accepts_give(board, promise) {
    after.council.board.promises == apart_from(board.promises, player, bridge) + [promise]
      and move_rules(before, after, bridge, reply)
      and reply is some(text)
      and text.starts_with(screens.receipt(after.council.settlement(), promise))
  } else {
    identical(after, before)
      and if board.is_sealed(bridge) { reply == screens.already_sealed(bridge) }
  }
}

// Just the player's promise for that bridge is taken down. If it's sealed, or there's none, nothing
// changes.
spec fn withdraw_rules(before: Game, after: Game, bridge: Bridge, reply: Text?) -> Bool {
  board = before.council.board
  if accepts_withdraw(board, bridge) {
    after.council.board.promises == apart_from(board.promises, player, bridge)
      and move_rules(before, after, bridge, reply)
  } else {
    identical(after, before)
      and if board.promise(player, bridge) is not none { reply == screens.already_sealed(bridge) }
  }
}

// Any move that's accepted is kept for `undo`, seals nothing, leaves no spare rope on its bridge
// and doesn't end the turn. Its reply tells what changed between the boards before and after it.
spec fn move_rules(before: Game, after: Game, bridge: Bridge, reply: Text?) -> Bool {
  board = after.council.board
  slot = before.council.board.slot(player, bridge)
  was = before.council.settlement()
  after.undo_stack == before.undo_stack + [slot]
    and restored(board.promises, slot) == before.council.board.promises
    and board.sealed == before.council.board.sealed
    and not (board.is_sealed(bridge) and board.promise(player, bridge) is not none)
    and is_same_turn(before, after)
    and reply
      == screens.move_reply(was, after.council.settlement(), player, after.own_needs(), bridge)
}

spec fn accepts_give(board: Board, promise: Promise) -> Bool {
  not board.is_sealed(promise.bridge) and promise.ropes <= board.free_for(player, promise.bridge)
}

spec fn accepts_withdraw(board: Board, bridge: Bridge) -> Bool {
  board.promise(player, bridge) is not none and board.sealed_promise(player, bridge) is none
}

// The command is a `give` or `withdraw` that would be accepted.
spec fn is_move(board: Board, asked: commands.Command?) -> Bool {
  match asked {
    some(:give(promise)) => accepts_give(board, promise)
    some(:withdraw(bridge)) => accepts_withdraw(board, bridge)
    else => false
  }
}
