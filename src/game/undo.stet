// The command `undo`, which takes back the player's moves of this turn, latest first.
part of game

// Takes back the player's latest move of this turn, unless the promise that it made is now sealed.
fn Game.undo(edit self, before: Settlement) -> Text {
  slot = @undo_stack.last() else return screens.nothing_to_undo()
  @council.board.restore(slot) catch _ { return screens.undo_stopped_by_seal(slot.bridge) }
  _ = @undo_stack.pop()
  screens.undo_reply(before, @council, player, @own_needs(), slot.bridge)
}

spec fn Game.undoable(self) -> Slot? {
  slot = try @undo_stack.last()
  if @council.board.sealed_promise(player, slot.bridge) is none { slot } else { none }
}

spec fn can_unwind(promises: [Promise], slots: [Slot]) -> Bool {
  decreases slots.size

  slot = slots.last() else return true
  slot.giver == player
    and fits(promises, slot)
    and can_unwind(restored(promises, slot), slots[..slots.size - 1])
}

proof fn move_can_be_undone(before: [Promise], after: [Promise], slots: [Slot], slot: Slot) {
  require can_unwind(before, slots), slot.giver == player
  require fits(before, slot), restored(before, slot) == before
  require apart_from(after, player, slot.bridge) == apart_from(before, player, slot.bridge)
  claim restored(after, slot) == before
  claim can_unwind(after, slots + [slot])
}

// A move followed at once by `undo` leaves the whole game as it was, and so all that comes of it.
pub fn undo_leaves_no_trace(game: Game, move: Str, undo: Str) -> ProofOnly<Bool> {
  proved require game.is_players_turn()
  proved require is_move(game.council.board, understood(move, game.council.costs))
  proved require understood(undo, game.council.costs) is some(:undo)
  claim result

  if game.is_over { return proof_only(true) }
  var tried = copy game
  _ = tried.answer(move)
  _ = tried.answer(undo)
  proof_only(identical(tried, game))
}
