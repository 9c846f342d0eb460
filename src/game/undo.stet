// The command `undo`, which takes back the player's moves of this turn, latest first.
part of game

// Takes back the player's latest move of this turn, unless the promise that it made is now sealed.
fn Game.undo(edit self) -> Text {
  claim undo_rules(old self, self, result)

  slot = @undo_stack.last() else return screens.nothing_to_undo()
  before = @council.settlement()
  @council.board.restore(slot) catch _ { return screens.undo_stopped_by_seal(slot.bridge) }
  _ = @undo_stack.pop()
  screens.undo_reply(before, @council, player, @own_needs(), slot.bridge)
}

spec fn undo_rules(before: Game, after: Game, reply: Text?) -> Bool {
  // It says that there's nothing to undo just when that's so.
  slot =
    before.undo_stack.last() else return identical(after, before) and reply == "Nothing to undo."
  if reply == "Nothing to undo." { return false }

  // If a seal stops it, it names the move and changes nothing.
  bridge = slot.bridge
  if before.council.board.sealed_promise(player, bridge) is not none {
    return identical(after, before)
      and reply == "You can't undo your move for {bridge.title}, which is sealed, or any before it."
  }

  // Otherwise it puts back what the latest move replaced, and doesn't end the turn. Its reply tells
  // what changed, and warns of any spare rope.
  was = before.council.settlement()
  after.council.board.promises == restored(before.council.board.promises, slot)
    and after.council.board.sealed == before.council.board.sealed
    and after.undo_stack + [slot] == before.undo_stack
    and is_same_turn(before, after)
    and reply == screens.undo_reply(was, after.council, player, after.own_needs(), bridge)
    and reply is some(text)
    and screens.tells_of_spare_rope(text, after.council.board, player, bridge)
}

// Each of these slots is the player's, and fits once those after it have been put back.
spec fn can_unwind(promises: [Promise], slots: [Slot]) -> Bool {
  decreases slots.size

  slot = slots.last() else return true
  slot.giver == player
    and fits(promises, slot)
    and can_unwind(restored(promises, slot), slots[..slots.size - 1])
}

// `Game.make_move` needs this to keep Game's claim on `undo_stack`. Putting the new slot back gives
// the board from before the move, on which the earlier slots fit.
proof fn move_can_be_undone(before: [Promise], after: [Promise], slots: [Slot], slot: Slot) {
  require can_unwind(before, slots), slot.giver == player
  require fits(before, slot), restored(before, slot) == before
  require apart_from(after, player, slot.bridge) == apart_from(before, player, slot.bridge)
  claim restored(after, slot) == before
  claim can_unwind(after, slots + [slot])
}

// A move followed at once by `undo` leaves the whole game as it was, and so all that comes of it.
pub fn undo_leaves_no_trace(game: Game, move: Str, undo: Str) -> ProofOnly<Bool> {
  proved require game.is_players_turn()
  proved require is_move(game.council.board, understood(move, game.council.costs))
  proved require understood(undo, game.council.costs) is some(:undo)
  claim result

  if game.is_over { return proof_only(true) }
  var tried = copy game
  _ = tried.answer(move)
  _ = tried.answer(undo)
  proof_only(identical(tried, game))
}
