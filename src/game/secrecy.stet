// The proof that the replies keep the neighbors' needs secret. It can't cover `done`, since their
// turns do depend on their needs, so that's left to the tests.
part of game

// Whatever the neighbors need, any line but `done` gets the same reply, and leaves the same board
// and the same moves to undo.
pub fn replies_keep_secrets(take game: Game, take other: Game, line: Str) -> ProofOnly<Bool> {
  proved require game.is_players_turn()
  claim result

  asked = understood(line, game.council.costs)
  if game.is_over or asked is some(:done) { return proof_only(true) }
  var twin = Game { ..game, needs: other.needs, rivals: other.rivals }
  twin.needs[Int(player)] = game.needs[Int(player)]
  reply = game.answer(line)
  twins_reply = twin.answer(line)

  // The search is only short enough when it takes one kind of line at a time.
  spec is_alike = reply == twins_reply and identical(game.council, twin.council)
  prove if asked is none { is_alike }
  prove if asked is some(:give(_)) { is_alike }
  prove if asked is some(:withdraw(_)) { is_alike }
  prove if asked is some(:undo) { is_alike }
  prove if asked is some(:seal(_)) { is_alike }
  prove if asked is some(:why(_) | :board | :help | :quit) { is_alike }
  proof_only(
    reply == twins_reply
      and identical(game.council, twin.council)
      and game.undo_stack == twin.undo_stack
  )
}
