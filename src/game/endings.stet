// The two ways in which a game ends.
part of game

// Calls in the promises after the last turn, and reveals the needs.
fn Game.finish(edit self) -> Text {
  @is_over = true
  ending.screen(@council.settlement(), player, @needs, @rivals)
}

// Ends the game early, when the player quits or the input runs out.
pub fn Game.leave(edit self) -> Text {
  @is_over = true
  screens.farewell()
}

// The game is over, and nothing else changes.
spec fn quit_rules(before: Game, after: Game) -> Bool {
  identical(after, Game { ..before, is_over: true })
}
