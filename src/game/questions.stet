// The commands that only ask for something, such as `why` and `board`.
part of game

fn Game.board_screen(self) -> Text { screens.board(@council, player, @own_needs()) }

fn Game.why(self, bridge: Bridge) -> Text { reasons.explain(@council.settlement(), bridge) }

// It answers for the bridge that was named, from the board as it is, and changes nothing.
spec fn why_rules(before: Game, after: Game, bridge: Bridge, reply: Text?) -> Bool {
  identical(after, before) and reply == reasons.explain(before.council.settlement(), bridge)
}
