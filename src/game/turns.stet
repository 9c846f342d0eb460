// The command `done`, and the turns and rounds that pass before the player's next turn.
part of game

fn Game.end_turn(edit self) -> Text {
  require not @is_over
  proved require @is_players_turn()
  claim done_rules(old self, self)

  @undo_stack.clear()
  @seat += 1
  @play_rivals()
}

// The player's promises and the seals stay as they are, and no move of this turn can be undone.
spec fn done_rules(before: Game, after: Game) -> Bool {
  after.council.board.made_by(player) == before.council.board.made_by(player)
    and after.council.board.sealed == before.council.board.sealed
    and after.undo_stack.is_empty()
}

// Plays on until it's the player's turn or the game ends, and tells what happened.
fn Game.play_rivals(edit self) -> Text {
  require not @is_over
  proved require @undo_stack.is_empty()
  claim @undo_stack.is_empty()
  claim @is_over or @is_players_turn()
  claim @needs == old @needs and @council.costs == (old @council).costs
  claim @council.board.made_by(player) == (old @council).board.made_by(player)
  claim @council.board.sealed == (old @council).board.sealed

  // The needs are revealed only once the last village has had its last turn. The ending is made
  // from those needs and the last board.
  claim if not @is_over { ending.screen never called }
  claim if @is_over { @council.round == rounds and @seat >= @council.speakers.size }
  claim if @is_over {
    result.ends_with(ending.screen(@council.settlement(), player, @needs, @rivals))
  }

  var paragraphs = List<Text>()
  loop {
    var lines = List<Text>()
    while @council.speakers.get(@seat) is some(speaker) and speaker != player {
      lines.append(@play_rival(speaker))
      @seat += 1
    }

    if not lines.is_empty() { paragraphs.push(lines.join("\n")) }
    if @seat < @council.speakers.size {
      paragraphs.push(@board_screen())
      break
    }

    if @council.round == rounds {
      paragraphs.push(@finish())
      break
    }

    @council.round += 1
    @seat = 0
    paragraphs.push(screens.round_title(@council, player))
  }

  paragraphs.join("\n\n")
}
