// A computer village's turn. What it chooses to promise is decided in rivals.stet.
part of game

fn Game.play_rival(edit self, village: Village) -> List<Text> {
  require village != player
  proved require @undo_stack.is_empty()

  // Its promises come from what it knows itself, and all that's told of its turn is on the board.
  claim @council.board.made_by(village)
    == @council.board.sealed_by(village) + wishes((old @rivals)[Int(village) - 1], old @council)
  claim result == screens.turn((old @council).settlement(), @council.settlement(), village)

  // It never ends its turn asking named neighbors for more rope than they could give.
  claim every promise in @council.board.made_by(village) {
    @council.board.sealed.has(promise)
      or every term in promise.terms { is_within_reach(@council.board, village, term) }
  }

  // A computer village changes no promises but its own, and neither seals nor unseals any.
  claim @council.board.sealed == (old @council).board.sealed
  claim every other: Village {
    if other != village {
      @council.board.made_by(other) == (old @council).board.made_by(other)
    }
  }

  before = @council.settlement()
  edit rival =
    @rivals.first_where(it => it.village == village) else panic("it's a computer village")
  promises = rival.speak(@council)

  // Its sealed promises stay beside the new ones, so Game's claim on demands needs them too.
  prove every promise in @council.board.sealed_by(village) {
    every term in promise.terms {
      if term.bridge is none { is_within_reach(@council.board, village, term) }
    }
  }

  @council.board.revise(village, promises) catch _ { panic("a rival stays within its stock") }
  screens.turn(before, @council.settlement(), village)
}

// What a computer village would promise on its turn. Only claims use this.
fn wishes(rival: Rival, council: Council) -> List<Promise> {
  var speaker = copy rival
  speaker.speak(council)
}
