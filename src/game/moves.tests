test "the player is told what each promise and withdrawal sets off" {
  var game = game_after(270, ["done", "done"])
  game.expect_talks("""
    > give 6 to salt if others give the rest
    Your promise of 6 to Salt would be called in.
      * Salt: That triggers Belu, Chaska and Eshi. It's supplied!
    You've promised 6 of your 16 ropes. As things stand: 9 trade - 6 labor = 3.
    > withdraw salt
      * Salt: That unravels Belu, Chaska and Eshi. It falls short!
    You've promised 0 of your 16 ropes. As things stand: 0 trade - 0 labor = 0.
    > give 5 to salt if others give the rest
    Your promise of 5 to Salt is waiting.
    You've promised 5 of your 16 ropes. As things stand: 0 trade - 0 labor = 0.
    """)
}

test "the player is told when a promise for Salt calls in its own for Tin" {
  var game = game_after(270, ["done", "done", "give 5 to tin if belu gives 4 to salt"])
  game.expect_talks("""
    > give 6 to salt if others give the rest
    Your promise of 6 to Salt would be called in.
      * Salt: That triggers Belu, Chaska and Eshi. It's supplied!
    Your promise of 5 to Tin would now be called in.
    You've promised 11 of your 16 ropes. As things stand: 9 trade - 11 labor = -2.
    """)

  // Tin stays called in, so the next two replies don't mention it.
  game.expect_talks("""
    > give 7 to salt if others give the rest
    Your promise of 7 to Salt would be called in.
    You've promised 12 of your 16 ropes. As things stand: 9 trade - 12 labor = -3.
    > give 12 to salt
    You have only 11 ropes free. Lower or withdraw another promise.
    > withdraw salt
      * Salt: That unravels Belu, Chaska and Eshi. It falls short!
    Your promise of 5 to Tin is now waiting.
    You've promised 5 of your 16 ropes. As things stand: 0 trade - 0 labor = 0.
    """)
}

test "the player's promises that changed are told in the order of the bridges" {
  var game = game_after(270, [
    "done",
    "done",
    "give 2 to tin if eshi gives 8 in all",
    "give 1 to maize if belu gives 16",
    "give 3 to wool if belu gives 4 to salt",
  ])
  game.expect_talks("""
    > give 6 to salt
    Your promise of 6 to Salt would be called in.
      * Salt: That triggers Belu, Chaska and Eshi. It's supplied!
    Your promise of 3 to Wool would now be called in.
    Your promise of 2 to Tin would now be called in.
    You've promised 12 of your 16 ropes. As things stand: 9 trade - 11 labor = -2.
    > give 5 to salt
    Your promise of 5 to Salt would be called in.
      * Salt: That unravels Belu, Chaska and Eshi. It falls short!
    Your promise of 3 to Wool is now waiting.
    Your promise of 2 to Tin is now waiting.
    You've promised 11 of your 16 ropes. As things stand: 0 trade - 5 labor = -5.
    """)
}

test "a promise is refused if it takes more than the one rope that's free" {
  var game = game_after(270, ["done", "done", "give 15 to maize if belu gives 64"])
  game.expect_talks("""
    > give 2 to tin
    You have only 1 rope free. Lower or withdraw another promise.
    > give 1 rope t
    Your promise of 1 to Tin would be called in.
    You've promised 16 of your 16 ropes. As things stand: 0 trade - 1 labor = -1.
    """)
}

test "a promise that's misread is told why, and isn't a move" {
  var game = start(270).0
  game.expect_talks("""
    > dance
    That isn't a command. Type help to see them.
    > give 3 to salt if anqa gives 1
    A condition can only name your neighbors.
    > give 3 to salt if zed gives 1
    Expected a neighbor's name, or "others", but found "zed".
    > give 3 to salt belu
    Expected "if" and a condition, but found "belu".
    > give 3 to salt if belu 4
    Expected "give" after the names, but found "4".
    > give 3 to salt if belu gives 65
    Expected a number of ropes from 1 to 64, but found "65".
    > give 3 to salt if others give the most
    Expected "rest" after "the", but found "most".
    > give 3 to salt if belu gives 1 in tin
    Expected "all" after "in", but found "tin".
    > give 3 to salt if belu and eshi give 4 between
    Expected "them" after "between", but the line ended.
    > give 3 to salt if belu gives 1 or eshi gives 1
    Expected the end of the line, but found "or".
    > undo
    Nothing to undo.
    """)
}

// Makes a move, and expects its reply to tell just what the printed board shows to have changed
// in the player's other promises. Returns those lines.
fn Game.expect_news(edit self, move: Action, moved: Bridge) -> List<Text> {
  before = @own_rows()
  reply = filled_lines(@answer(move.line()) else "")
  after = @own_rows()
  var news = List<Text>()
  for b, bridge in Bridge.all {
    if bridge == moved or before[b] == after[b] { continue }
    row = after[b] else panic("a move takes down no other promise")
    state = if row[0] == "waiting" { "is now waiting" } else { "would now be called in" }
    news.push("Your promise of {row[2]} to {bridge.title} {state}.")
  }

  // They come after the receipt and the starred lines, and just one line follows them.
  is_accepted = (reply.last() else "").starts_with("You've promised")
  receipts = Int(is_accepted and move is :give(_, _, _))
  starred = reply.count(line => line.starts_with("  "))
  expect reply[receipts + starred..reply.size - 1] == news
  news
}

test "a reply tells of each of the player's other promises that changed, and of no more" {
  set_time_limit(120s)
  var told = Set<Text>(), most = 0
  for seed in 0..u64(30) {
    var game = start(seed).0, rng = random.new(seed)
    while not game.is_over {
      for _ in 0..20 {
        bridge = Bridge.all[rng.below(4)]
        news = game.expect_news(draw_move(edit rng, bridge), bridge)
        for line in news { told.add(line.cut_text(" to ").1 else "") }
        most = max(most, news.size)
      }

      game.type_line("done")
    }
  }

  // Each bridge's promise went both ways, and one move changed all three of the others.
  expect told.size == 4 * 2 and most == 3
}
