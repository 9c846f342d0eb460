test "a game's ending agrees with the deal and the last board" (seed: u64, turns: Turns) {
  set_time_limit(120s)
  var game = start(seed).0, shown = ""
  for moves in turns {
    game.bid(50, [])  // With this much help, most games build something.
    game.make_moves(moves)
    shown = game.type_done().ending else ""
  }

  game.expect_true_ending(seed, shown)
}

// Plays a game in which the player does nothing before its last turn, and checks the ending.
fn ending_after(seed: u64, last_turn: Turn) -> Text {
  var game = start(seed).0
  for _ in 1..rounds { game.type_line("done") }
  game.make_moves(last_turn)
  shown = game.type_done().ending else ""
  game.expect_true_ending(seed, shown)
  shown
}

test "with no bridge nobody wins, whether the scores tie or a bridge hangs unfinished" {
  expect ending_after(0, []).ends_with("\n\nNo bridge is built, and nobody wins.")
  unfinished = ending_after(2, [:give(1, :salt, none)])
  expect unfinished.contains("hangs unfinished, with 1 of 22 ropes.")
  expect unfinished.ends_with("\n\nNo bridge is built, and nobody wins.")
}

test "the ending describes the tempers, in the order of the villages, though nobody gave anything" {
  expect ending_after(0, []).contains("""
    Belu is eager: it likes to offer early, and to count on two neighbors.
    Chaska is miserly: it likes to test how little it can give.
    Dorma is shrewd: it likes to trade its help for the bridge that it wants most.
    Eshi is proud: it hates to carry a village that gives too little.
    """)
}

test "with one bridge, a player who gave nothing can win" {
  expect ending_after(1, []).ends_with("\n\nYou win, for Anqa!")
}

// Makes these promises at once, each if others give the rest.
fn game_with_offers(seed: u64, offers: [Str]) -> Game {
  var game = start(seed).0
  for offer in offers { game.type_line("give {offer} if others give the rest") }
  game
}

test "the villages that tie for the best score share the win" {
  var game = game_with_offers(27, ["6 to maize", "3 to tin", "2 to salt"])
  game.type_lines(["done", "done", "done", "seal salt", "seal tin", "done", "done"])
  shown = game.type_done().ending else ""
  game.expect_true_ending(27, shown)
  expect shown.ends_with("\n\nAnqa, Belu and Dorma share the win.")
}

test "all five villages can tie" {
  var game = game_with_offers(1975, ["5 to wool", "4 to maize", "3 to tin"])
  game.type_lines(["done", "done", "done", "done", "done", "seal tin"])
  shown = game.type_done().ending else ""
  game.expect_true_ending(1975, shown)
  expect shown.ends_with("\n\nAll five villages tie.")
}
