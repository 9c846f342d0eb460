test "the opening and help tell of sealing and undo, and that nobody wins without a bridge" {
  (dealt, opening) = start(270)
  var game = dealt
  passage = each(
    "\nThe best score wins, but if no bridge is built, nobody does.\n",
    "take a promise back\n{"undo".pad_end(45)}take back your last move\n",
    "take back your last move\n{"seal salt".pad_end(45)}shake hands on a supplied bridge\n",
    "waiting.\nSealing a bridge makes its promises final, yours included.",
  )
  expect opening.contains(passage) and (game.answer("help") else "").contains(passage)
}

test "a question mark asks for help" {
  var game = start(270).0
  expect game.answer("?") == game.answer("help")
}

test "why answers for the bridge that's named" {
  bridge = each(Bridge.all)
  var game = start(1).0
  game.type_line("give 7 to {bridge.name} if others give 64")
  reply = game.answer("why {bridge.name}") else ""
  expect reply.contains("Anqa's 7 falls")
  expect reply.ends_with("of the {game.council.costs[Int(bridge)]} ropes for {bridge.title}.")
}

test "the board gives each term of a long condition a line, and why wraps a long reason" {
  var game = game_after(270, ["done", "done"])
  game.type_line(
    "Give 15 ropes to Ma if b, c and d give 20 between them"
      + " and eshi gives 9 in all and belu gives 4 to salt"
  )
  game.expect_talks("""
    > board
    Maize bridge, worth 0 to you
      |------------------| 0 of 18 called in, 32 offered
      waiting  You    15 if Belu, Chaska and Dorma give 20
                         and Eshi gives 9 in all
                         and Belu gives 4 to Salt
      waiting  Belu    1 if others give 17
      waiting  Chaska  9 if others give 9 and Anqa gives 6 in all
      waiting  Dorma   4 if Chaska and Eshi give 13
      waiting  Eshi    3 if others give 15 and Chaska gives 2 to Salt
    > why maize
    Start with every promise on the board, and let the unmet ones fall.
      1. Eshi's 3 falls: "Chaska gives 2 to Salt" is 1 short.
         Dorma's 4 falls: "Chaska and Eshi give 13" is 1 short.
         Anqa's 15 falls: "Belu, Chaska and Dorma give 20" is 6 short.
      2. Chaska's 9 falls: "others give 9" is 8 short and "Anqa gives 6 in all" is
           6 short.
         Belu's 1 falls: "others give 17" is 8 short.
    That leaves 0 of the 18 ropes for Maize.
    """)
}

test "a game fits in 80 columns" (seed: u64) {
  (dealt, opening) = start(seed)
  var game = dealt, shown = opening
  while not game.is_over {
    for line in ["give 5 to salt if others give the rest", "why tin", "done"] {
      shown += "\n{game.answer(line) else ""}"
    }
  }

  expect shown.lines().filter(line => line.size > 80).is_empty()
}
