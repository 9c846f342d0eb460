test "the opening and help tell of sealing and undo, and that nobody wins without a bridge" {
  (dealt, opening) = start(270)
  var game = dealt
  passage = each(
    "\nThe best score wins, but if no bridge is built, nobody does.\n",
    "take a promise back\n{"undo".pad_end(45)}take back your last move\n",
    "take back your last move\n{"seal salt".pad_end(45)}shake hands on a supplied bridge\n",
    "waiting.\nSealing a bridge makes its promises final, yours included.",
  )
  expect opening.contains(passage) and (game.answer("help") else "").contains(passage)
}

test "why answers for the bridge that's named" {
  bridge = each(Bridge.all)
  var game = start(1).0
  game.type_line("give 7 to {bridge.name} if others give 64")
  reply = game.answer("why {bridge.name}") else ""
  expect reply.contains("Anqa's 7 falls")
  expect reply.ends_with("of the {game.council.costs[Int(bridge)]} ropes for {bridge.title}.")
}

test "a game fits in 80 columns" (seed: u64) {
  (dealt, opening) = start(seed)
  var game = dealt, shown = opening
  while not game.is_over {
    for line in ["give 5 to salt if others give the rest", "why tin", "done"] {
      shown += "\n{game.answer(line) else ""}"
    }
  }

  expect shown.lines().filter(line => line.size > 80).is_empty()
}
