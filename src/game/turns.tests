test "each village has one place in the turns and one temper, and both are drawn" {
  var places = Set<(Village, Int)>(), tempers = Set<(Village, Temper)>()
  for seed in 0..u64(60) {
    game = start(seed).0
    expect game.council.speakers.sorted_by(village => Int(village)) == Village.all
    expect game.rivals.map(rival => rival.temper).sorted_by(temper => Int(temper)) == Temper.all
    for place, village in game.council.speakers { places.add((village, place)) }
    for rival in game.rivals { tempers.add((rival.village, rival.temper)) }
  }

  expect places.size == 5 * 5 and tempers.size == 4 * 4
}

test "the prompt lists the commands, and says when the turn is the last" {
  var game = start(270).0
  expect game.prompt() == "Your turn: give, withdraw, seal, why, board or done?"
  for _ in 1..rounds { game.type_line("done") }
  expect game.prompt() == "Your LAST turn: give, withdraw, seal, why, board or done?"
}
