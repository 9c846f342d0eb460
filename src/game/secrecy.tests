import ../council { Round }

test "until the ending, the rivals' needs show only through their own promises" (seed: u64) {
  var game = start(seed).0, twin = start(seed).0
  for village in player.neighbors() { twin.needs[Int(village)] = [99; 4] }
  for round in 1..=rounds {
    for line in ["give 4 to salt", "board", "why salt", "seal salt", "withdraw salt", "help"] {
      expect game.answer(line) == twin.answer(line)
    }

    expect (game.answer("done") == twin.answer("done")) == (round < rounds)
  }
}

// A second game, which takes each village's needs from the deal. It tells what happens from the
// council and the player's needs alone, so any more that the real game prints is a leak.
type Retelling { council: Council, own_needs: Needs, rivals: List<Rival>, turns: List<Village> }

// Only the order of the turns and the tempers come from the game.
fn Retelling.new(seed: u64, game: Game) -> Retelling {
  dealt = dealt_for(seed)
  var rivals = List<Rival>()
  for i, it in game.rivals {
    luck = random.stream(seed, 1 + i)
    rivals.push(Rival(it.village, it.temper, dealt.needs[Int(it.village)], luck))
  }

  council = Council { costs: dealt.costs, speakers: game.council.speakers }
  Retelling { council, own_needs: dealt.needs[Int(player)], rivals, turns: council.speakers }
}

// Returns the lines up to the player's next turn, or else up to the ending.
fn Retelling.play_on(edit self) -> List<Text> {
  var told = List<Text>()
  while not @turns.is_empty() or @council.round < rounds {
    if @turns.is_empty() {
      @council.round += 1
      @turns = @council.speakers
      told.push(screens.round_title(@council, player))
    }

    speaker = @turns.remove(0)
    if speaker == player {
      told.push(screens.board(@council, player, @own_needs))
      break
    }

    before = @council.settlement()
    edit rival = @rivals.first_where(it => it.village == speaker) else panic("it's a neighbor")
    promises = rival.speak(@council)
    @council.board.revise(speaker, promises)
    told.append(screens.turn(before, @council.settlement(), speaker))
  }

  filled_lines(told.join("\n"))
}

test "before the ending, nothing is printed but what's public and the player's own needs" (
  seed: u64,
  turns: Turns,
  is_sealing: Bool,
) {
  set_time_limit(120s)
  (dealt, opening) = start(seed)
  var game = dealt, retelling = Retelling(seed, game)
  expect filled_lines(opening)
    == filled_lines("{screens.help()}\n{screens.round_title(retelling.council, player)}")
      + retelling.play_on()
  for moves in turns {
    expect game.council == retelling.council and game.prompt() == screens.prompt(retelling.council)
    expect game.answer("board") == screens.board(retelling.council, player, retelling.own_needs)
    game.make_moves(moves)
    if is_sealing {
      game.bid(70, [])
      for bridge in Bridge.all { game.try_sealing(bridge) }
    }

    retelling.council.board = game.council.board
    reply = game.type_done()
    expect filled_lines(reply.talks) == retelling.play_on()
    expect (reply.ending is not none) == game.is_over
  }

  expect game.is_over and game.council == retelling.council
}

// What a village would offer to Salt in that round, if nobody else had promised anything.
fn salt_offer(edit rival: Rival, round: Round) -> Int {
  promises = rival.speak(Council { costs: [20; 4], round })
  promises.first_where(promise => promise.bridge == :salt)?.ropes else 0
}

test "how Belu rounds its fifth offer doesn't tell which bridge Chaska wants most" {
  set_time_limit(120s)
  var tilt = 0
  for seed in 0..u64(24_000) {
    // An offer to any bridge but its favorite is cut short by its rope, and isn't rounded.
    needs = dealt_for(seed).needs
    if needs[1][0] != needs[1].max() { continue }
    game = start(seed).0
    var belu = copy game.rivals[0]
    has_spoken = game.council.board.village_total(:belu) > 0
    for round in (if has_spoken { 2 } else { 1 })..5 { _ = salt_offer(edit belu, round) }

    // The twin differs only in its luck, which has nothing to do with this valley.
    var twin = Rival(:belu, belu.temper, needs[1], random.new(seed + 1_000_000))
    extra = salt_offer(edit belu, 5) - salt_offer(edit twin, 5)
    chaska = needs[2]
    if chaska[0] == chaska.max() { tilt += extra }
    if chaska[1] == chaska.max() { tilt -= extra }
  }

  // By chance alone, it's about 30 either way.
  expect tilt.abs() < 120
}

// Two generators all but never give the same offers for this many turns by chance.
fn haggle_alike(take one: Rival, take other: Rival) -> Bool {
  for turn in 0..60 {
    council = Council { costs: [20; 4], round: 1 + turn % 3 }
    if one.speak(council) != other.speak(council) { return false }
  }

  true
}

test "no village's luck is drawn from the numbers that dealt the needs" (seed: u64) {
  set_time_limit(120s)
  game = start(seed).0
  for rival in game.rivals {
    // It could have been handed the deal's generator before the deal, or partway through it.
    var dealer = random.new(seed)
    for _ in 0..100 {
      twin = Rival(rival.village, rival.temper, game.needs[Int(rival.village)], dealer)
      expect not haggle_alike(rival, twin)
      _ = dealer.next()
    }
  }
}
