import ../bargains

test "a sealed promise is final, and its rope isn't free" {
  var game = game_after(270, ["done", "done", "give 6 to salt if others give the rest"])
  game.expect_talks("""
    > seal salt
    Salt is now sealed: you 6, Belu 4, Chaska 1 and Eshi 8.
    You've promised 6 of your 16 ropes. As things stand: 9 trade - 6 labor = 3.
    > board
    Salt bridge, worth 9 to you
      |===================| 19 of 19 called in, SEALED
      sealed   You     6 if others give 13
      sealed   Belu    4 if others give 15
      sealed   Chaska  1 if others give 18 and Anqa gives 6 in all
      sealed   Eshi    8 if others give 11
    > give 5 to salt if others give the rest
    Salt is sealed.
    > withdraw salt
    Salt is sealed.
    > seal salt
    Salt is sealed.
    > give 11 to wool
    You have only 10 ropes free. Lower or withdraw another promise.
    > give 10 to wool if others give the rest
    Your promise of 10 to Wool is waiting.
    You've promised 16 of your 16 ropes. As things stand: 9 trade - 6 labor = 3.
    > give 16 to salt
    Salt is sealed.
    > why salt
    No promise for Salt is waiting.
    That leaves 19 of the 19 ropes for Salt.
    """)
}

test "a seal that's refused or misread changes nothing" {
  var game = game_after(270, ["done", "done"])
  game.expect_talks("""
    > seal salt
    Salt isn't supplied.
    > give 6 to salt if others give the rest
    Your promise of 6 to Salt would be called in.
      * Salt: That triggers Belu, Chaska and Eshi. It's supplied!
    You've promised 6 of your 16 ropes. As things stand: 9 trade - 6 labor = 3.
    > seal
    Expected a bridge (salt, wool, maize or tin), but the line ended.
    > seal rope
    Expected a bridge (salt, wool, maize or tin), but found "rope".
    > seal salt and
    Expected a bridge (salt, wool, maize or tin), but the line ended.
    > seal tin and salt and wool
    Wool isn't supplied.
    > board
    Salt bridge, worth 9 to you
      |===================| 19 of 19 called in, SUPPLIED
      called   You     6 if others give 13
      called   Belu    4 if others give 15
      called   Chaska  1 if others give 18 and Anqa gives 6 in all
      called   Eshi    8 if others give 11
    > withdraw salt
      * Salt: That unravels Belu, Chaska and Eshi. It falls short!
    You've promised 0 of your 16 ropes. As things stand: 0 trade - 0 labor = 0.
    """)
}

test "the player needs rope called in to seal a supplied bridge" {
  var game = game_after(8, ["done", "done"])
  game.expect_talks("""
    > seal maize
    You have no rope called in for that.
    > give 1 to maize if belu gives 16 to tin
    Your promise of 1 to Maize is waiting.
    You've promised 1 of your 16 ropes. As things stand: 6 trade - 0 labor = 6.
    > seal maize
    You have no rope called in for that.
    > give 1 to maize
    Your promise of 1 to Maize would be called in.
    You've promised 1 of your 16 ropes. As things stand: 6 trade - 1 labor = 5.
    > SEAL M and maize
    Maize is now sealed: you 1, Belu 11, Chaska 6 and Dorma 10.
    You've promised 1 of your 16 ropes. As things stand: 6 trade - 1 labor = 5.
    > board
    Maize bridge, worth 6 to you
      |===========================| 28 of 27 called in, SEALED
      sealed   You     1 with no condition
      sealed   Belu   11 if others give 16
      sealed   Chaska  6 if Belu and Dorma give 21
      sealed   Dorma  10 if others give 17
    """)
}

test "a deal can lean on an unsupplied bridge, or on one that can be sealed with it" {
  var game =
    game_after(10, ["done", "done", "give 3 to salt if others give the rest", "give 2 to wool"])
  game.expect_talks("""
    > seal salt
    That leans on rope that can't be sealed.
    > withdraw wool
      * Salt: That unravels Belu, Chaska, Dorma and Eshi. It falls short!
    Your promise of 3 to Salt is now waiting.
    You've promised 3 of your 16 ropes. As things stand: 0 trade - 0 labor = 0.
    > give 4 to tin if others give the rest
    Your promise of 4 to Tin would be called in.
      * Salt: That triggers Belu, Chaska, Dorma and Eshi. It's supplied!
      * Tin: That triggers Belu, Chaska and Dorma. It's supplied!
    Your promise of 3 to Salt would now be called in.
    You've promised 7 of your 16 ropes. As things stand: 12 trade - 7 labor = 5.
    > seal salt
    That leans on other bridges. Try: seal salt and tin
    > seal tin, salt
    Salt is now sealed: you 3, Belu 6, Chaska 4, Dorma 2 and Eshi 10.
    Tin is now sealed: you 4, Belu 9, Chaska 4 and Dorma 5.
    You've promised 7 of your 16 ropes. As things stand: 12 trade - 7 labor = 5.
    """)
}

test "the hint adds the fewest bridges, and a later seal leans on an earlier one" {
  var game = game_after(21, [
    "done",
    "done",
    "give 7 to salt if others give the rest",
    "give 4 to maize if others give the rest",
    "give 2 to tin if others give the rest",
  ])
  game.expect_talks("""
    > seal tin
    That leans on other bridges. Try: seal salt and tin
    > seal maize
    That leans on other bridges. Try: seal maize and tin
    > seal salt and tin
    Salt is now sealed: you 7, Belu 3, Chaska 4 and Dorma 6.
    Tin is now sealed: you 2, Belu 5, Chaska 8, Dorma 8 and Eshi 7.
    You've promised 13 of your 16 ropes. As things stand: 15 trade - 13 labor = 2.
    > seal wool and tin
    Tin is sealed.
    > seal maize
    Maize is now sealed: you 4, Belu 2, Chaska 4, Dorma 2 and Eshi 9.
    You've promised 13 of your 16 ropes. As things stand: 15 trade - 13 labor = 2.
    """)
}

test "a hint can add two bridges" {
  var game = game_after(98, [
    "done",
    "done",
    "give 1 to salt if others give the rest",
    "give 2 to wool if others give the rest",
    "give 6 to maize if others give the rest",
  ])
  game.expect_talks("""
    > seal salt
    That leans on other bridges. Try: seal salt, wool and maize
    > seal salt, wool and maize
    Salt is now sealed: you 1, Belu 2, Chaska 7, Dorma 3 and Eshi 7.
    Wool is now sealed: you 2, Belu 3, Chaska 6, Dorma 7 and Eshi 3.
    Maize is now sealed: you 6, Belu 8 and Eshi 4.
    You've promised 9 of your 16 ropes. As things stand: 15 trade - 9 labor = 6.
    """)
}

test "a promise that leans on another bridge stays ordinary" {
  var game =
    game_after(0, ["done", "done", "give 2 to wool if others give the rest", "give 3 to salt"])
  game.expect_talks("""
    > seal wool
    Wool is now sealed: you 2, Belu 1, Chaska 4 and Eshi 10.
    You've promised 5 of your 16 ropes. As things stand: 1 trade - 5 labor = -4.
    > board
    Wool bridge, worth 1 to you
      |=================| 19 of 17 called in, SEALED
      sealed   You     2 if others give 15
      sealed   Belu    1 if Chaska and Eshi give 14
      sealed   Chaska  4 if others give 13
      called   Dorma   2 if others give 15 and Eshi gives 1 to Tin
      sealed   Eshi   10 if others give 7 and Anqa gives 2 in all
    > withdraw salt
    You've promised 2 of your 16 ropes. As things stand: 1 trade - 2 labor = -1.
    > board
    Wool bridge, worth 1 to you
      |=================| 19 of 17 called in, SEALED
      sealed   You     2 if others give 15
      sealed   Belu    1 if Chaska and Eshi give 14
      sealed   Chaska  4 if others give 13
      called   Dorma   2 if others give 15 and Eshi gives 1 to Tin
      sealed   Eshi   10 if others give 7 and Anqa gives 2 in all
    """)
}

test "a bridge can be sealed on the last turn" {
  var game = game_after(43, [
    "done",
    "done",
    "done",
    "done",
    "done",
    "give 8 to salt if others give the rest",
    "give 2 to wool if others give the rest",
  ])
  game.expect_talks("""
    > seal wool
    That leans on other bridges. Try: seal salt and wool
    > seal salt
    Salt is now sealed: you 8, Chaska 5 and Eshi 6.
    You've promised 10 of your 16 ropes. As things stand: 15 trade - 10 labor = 5.
    > seal wool
    Wool is now sealed: you 2, Belu 5, Dorma 8 and Eshi 3.
    You've promised 10 of your 16 ropes. As things stand: 15 trade - 10 labor = 5.
    > withdraw wool
    Wool is sealed.
    """)
  shown = game.type_done().ending else ""
  game.expect_true_ending(43, shown)
}

test "with all four bridges sealed, the neighbors have nothing left to say" {
  var game = cheap_game(270)
  for village in Village.all {
    game.council.board.revise(village, bargains.as_promises(village, [4; 4]))
  }

  expect (game.answer("seal s w m t") else "").count(" is now sealed: you 4, Belu 4,") == 4
  before = copy game.council.board
  while not game.is_over { game.type_line("done") }
  expect game.council.board.promises == before.promises
}

// A village's score if nothing came of the talks but the sealed promises.
fn Game.sealed_score(self, village: Village) -> Int {
  sealed = @council.board.sealed
  built = Bridge.all.filter(bridge => sealed.any(it => it.bridge == bridge))
  built.sum(bridge => Int(@needs[Int(village)][Int(bridge)]))
    - sealed.filter(it => it.giver == village).sum(it => it.ropes)
}

fn Game.expect_kept(self, sealed: [Promise]) {
  outcome = @council.settlement()
  for promise in sealed {
    expect outcome.promise(promise.giver, promise.bridge) == promise
    expect outcome.is_called(promise.giver, promise.bridge) and outcome.is_built(promise.bridge)
  }

  for village in Village.all { expect @council.board.village_total(village) <= 16 }
}

// The neighbor has nothing unsealed that offers a sealed bridge rope, or asks anyone to.
fn Game.expect_moved_on(self, village: Village) {
  board = @council.board
  for promise in board.promises.filter(it => it.giver == village and not board.sealed.has(it)) {
    expect not board.is_sealed(promise.bridge)
    expect not promise.terms.any(term => term.bridge is some(it) and board.is_sealed(it))
  }
}

// The player bids, seals what it can, and then tries to wreck it. Returns the finished game.
fn played_with_seals(seed: u64) -> Game {
  var game = start(seed).0, rng = random.new(seed), sealed = List<Promise>(), shown = ""
  var floors = [0; 5]
  while not game.is_over {
    for bridge in Bridge.all { game.type_line("withdraw {bridge.name}") }
    game.bid(40 + rng.below(50), [])
    place = game.seat
    for village in game.council.speakers[..place] {
      floors[Int(village)] = game.sealed_score(village)
    }

    for bridge in Bridge.all {
      if rng.below(3) > 0 { game.try_sealing(bridge) }
      sealed.extend(game.council.board.sealed)
    }

    for village in game.council.speakers[place..] {
      floors[Int(village)] = game.sealed_score(village)
    }

    for _ in 0..rng.below(4) {
      bridge = Bridge.all[rng.below(4)]
      game.type_line(draw_move(edit rng, bridge).line())
      game.expect_kept(sealed)
    }

    shown = game.type_done().ending else ""
    game.expect_kept(sealed)
    for at, village in game.council.speakers {
      if at > place or (at < place and not game.is_over) { game.expect_moved_on(village) }
    }
  }

  // A neighbor ends with no less than the bridges that were sealed by its last turn would leave it.
  for village in player.neighbors() { expect game.scores()[Int(village)] >= floors[Int(village)] }
  game.expect_true_ending(seed, shown)
  game
}

test "a sealed deal lasts to the end, and the neighbors go on to build other bridges" {
  set_time_limit(120s)
  var counts = Set<Int>(), built_beside = 0
  for seed in 0..u64(200) {
    game = played_with_seals(seed)
    sealed = Bridge.all.count(bridge => game.council.board.is_sealed(bridge))
    counts.add(sealed)
    if 0 < sealed < game.council.settlement().built().size { built_beside += 1 }
  }

  expect [0, 1, 2, 3].all(count => counts.has(count)) and built_beside >= 20
}

// The rest of this file is about spare rope, which is the player's unsealed promise on a sealed
// bridge. Both `seal` and `undo` can leave some.

test "a seal tells of the player's promise that it leaves out, whether called in or waiting" {
  var game = game_after(1, ["done", "done", "done", "give 5 to maize"]), twin = copy game
  game.expect_talks("""
    > give 3 to salt if chaska gives 1 to wool
    Your promise of 3 to Salt would be called in.
    You've promised 8 of your 16 ropes. As things stand: 16 trade - 8 labor = 8.
    > seal salt and maize
    Salt is now sealed: Belu 7, Chaska 11 and Dorma 9.
    Maize is now sealed: you 5, Belu 9, Dorma 3 and Eshi 6.
    Your promise of 3 to Salt isn't sealed. Salt will be built without it.
    You've promised 8 of your 16 ropes. As things stand: 16 trade - 8 labor = 8.
    > board
      |===========================| 30 of 27 called in, SEALED
      called   You     3 if Chaska gives 1 to Wool
    > withdraw salt
    You've promised 5 of your 16 ropes. As things stand: 16 trade - 5 labor = 11.
    """)
  twin.expect_talks("""
    > give 11 to salt if belu gives 16 to tin
    Your promise of 11 to Salt is waiting.
    You've promised 16 of your 16 ropes. As things stand: 16 trade - 5 labor = 11.
    > seal maize, salt
    Salt is now sealed: Belu 7, Chaska 11 and Dorma 9.
    Maize is now sealed: you 5, Belu 9, Dorma 3 and Eshi 6.
    Your promise of 11 to Salt isn't sealed. Salt will be built without it.
    You've promised 16 of your 16 ropes. As things stand: 16 trade - 5 labor = 11.
    """)
}

test "one seal can warn of two promises" {
  var game = game_after(102, List.filled(5, "done"))
  game.expect_talks("""
    > give 2 to maize
    Your promise of 2 to Maize would be called in.
      * Salt: That triggers Belu.
      * Maize: That triggers Belu, Dorma and Eshi. It's supplied!
    You've promised 2 of your 16 ropes. As things stand: 15 trade - 2 labor = 13.
    > give 3 to wool if belu gives 16 to tin
    Your promise of 3 to Wool is waiting.
    You've promised 5 of your 16 ropes. As things stand: 15 trade - 2 labor = 13.
    > give 1 to salt if belu gives 16 to tin
    Your promise of 1 to Salt is waiting.
    You've promised 6 of your 16 ropes. As things stand: 15 trade - 2 labor = 13.
    > seal maize, wool and salt
    Salt is now sealed: Belu 3, Chaska 7, Dorma 12 and Eshi 1.
    Wool is now sealed: Chaska 9, Dorma 1 and Eshi 7.
    Maize is now sealed: you 2, Belu 11, Dorma 3 and Eshi 5.
    Your promise of 1 to Salt isn't sealed. Salt will be built without it.
    Your promise of 3 to Wool isn't sealed. Wool will be built without it.
    You've promised 6 of your 16 ropes. As things stand: 15 trade - 2 labor = 13.
    > withdraw wool
    You've promised 3 of your 16 ropes. As things stand: 15 trade - 2 labor = 13.
    """)
}

test "undo says that the rope it puts back on a sealed bridge is spare" {
  var game =
    game_after(1, ["done", "done", "done", "give 5 to maize", "give 3 to salt", "withdraw salt"])
  game.expect_talks("""
    > seal salt and maize
    Salt is now sealed: Belu 7, Chaska 11 and Dorma 9.
    Maize is now sealed: you 5, Belu 9, Dorma 3 and Eshi 6.
    You've promised 5 of your 16 ropes. As things stand: 16 trade - 5 labor = 11.
    > give 3 to salt
    Salt is sealed.
    > undo
    You take back your last move for Salt.
    Your promise of 3 to Salt would be called in.
    Your promise of 3 to Salt isn't sealed. Salt will be built without it.
    You've promised 8 of your 16 ropes. As things stand: 16 trade - 8 labor = 8.
    > withdraw salt
    You've promised 5 of your 16 ropes. As things stand: 16 trade - 5 labor = 11.
    """)
}

test "spare rope is told after the starred lines, and not once undo has taken it away" {
  var game = game_after(102, List.filled(5, "done"))
  game.type_lines(["give 1 to wool", "give 5 to salt", "withdraw salt", "seal salt wool"])
  game.expect_talks("""
    > undo
    You take back your last move for Salt.
    Your promise of 5 to Salt would be called in.
      * Salt: That triggers Belu.
    Your promise of 5 to Salt isn't sealed. Salt will be built without it.
    You've promised 6 of your 16 ropes. As things stand: 5 trade - 6 labor = -1.
    > undo
    You take back your last move for Salt.
      * Salt: That unravels Belu.
    You've promised 1 of your 16 ropes. As things stand: 5 trade - 1 labor = 4.
    > undo
    You can't undo your move for Wool, which is sealed, or any before it.
    """)
}

fn draw_line(edit rng: random.Rng) -> Text {
  bridge = Bridge.all[rng.below(4)]
  match rng.below(20) {
    0..=8 => draw_move(edit rng, bridge).line()
    9..=12 => "seal {Bridge.all.filter(_ => rng.below(2) == 0).map(it => "{it.name}").join(" ")}"
    13..=16 => "undo"
    17 => "why {bridge.name}"
    18 => "board"
    else => "done"
  }
}

// Types a line. For each bridge that the reply seals or takes a move back for, expects a warning
// just if the printed board has it sealed, and the player's promise for it not. Returns those.
fn Game.expect_warnings(edit self, line: Str) -> List<Text> {
  reply = @answer(line) else ""
  shown = @board_screen().split_text("\n\n").list()
  var warnings = List<Text>()
  for b, row in @own_rows() {
    name = Bridge.all[b].title
    is_meant = reply.contains("{name} is now sealed") or reply.contains("last move for {name}.")
    if is_meant and shown[b].contains("SEALED") and row is some(words) and words[0] != "sealed" {
      warnings.push(
        "Your promise of {words[2]} to {name} isn't sealed. {name} will be built without it."
      )
    }
  }

  expect reply.count("isn't sealed") == warnings.size
  if not warnings.is_empty() {
    expect reply.contains("\n{warnings.join("\n")}\nYou've promised")
  }

  warnings
}

test "seal and undo warn of all the spare rope that they leave, and no other reply does" {
  set_time_limit(120s)
  var told = Set<(Bool, Text)>(), most = 0
  for seed in 0..u64(400) {
    var game = cheap_game(seed), rng = random.new(seed)
    while not game.is_over {
      line = draw_line(edit rng)
      warnings = game.expect_warnings(line)
      for warning in warnings {
        told.add((line == "undo", warning.cut_text(" to ").1 else ""))
      }

      most = max(most, warnings.size)
    }
  }

  // Both commands warned of each bridge, and one seal warned of several.
  expect told.size == 2 * 4 and most >= 2
}
