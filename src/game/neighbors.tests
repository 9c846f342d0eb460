import ../bargains

test "in a game with no seals, the player's promises are left alone and no neighbor makes a loss" (
  seed: u64,
  actions: List<Action>,
) {
  var game = start(seed).0
  for action in actions + List.filled(rounds, Action.done) {
    if game.is_over { break }
    mine = game.council.board.promises.filter(promise => promise.giver == player)
    game.type_line(action.line())
    if action is :done {
      expect game.council.board.promises.filter(promise => promise.giver == player) == mine
    }
  }

  expect game.is_over
  expect player.neighbors().all(village => game.scores()[Int(village)] >= 0)
}

test "a neighbor can be baited into a loss by a promise that the player seals" {
  var game = game_after(44, ["done", "done", "give 8 to wool if belu gives 4 to tin"])
  game.type_lines(["give 2 to tin", "done"])
  game.expect_talks("""
    > seal tin
    Tin is now sealed: you 2, Belu 4, Chaska 1 and Eshi 12.
    You've promised 10 of your 16 ropes. As things stand: 8 trade - 10 labor = -2.
    > withdraw wool
      * Wool: That unravels Belu, Chaska and Dorma. It falls short!
    You've promised 2 of your 16 ropes. As things stand: 5 trade - 2 labor = 3.
    """)
  game.type_lines(["done", "done"])
  shown = game.type_done().ending else ""
  game.expect_true_ending(44, shown)
  expect shown.contains("\nBelu     9    14     5      2 (4)       2      4     -2\n")
}

test "the eager village asks others for the rest when its two neighbors lack the rope" {
  var game = game_after(880, [
    "done", "give 6 to tin", "seal tin", "done", "give 1 to maize", "seal maize", "done",
  ])
  game.expect_talks("""
    > board
    Wool bridge, worth 5 to you
      |----------------------- | 0 of 24 called in, 23 offered
      waiting  Belu   12 if others give 12
    > give 2 to wool
    Your promise of 2 to Wool would be called in.
      * Wool: That triggers Belu, Dorma and Eshi. It's supplied!
    You've promised 9 of your 16 ropes. As things stand: 16 trade - 9 labor = 7.
    > seal wool
    Wool is now sealed: you 2, Belu 12, Dorma 8 and Eshi 2.
    You've promised 9 of your 16 ropes. As things stand: 16 trade - 9 labor = 7.
    """)
}

test "the eager village may ask its two neighbors for exactly all that they have left" {
  // Belu has 10 ropes sealed for Maize, and Eshi has 7.
  var game = game_after(405, ["done", "done", "done", "give 2 to maize", "seal maize", "done"])
  game.expect_talks("> board\n  waiting  Chaska  5 if Belu and Eshi give 15\n")
}

// The rest of this file sets ways of playing against the neighbors.

// Ways to play for the player's village.
type Style = idle | bluffing | generous | steady | careful

fn Game.take_turn(edit self, style: Style) {
  for bridge in Bridge.all { @type_line("withdraw {bridge.name}") }
  match style {
    :idle => {}
    :bluffing => @type_line("give 16 to salt if others give 64")
    :generous => @bid(95, [])
    :steady => @bid(50, [])
    :careful => {
      // It bids low, and on its last turn closes each gap that leaves it a profit.
      if @council.round < rounds {
        @bid(35, [])
      } else {
        var prices: bargains.Ropes = [0; 4]
        for i, need in @needs[Int(player)] { prices[i] = Int(need) * 70 / 100 }
        bargain = bargains.best(@council, player, prices)
        for bridge in Bridge.all {
          @type_line("give {bargain.gifts[Int(bridge)]} to {bridge.name} if others give the rest")
        }

        @bid(50, bargain.bought)
      }
    }
  }

  @type_line("done")
}

fn played(seed: u64, style: Style) -> Game {
  var game = start(seed).0
  while not game.is_over { game.take_turn(style) }
  game
}

type Record { wins: Int = 0, bridges: Int = 0 }

fn record_of(style: Style, games: u64) -> Record {
  var record = Record {}
  for seed in 0..games {
    game = played(seed, style)
    outcome = game.council.settlement()
    record.bridges += outcome.built().size
    if outcome.winners(game.needs).has(player) { record.wins += 1 }
  }

  record
}

test "careful play beats doing nothing, empty promises and paying too much" {
  set_time_limit(120s)
  careful = record_of(:careful, 60)
  expect 18 <= careful.wins <= 36
  expect careful.bridges >= 2 * 60
  for style in [Style.idle, :bluffing, :generous] {
    expect 2 * record_of(style, 60).wins < careful.wins
  }
}

test "computer villages build bridges, more of them with the player's help" {
  alone = record_of(:idle, 40)
  expect alone.bridges >= 15
  expect record_of(:steady, 40).bridges > alone.bridges
}
