import ../bargains
import ../wording

test "undo takes back a new promise, and there's no redo" {
  var game = start(270).0
  game.expect_talks("> undo\nNothing to undo.")
  game.type_lines(["done", "done"])
  game.expect_talks("""
    > give 6 to salt if others give the rest
    Your promise of 6 to Salt would be called in.
      * Salt: That triggers Belu, Chaska and Eshi. It's supplied!
    You've promised 6 of your 16 ropes. As things stand: 9 trade - 6 labor = 3.
    > undo
    You take back your last move for Salt.
      * Salt: That unravels Belu, Chaska and Eshi. It falls short!
    You've promised 0 of your 16 ropes. As things stand: 0 trade - 0 labor = 0.
    > undo
    Nothing to undo.
    > board
    Salt bridge, worth 9 to you
      |-------------      | 0 of 19 called in, 13 offered
      waiting  Belu    4 if others give 15
      waiting  Chaska  1 if others give 18 and Anqa gives 6 in all
      waiting  Eshi    8 if others give 11
    """)
}

test "each undo goes one move further back, and a repeat is a move" {
  var game = game_after(270, [
    "done",
    "done",
    "give 6 to salt if others give the rest",
    "give 5 to salt if others give the rest",
  ])
  game.expect_talks("""
    > undo
    You take back your last move for Salt.
    Your promise of 6 to Salt would be called in.
      * Salt: That triggers Belu, Chaska and Eshi. It's supplied!
    You've promised 6 of your 16 ropes. As things stand: 9 trade - 6 labor = 3.
    > give 2 to wool
    Your promise of 2 to Wool would be called in.
    You've promised 8 of your 16 ropes. As things stand: 9 trade - 8 labor = 1.
    > give 2 to wool
    Your promise of 2 to Wool would be called in.
    You've promised 8 of your 16 ropes. As things stand: 9 trade - 8 labor = 1.
    > undo
    You take back your last move for Wool.
    Your promise of 2 to Wool would be called in.
    You've promised 8 of your 16 ropes. As things stand: 9 trade - 8 labor = 1.
    > undo
    You take back your last move for Wool.
    You've promised 6 of your 16 ropes. As things stand: 9 trade - 6 labor = 3.
    > undo
    You take back your last move for Salt.
      * Salt: That unravels Belu, Chaska and Eshi. It falls short!
    You've promised 0 of your 16 ropes. As things stand: 0 trade - 0 labor = 0.
    > undo
    Nothing to undo.
    """)
}

test "undo tells of the player's other promises that it changes" {
  var game = game_after(21, [
    "done",
    "done",
    "give 7 to salt if others give the rest",
    "give 4 to maize if others give the rest",
    "give 2 to tin if others give the rest",
    "withdraw tin",
  ])
  game.expect_talks("""
    > undo
    You take back your last move for Tin.
    Your promise of 2 to Tin would be called in.
      * Salt: That triggers Belu, Chaska and Dorma. It's supplied!
      * Maize: That triggers Belu, Chaska, Dorma and Eshi. It's supplied!
      * Tin: That triggers Belu, Chaska, Dorma and Eshi. It's supplied!
    Your promise of 7 to Salt would now be called in.
    Your promise of 4 to Maize would now be called in.
    You've promised 13 of your 16 ropes. As things stand: 15 trade - 13 labor = 2.
    > undo
    You take back your last move for Tin.
      * Salt: That unravels Belu, Chaska and Dorma. It falls short!
      * Maize: That unravels Belu, Chaska, Dorma and Eshi. It falls short!
      * Tin: That unravels Belu, Chaska, Dorma and Eshi. It falls short!
    Your promise of 7 to Salt is now waiting.
    Your promise of 4 to Maize is now waiting.
    You've promised 11 of your 16 ropes. As things stand: 0 trade - 0 labor = 0.
    > why salt
    Start with every promise on the board, and let the unmet ones fall.
      1. Dorma's 6 falls: "Chaska gives 5 to Tin" is 5 short.
      2. Chaska's 4 falls: "others give 16" is 6 short.
         Belu's 3 falls: "others give 17" is 6 short.
         Anqa's 7 falls: "others give 13" is 6 short.
    That leaves 0 of the 20 ropes for Salt.
    """)
}

test "undo goes back to the start of the turn, and restores a condition word for word" {
  var game =
    game_after(10, ["give 4 to tin if belu and chaska give 5 and eshi gives 2 in all", "done"])
  game.expect_talks("""
    > undo
    Nothing to undo.
    > give 1 to tin
    Your promise of 1 to Tin would be called in.
    You've promised 1 of your 16 ropes. As things stand: 0 trade - 1 labor = -1.
    > withdraw tin
    You've promised 0 of your 16 ropes. As things stand: 0 trade - 0 labor = 0.
    > undo
    You take back your last move for Tin.
    Your promise of 1 to Tin would be called in.
    You've promised 1 of your 16 ropes. As things stand: 0 trade - 1 labor = -1.
    > undo
    You take back your last move for Tin.
    Your promise of 4 to Tin is waiting.
    You've promised 4 of your 16 ropes. As things stand: 0 trade - 0 labor = 0.
    > undo
    Nothing to undo.
    > board
    Tin bridge, worth 2 to you
      |---------------       | 0 of 22 called in, 15 offered
      waiting  You     4 if Belu and Chaska give 5 and Eshi gives 2 in all
      waiting  Belu    5 if Anqa and Chaska give 8
      waiting  Chaska  3 if others give 19 and Belu gives 1 in all
      waiting  Dorma   2 if others give 20
      waiting  Eshi    1 if others give 21 and Belu gives 5 to Salt
    """)
}

test "a line that's refused, misread or only asks isn't a move" {
  var game = game_after(98, [
    "give 16 to salt",
    "withdraw salt",
    "give 10 to wool",
    "give 9 to tin",
    "withdraw maize",
    "give six to tin",
    "why wool",
    "help",
    "",
  ])
  game.expect_talks("""
    > undo salt
    Expected the end of the line, but found "salt".
    > UNDO,
    You take back your last move for Wool.
    You've promised 0 of your 16 ropes. As things stand: 0 trade - 0 labor = 0.
    > undo
    You take back your last move for Salt.
    Your promise of 16 to Salt would be called in.
    You've promised 16 of your 16 ropes. As things stand: 0 trade - 16 labor = -16.
    """)
}

test "undo works in the first round and the last, and the game ends as if the moves weren't made" {
  var game = start(43).0, twin = start(43).0
  game.type_lines(["give 16 to tin", "undo"])
  expect game.answer("done") == twin.answer("done")
  game.type_lines(["give 3 to wool", "give 9 to maize if others give the rest", "undo", "undo"])

  for _ in 0..4 { expect game.answer("done") == twin.answer("done") }
  for line in ["give 8 to salt if others give the rest", "give 2 to wool if others give the rest"] {
    expect game.answer(line) == twin.answer(line)
  }

  game.type_line("withdraw salt")
  game.expect_talks("""
    > undo
    You take back your last move for Salt.
    Your promise of 8 to Salt would be called in.
      * Salt: That triggers Chaska and Eshi. It's supplied!
      * Wool: That triggers Belu, Dorma and Eshi. It's supplied!
      * Maize: That triggers Dorma.
    Your promise of 2 to Wool would now be called in.
    You've promised 10 of your 16 ropes. As things stand: 15 trade - 10 labor = 5.
    """)
  expect game.answer("done") == twin.answer("done") and game.is_over
}

test "undo takes back the moves after a sealed one, but not that one or any before it" {
  var game = game_after(270, [
    "done",
    "done",
    "give 1 to tin",
    "give 6 to salt if others give the rest",
    "give 2 to wool",
    "seal salt",
  ])
  game.expect_talks("""
    > undo
    You take back your last move for Wool.
    You've promised 7 of your 16 ropes. As things stand: 9 trade - 7 labor = 2.
    > undo
    You can't undo your move for Salt, which is sealed, or any before it.
    > withdraw tin
    You've promised 6 of your 16 ropes. As things stand: 9 trade - 6 labor = 3.
    > undo
    You take back your last move for Tin.
    Your promise of 1 to Tin would be called in.
    You've promised 7 of your 16 ropes. As things stand: 9 trade - 7 labor = 2.
    > undo
    You can't undo your move for Salt, which is sealed, or any before it.
    > board
      |===================| 19 of 19 called in, SEALED
      sealed   You     6 if others give 13
    """)
}

test "undo says which sealed move stops it, until the turn ends" {
  var game = game_after(270, [
    "done",
    "done",
    "give 5 to tin",
    "give 6 to salt if others give the rest",
    "seal salt",
  ])
  game.expect_talks("""
    > undo
    You can't undo your move for Salt, which is sealed, or any before it.
    > withdraw tin
    You've promised 6 of your 16 ropes. As things stand: 9 trade - 6 labor = 3.
    """)
  game.type_line("done")
  game.expect_talks("> undo\nNothing to undo.")
}

test "a promise that's withdrawn from a sealed bridge comes back, though it couldn't be given" {
  var game = cheap_game(270)
  for village in player.neighbors() {
    game.council.board.revise(village, bargains.as_promises(village, [5, 0, 0, 4]))
  }

  game.type_lines(["give 1 to tin", "give 2 to salt if belu gives 16", "seal salt and tin"])

  before = copy game
  game.type_line("withdraw salt")
  game.expect_talks("""
    > give 2 to salt if belu gives 16
    Salt is sealed.
    > undo
    You take back your last move for Salt.
    Your promise of 2 to Salt is waiting.
    Your promise of 2 to Salt isn't sealed. Salt will be built without it.
    You've promised 3 of your 16 ropes. As things stand: 15 trade - 1 labor = 14.
    """)
  expect game.council == before.council
}

test "a game with moves that are undone at once prints the same as one without them" (
  seed: u64,
  turns: Turns,
) {
  set_time_limit(120s)
  var game = start(seed).0, twin = start(seed).0
  for moves in turns {
    game.bid(70, [])
    twin.bid(70, [])
    for move in moves.filter(it => it is not :done) {
      if (game.answer(move.line()) else "").contains("You've promised") { game.type_line("undo") }
    }

    for line in ["why s", "why w", "why m", "why t", "seal salt", "undo", "board", "done"] {
      expect game.answer(line) == twin.answer(line)
    }
  }
}

// A plain model of undo keeps a copy of all the promises from before each move.
type Snapshot { moved: Bridge, promises: List<Promise> }

type Undone = nothing | stopped_by_seal | withdrawn | put_back | beside_seal

// Makes a move, and keeps a snapshot if its reply says that it was accepted.
fn Game.move_and_keep(edit self, edit kept: List<Snapshot>, moved: Bridge, line: Str) {
  snapshot = Snapshot { moved, promises: @council.board.promises }
  if (@answer(line) else "").contains("You've promised") { kept.push(snapshot) }
}

// Types undo, and expects the latest snapshot's promises, and the reply that a twin gets by typing
// the line that puts things back.
fn Game.expect_undo(edit self, edit kept: List<Snapshot>) -> Undone {
  var twin = copy self
  before = copy @council
  reply = @answer("undo") else ""
  expect (reply == "Nothing to undo.") == kept.is_empty()
  snapshot = kept.pop() else {
    expect @council == before
    return :nothing
  }

  bridge = snapshot.moved
  if before.board.sealed.any(it => it.is_for(player, bridge)) {
    expect reply
      == "You can't undo your move for {bridge.title}, which is sealed, or any before it."
    expect @council == before
    kept.push(snapshot)
    return :stopped_by_seal
  }

  expect @council.board.promises == snapshot.promises
    and @council.board.sealed == before.board.sealed
  earlier = snapshot.promises.first_where(it => it.is_for(player, bridge))
  if earlier is not none and before.board.is_sealed(bridge) { return :beside_seal }
  line = match earlier {
    none => "withdraw {bridge.name}"
    some(it) if it.terms.is_empty() => "give {it.ropes} to {bridge.name}"
    some(it) => "give {it.ropes} to {bridge.name} {wording.condition(it)}"
  }

  expect reply == "You take back your last move for {bridge.title}.\n{twin.answer(line) else ""}"
  if earlier is none { :withdrawn } else { :put_back }
}

test "undo agrees with a plain model, among other moves, seals and turns" {
  set_time_limit(120s)
  var seen = Set<Undone>()
  for seed in 0..u64(100) {
    var game = start(seed).0, rng = random.new(seed)
    while not game.is_over {
      var kept = List<Snapshot>()
      for _ in 0..30 {
        bridge = Bridge.all[rng.below(4)]
        gap = bargains.gap(game.council, player, bridge)
        match rng.below(8) {
          0 | 1 => game.move_and_keep(edit kept, bridge, draw_move(edit rng, bridge).line())
          2 | 3 => game.move_and_keep(edit kept, bridge, "give {gap} to {bridge.name}")
          4 => game.try_sealing(bridge)
          else => _ = seen.add(game.expect_undo(edit kept))
        }
      }

      game.type_line("done")
    }
  }

  for kind in [Undone.nothing, :stopped_by_seal, :withdrawn, :put_back] { expect seen.has(kind) }
}
