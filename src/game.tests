// The helpers that the tests of several subjects share. The tests are in game/, each subject's
// beside its code.
import ./deal { Deal }
import ./promises { call_in }
import ./settlement { Score }
import ./valley { Bridge, Gift }

// Setting up a game

// A game in which the player has typed these lines.
fn game_after(seed: u64, lines: [Str]) -> Game {
  var game = start(seed).0
  game.type_lines(lines)
  game
}

// These bridges are so cheap that the neighbors often supply them alone, and many can be sealed.
fn cheap_game(seed: u64) -> Game {
  var game = start(seed).0
  game.council.costs = [17; 4]
  game
}

fn dealt_for(seed: u64) -> Deal {
  var rng = random.new(seed)
  deal(edit rng)
}

// Playing

fn Game.type_line(edit self, line: Str) { _ = @answer(line) }

fn Game.type_lines(edit self, lines: [Str]) {
  for line in lines { @type_line(line) }
}

// The reply to `done`, cut at the ending's title if it has one.
type DoneReply { talks: Text, ending: Text? }

fn Game.type_done(edit self) -> DoneReply {
  reply = @answer("done") else panic("done has a reply")
  (talks, ending) = reply.cut_text("=== The promises are called in ===")
  DoneReply { talks, ending }
}

// Promises a share of each bridge's worth, in percent, for as long as the rope lasts.
fn Game.bid(edit self, share: Int, covered: [Bridge]) {
  needs = @needs[Int(player)]
  for bridge in Bridge.all.sorted_by(bridge => -Int(needs[Int(bridge)])) {
    if covered.has(bridge) or @council.board.promise(player, bridge) is not none { continue }
    ropes = min(Int(needs[Int(bridge)]) * share / 100, @council.board.free_for(player, bridge))
    @type_line("give {ropes} to {bridge.name} if others give the rest")
  }
}

// Tries to seal a bridge, and takes the hint if there is one. Either way, the promises stay as they
// were, and so do those that are called in.
fn Game.try_sealing(edit self, bridge: Bridge) {
  before = copy @council
  var reply = @answer("seal {bridge.name}") else ""
  if reply.cut_text("Try: ").1 is some(hint) {
    expect @council == before
    reply = @answer(hint) else ""
    expect reply.contains("{bridge.title} is now sealed: ")
  }

  expect reply.contains(" is now sealed: ") == (@council != before)
  expect @council.board.promises == before.board.promises
  expect @council.settlement().called == before.settlement().called
}

// Drawn moves

// A term that names one neighbor, or else all of them.
type Ask { neighbor: Village?, ropes: Gift, bridge: Bridge? }

// A move, or the end of the turn.
type Action = give(Gift, Bridge, Ask?) | withdraw(Bridge) | done

fn Action.line(self) -> Text {
  match self {
    :give(ropes, bridge, none) => "give {ropes} to {bridge.name}"
    :give(ropes, bridge, some(ask)) => {
      place = if ask.bridge is some(other) { "to {other.name}" } else { "in all" }
      "give {ropes} to {bridge.name} if {ask.neighbor?.name else "others"} give {ask.ropes} {place}"
    }
    :withdraw(bridge) => "withdraw {bridge.name}"
    :done => "done"
  }
}

// What the player does in each round, before typing done.
type Turn = List<Action> where it.size <= 3
type Turns = [Turn; 6]

fn Game.make_moves(edit self, turn: Turn) {
  for move in turn.filter(it => it is not :done) { @type_line(move.line()) }
}

// Small promises that lean on the neighbors often set one another off.
fn draw_move(edit rng: random.Rng, bridge: Bridge) -> Action {
  neighbor = player.neighbors().get(rng.below(8))
  ask = Ask { neighbor, ropes: 1 + rng.below(6), bridge: Bridge.all.get(rng.below(6)) }
  match rng.below(4) {
    0 => :withdraw(bridge)
    1 => :give(1 + rng.below(12), bridge, none)
    else => :give(1 + rng.below(3), bridge, ask)
  }
}

// Reading and checking what the game shows

// Types each line that follows "> ", and expects the reply below it. Of the board, only the given
// part is expected.
fn Game.expect_talks(edit self, talks: Str) {
  for exchange in talks.trim_prefix("> ").split_text("\n> ") {
    (line, some(expected)) = exchange.cut('\n') else panic("each line has a reply")
    reply = @answer(line) else ""
    if line == "board" { expect reply.contains(expected) } else { expect reply == expected }
  }
}

fn filled_lines(text: Str) -> List<Text> {
  text.lines().filter(line => not line.is_blank()).map(line => "{line}")
}

// The player's row under each bridge on the printed board, as in ["waiting", "You", "5", …].
fn Game.own_rows(self) -> List<List<Text>?> {
  shown = @board_screen().split_text("\n\n").list()
  List.filled_by(4, b => {
    rows = shown[b].lines().map(line => line.words().map(word => "{word}"))
    rows.first_where(words => words.get(1) == "You")
  })
}

fn Game.scores(self) -> [Score; 5] { @council.settlement().scores(@needs) }

// What's true of a village with this temper, whatever happened in the game.
table portrait(temper: Temper) -> Str {
  :eager   => "is eager: it likes to offer early, and to count on two neighbors."
  :miserly => "is miserly: it likes to test how little it can give."
  :proud   => "is proud: it hates to carry a village that gives too little."
  :shrewd  => "is shrewd: it likes to trade its help for the bridge that it wants most."
}

// Works out all that the ending may say from the deal and the last board, without a Settlement.
fn Game.expect_true_ending(self, seed: u64, shown: Str) {
  dealt = dealt_for(seed)
  promises = @council.board.promises
  var gifts = [[0; 4]; 5]
  for i, is_called in call_in(promises) {
    if is_called {
      gifts[Int(promises[i].giver)][Int(promises[i].bridge)] += promises[i].ropes
    }
  }

  var trade = [0; 5], is_any_built = false
  for b, bridge in Bridge.all {
    supplied = gifts.sum(own => own[b])
    ropes = "with {supplied} of {dealt.costs[b]} ropes."
    fate = shown.lines().first_where(line => line.starts_with(bridge.title)) else ""
    if supplied >= dealt.costs[b] {
      expect fate.ends_with("is built, {ropes}")
      is_any_built = true
      for v in 0..5 { trade[v] += dealt.needs[v][b] }
    } else {
      expect fate.ends_with(if supplied > 0 { "hangs unfinished, {ropes}" } else { "never begun." })
    }
  }

  scores = List.filled_by(5, v => trade[v] - gifts[v].sum())
  rows = shown.lines().map(line => line.words().map(word => "{word}").join(" "))
  for v, village in Village.all {
    cells = List.filled_by(4, b => {
      "{dealt.needs[v][b]}" + if gifts[v][b] > 0 { " ({gifts[v][b]})" } else { "" }
    })

    expect rows.has("{village.title} {cells.join(" ")} {trade[v]} {gifts[v].sum()} {scores[v]}")
  }

  // Beside the bridges, the table with its two headings, and the verdict, it only tells the
  // tempers.
  told = filled_lines(shown)
  expect told[4 + 2 + 5..told.size - 1]
    == @rivals.map(rival => "{rival.village.title} {portrait(rival.temper)}")

  best = Village.all.filter(village => is_any_built and scores[Int(village)] == scores.max())
  verdict = rows.last() else ""
  expect (verdict == "No bridge is built, and nobody wins.") == not is_any_built
  named = Village.all.filter(village => verdict.contains(village.title))
  if best.size == 5 { expect verdict == "All five villages tie." } else { expect named == best }
  expect verdict.starts_with("You win") == (best == [player])
}
