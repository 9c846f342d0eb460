// One game, from the deal to the ending. It takes the player's lines and returns the replies.
// Its parts, in game/, each have one subject's code, then its rules, and then any proofs.
import random
import ./board { Board, NotEnoughRope, Sealed, Slot, apart_from, fits, restored }
import ./commands
import ./council { Council, rounds }
import ./deal { deal }
import ./ending
import ./promises { Promise }
import ./reasons
import ./rivals { Rival, Temper, can_keep_demands, is_within_reach }
import ./screens
import ./sealing
import ./settlement { Settlement, part_is_called }
import ./valley { Bridge, Costs, Needs, Village }

part game/moves, game/undo, game/seals, game/questions
part game/turns, game/neighbors, game/endings, game/secrecy

const player: Village = :anqa

pub type Game {
  council: Council,
  needs: [Needs; 5],
  rivals: List<Rival>,
  seat: Size = 0,               // whose turn it is, among the council's speakers
  undo_stack: List<Slot> = [],  // what each of the player's moves replaced this turn, latest last
  pub readonly is_over: Bool = false,
}
  // The computer speaks for each of the player's neighbors, in the order of Village's cases.
  claim @rivals.size == 4 and every i in 0..4 { Int(@rivals[i].village) == i + 1 }

  // Every sealed bridge is supplied by sealed rope alone.
  claim sealing.are_seals_supplied(@council)

  // Any demand that the proud village could keep from an earlier turn can still be met.
  claim every village: Village {
    if village != player { can_keep_demands(@council.board, village) }
  }

  // The moves to undo are the player's own, and there's always the rope to take each back in turn.
  claim can_unwind(@council.board.promises, @undo_stack)

// Deals a game and plays up to the player's first turn. Returns it with its opening text.
pub fn start(seed: u64) -> (Game, Text) {
  claim result.0.is_over or result.0.is_players_turn()
  claim result.0.undo_stack.is_empty()

  var rng = random.new(seed)
  dealt = deal(edit rng)
  var council = Council { costs: dealt.costs }
  rng.shuffle(edit council.speakers)
  var tempers = Temper.all, rivals = List<Rival>()
  rng.shuffle(edit tempers)
  for i, village in player.neighbors() {
    // Stream 0 is the one that dealt the needs, so a village that drew from it would hint at them.
    luck = random.stream(seed, 1 + i)
    rivals.push(Rival(village, tempers[i], dealt.needs[Int(village)], luck))
  }

  var game = Game { council, needs: dealt.needs, rivals }
  opening =
    "{screens.help()}\n\n{screens.round_title(game.council, player)}\n\n{game.play_rivals()}"
  (game, opening)
}

pub fn Game.prompt(self) -> Text { screens.prompt(@council) }

// The only needs that may be shown before the ending.
fn Game.own_needs(self) -> Needs { @needs[Int(player)] }

// Returns none for a blank line.
pub fn Game.answer(edit self, line: Str) -> Text? {
  require not @is_over
  proved require @is_players_turn()
  claim @is_over or @is_players_turn()

  // Each command's rules are in game/, below its code.
  spec asked = understood(line, old @council.costs)
  claim if asked is some(:give(promise)) { give_rules(old self, self, promise, result) }
  claim if asked is some(:withdraw(bridge)) { withdraw_rules(old self, self, bridge, result) }
  claim if asked is some(:undo) { undo_rules(old self, self, result) }
  claim if asked is some(:seal(bridges)) { seal_rules(old self, self, bridges, result) }
  claim if asked is some(:why(bridge)) { why_rules(old self, self, bridge, result) }
  claim if asked is some(:done) { done_rules(old self, self) }
  claim if asked is some(:quit) { quit_rules(old self, self) }

  // `board`, `help`, and a line that's blank or isn't understood, change nothing.
  claim if asked is none | some(:board | :help) { identical(self, old self) }

  // Only `done` lets the neighbors' promises change, and only `give`, `withdraw` and `undo` the
  // player's.
  spec was = (old @council).board
  claim if asked is not some(:done) {
    every other: Village {
      if other != player { @council.board.made_by(other) == was.made_by(other) }
    }
  }

  claim if asked is not some(:give(_) | :withdraw(_) | :undo) {
    @council.board.made_by(player) == was.made_by(player)
  }

  // A sealed promise stays sealed, and only `seal` adds to them.
  claim every promise in was.sealed { @council.board.sealed.has(promise) }
  claim if asked is not some(:seal(_)) { @council.board.sealed == was.sealed }

  command = commands.parse(line, player, @council.costs) catch e { return e.message }
  match try command {
    :give(promise) => @make_move(promise.bridge, promise)
    :withdraw(bridge) => @make_move(bridge, none)
    :undo => @undo()
    :seal(bridges) => @seal(bridges)
    :why(bridge) => @why(bridge)
    :board => @board_screen()
    :help => screens.help()
    :done => @end_turn()
    :quit => @leave()
  }
}

pub spec fn Game.is_players_turn(self) -> Bool { @council.speakers.get(@seat) == player }

// Nothing has changed but the board and the moves to undo, so the player hasn't lost the turn.
spec fn is_same_turn(before: Game, after: Game) -> Bool {
  council = Council { ..before.council, board: after.council.board }
  identical(after, Game { ..before, council, undo_stack: after.undo_stack })
}

// The command that a line gives, if any. Only claims use this.
fn understood(line: Str, costs: Costs) -> commands.Command? {
  commands.parse(line, player, costs) catch _ { none }
}
