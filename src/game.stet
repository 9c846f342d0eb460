// One game, from the deal to the ending. It takes the player's lines and returns the replies.
import random
import ./board { Board, NotEnoughRope, Sealed, Slot, apart_from, fits, restored }
import ./commands
import ./council { Council, rounds }
import ./deal { deal }
import ./ending
import ./promises { Promise }
import ./reasons
import ./rivals { Rival, Temper, are_demands_modest, is_within_reach }
import ./screens
import ./sealing
import ./settlement { Settlement, part_is_called }
import ./valley { Bridge, Costs, Needs, Village }

part game/moves, game/undo, game/seals, game/questions
part game/turns, game/neighbors, game/endings, game/secrecy

const player: Village = :anqa

pub type Game {
  council: Council,
  needs: [Needs; 5],
  rivals: List<Rival>,
  seat: Size = 0,               // whose turn it is, among the council's speakers
  undo_stack: List<Slot> = [],  // what each of the player's moves replaced this turn, latest last
  pub readonly is_over: Bool = false,
}
  // The computer speaks for each of the player's neighbors, in the order of Village's cases.
  claim @rivals.size == 4 and every i in 0..4 { Int(@rivals[i].village) == i + 1 }

  // Every sealed bridge is supplied by sealed rope alone.
  claim sealing.are_seals_supplied(@council)

  // A demand that a computer village keeps from an earlier turn can still be met.
  claim every village: Village {
    if village != player { are_demands_modest(@council.board.made_by(village)) }
  }

  // The moves to undo are the player's own, and there's always the rope to take each back in turn.
  claim can_unwind(@council.board.promises, @undo_stack)

pub spec fn Game.is_players_turn(self) -> Bool { @council.speakers.get(@seat) == player }

// Deals a game and plays up to the player's first turn. Returns it with its opening text.
pub fn start(seed: u64) -> (Game, Text) {
  claim result.0.is_over or result.0.is_players_turn()
  claim result.0.undo_stack.is_empty()

  var rng = random.new(seed)
  dealt = deal(edit rng)
  var council = Council { costs: dealt.costs }
  rng.shuffle(edit council.speakers)
  var tempers = Temper.all, rivals = List<Rival>()
  rng.shuffle(edit tempers)
  for i, village in player.neighbors() {
    // Stream 0 is the one that dealt the needs, so a village that drew from it would hint at them.
    luck = random.stream(seed, 1 + i)
    rivals.push(Rival(village, tempers[i], dealt.needs[Int(village)], luck))
  }

  var game = Game { council, needs: dealt.needs, rivals }
  opening =
    "{screens.help()}\n\n{screens.round_title(game.council, player)}\n\n{game.play_rivals()}"
  (game, opening)
}

pub fn Game.prompt(self) -> Text { screens.prompt(@council) }

// The only needs that may be shown before the ending.
fn Game.own_needs(self) -> Needs { @needs[Int(player)] }

// Returns none for a blank line.
pub fn Game.answer(edit self, line: Str) -> Text? {
  require not @is_over
  proved require @is_players_turn()
  claim @is_over or @is_players_turn()

  // Only `done` lets the neighbors' promises change, and only `give`, `withdraw` and `undo` the
  // player's.
  spec asked = understood(line, old @council.costs)
  claim if asked is not some(:done) {
    every other: Village {
      if other != player {
        @council.board.made_by(other) == (old @council).board.made_by(other)
      }
    }
  }

  claim if asked is not some(:give(_) | :withdraw(_) | :undo) {
    @council.board.made_by(player) == (old @council).board.made_by(player)
  }

  // A sealed promise stays sealed, and only `seal` adds to them. That changes no promise.
  claim every promise in (old @council).board.sealed { @council.board.sealed.has(promise) }
  claim if asked is not some(:seal(_)) { @council.board.sealed == (old @council).board.sealed }
  claim if asked is some(:seal(_)) { @council.board.promises == (old @council).board.promises }

  // A seal that's refused changes nothing.
  claim if asked is some(:seal(bridges)) {
    if sealing.is_acceptable(old @council, player, bridges) {
      every bridge in bridges { @council.board.is_sealed(bridge) }
    } else {
      identical(self, old self)
    }
  }

  spec posted = (old @council).board.promises
  spec was = (old @council).settlement()
  claim if asked is some(:give(promise)) { give_rules(old self, self, promise, result) }
  claim if asked is some(:withdraw(bridge)) { withdraw_rules(old self, self, bridge, result) }

  // Nothing but a move is kept for `undo`, and only until the turn ends.
  claim if asked is some(:done) {
    @undo_stack.is_empty()
  } else if asked is not some(:give(_) | :withdraw(_) | :undo) {
    @undo_stack == old @undo_stack
  }

  // `undo` puts back what the latest move replaced and tells what changed, or else changes nothing.
  claim if asked is some(:undo) {
    if (old self).undoable() is some(slot) {
      @council.board.promises == restored(posted, slot)
        and @undo_stack + [slot] == old @undo_stack
        and result == screens.undo_reply(was, @council, player, @own_needs(), slot.bridge)
    } else {
      identical(self, old self)
    }
  }

  // It never denies a move that hasn't been undone, and it names the one that a seal stops it at.
  claim if asked is some(:undo) {
    (result == "Nothing to undo.") == (old @undo_stack).is_empty()
  }

  claim if asked is some(:undo)
      and (old @undo_stack).last() is some(slot)
      and (old self).undoable() is none {
    result == "You can't undo your move for {slot.bridge.title}, which is sealed, or any before it."
  }

  // Neither `seal` nor `undo` leaves the player's unsealed promise on a sealed bridge in silence.
  claim if asked is some(:seal(bridges)) and sealing.is_acceptable(old @council, player, bridges) {
    result is some(reply) and every bridge in bridges {
      screens.tells_of_spare_rope(reply, @council.board, player, bridge)
    }
  }

  claim if asked is some(:undo) and (old self).undoable() is some(slot) {
    result is some(reply)
      and screens.tells_of_spare_rope(reply, @council.board, player, slot.bridge)
  }

  // `why` answers for the bridge that was named, as the board stands.
  claim if asked is some(:why(bridge)) {
    result == reasons.explain((old @council).settlement(), bridge)
  }

  // A line that only asks for something, or is blank or isn't understood, changes nothing.
  claim if asked is none | some(:why(_) | :board | :help) { identical(self, old self) }

  claim if asked is some(:undo | :seal(_)) { is_same_turn(old self, self) }

  command = commands.parse(line, player, @council.costs) catch e { return e.message }
  before = @council.settlement()
  match try command {
    :give(promise) => @make_move(promise.bridge, promise)
    :withdraw(bridge) => @make_move(bridge, none)
    :undo => @undo(before)
    :seal(bridges) => {
      sealing.seal(edit @council, player, bridges) catch e { return screens.seal_refusal(e) }
      screens.seal_reply(@council, player, @own_needs(), bridges)
    }
    :why(bridge) => reasons.explain(before, bridge)
    :board => @board_screen()
    :done => {
      @undo_stack.clear()
      @seat += 1
      @play_rivals()
    }
    :help => screens.help()
    :quit => @leave()
  }
}

// Nothing has changed but the board and the moves to undo, so the player hasn't lost the turn.
spec fn is_same_turn(before: Game, after: Game) -> Bool {
  council = Council { ..before.council, board: after.council.board }
  identical(after, Game { ..before, council, undo_stack: after.undo_stack })
}

// The command that a line gives, if any. Only claims use this.
fn understood(line: Str, costs: Costs) -> commands.Command? {
  commands.parse(line, player, costs) catch _ { none }
}
