// The board on which the villages post their promises.
import ./parts { filter_keeps_part, is_part, narrower_filter_wins, part_of_part }
import ./promises { Promise, has_no_repeats, is_lookup, stands_alone, those_called_in }
import ./valley { Bridge, Village, stock }

// `sealed` is those of the promises that are final.
pub type Board {
  pub readonly promises: List<Promise> = [],
  pub readonly sealed: List<Promise> = [],
}
  // No village has promised more rope than it has.
  claim every village: Village { village_total(@promises, village) <= stock }

  // A village has at most one promise for each bridge.
  claim has_no_repeats(@promises)

  // Every sealed promise is on the board, and other sealed promises meet its condition.
  claim is_part(@sealed, @promises)
  claim stands_alone(@sealed)

// `free` is the most that the village could promise to that bridge.
pub data NotEnoughRope { free: Int }

pub data Sealed { bridge: Bridge }

// A village's promise for a bridge, if it has one, and that promise's place among the board's. The
// place matters because `why` gives its reasons in that order.
pub data Slot { giver: Village, bridge: Bridge, promise: Promise? = none, at: Size = 0 }

// The ropes that one village promises, to all the bridges.
pub spec fn village_total(promises: [Promise], village: Village) -> Int {
  promises.sum(promise => if promise.giver == village { promise.ropes } else { 0 })
}

// The ropes that one bridge is promised, by all the villages.
pub spec fn bridge_total(promises: [Promise], bridge: Bridge) -> Int {
  promises.sum(promise => if promise.bridge == bridge { promise.ropes } else { 0 })
}

// The ropes that one village promises to one bridge.
spec fn village_bridge_total(promises: [Promise], giver: Village, bridge: Bridge) -> Int {
  promises.sum(promise => if promise.is_for(giver, bridge) { promise.ropes } else { 0 })
}

pub fn Board.new() -> Board { Board {} }

pub fn Board.promise(self, giver: Village, bridge: Bridge) -> Promise? {
  claim is_lookup(result, @promises, giver, bridge)

  @promises.first_where(promise => promise.is_for(giver, bridge))
}

// The ropes that a village has promised to a bridge, which is 0 if it has no promise there.
pub fn Board.ropes(self, giver: Village, bridge: Bridge) -> Int {
  claim result <= village_bridge_total(@promises, giver, bridge)

  @promise(giver, bridge)?.ropes else 0
}

pub fn Board.village_total(self, giver: Village) -> Int {
  claim result <= stock

  proof bridges_share_the_total(@promises, giver)
  Bridge.all.sum(bridge => @ropes(giver, bridge))
}

pub fn Board.is_sealed(self, bridge: Bridge) -> Bool {
  @sealed.any(promise => promise.bridge == bridge)
}

// The bridges that aren't sealed.
pub fn Board.open_bridges(self) -> List<Bridge> {
  claim every bridge: Bridge { result.has(bridge) == not @is_sealed(bridge) }

  Bridge.all.filter(bridge => not @is_sealed(bridge))
}

pub fn Board.sealed_promise(self, giver: Village, bridge: Bridge) -> Promise? {
  claim is_lookup(result, @sealed, giver, bridge)

  @sealed.first_where(promise => promise.is_for(giver, bridge))
}

pub fn Board.sealed_ropes(self, bridge: Bridge) -> Int {
  claim result == bridge_total(@sealed, bridge)

  @sealed.sum(promise => if promise.bridge == bridge { promise.ropes } else { 0 })
}

// The ropes that a village can still haggle with.
pub fn Board.unsealed_stock(self, giver: Village) -> Int {
  claim result == stock - village_total(@sealed, giver)
  claim 0 <= result <= stock

  stock - @sealed.sum(promise => if promise.giver == giver { promise.ropes } else { 0 })
}

// The ropes that a village hasn't promised to the other bridges.
pub fn Board.free_for(self, giver: Village, bridge: Bridge) -> Int {
  claim result == stock - village_total(apart_from(@promises, giver, bridge), giver)

  others = @promises.filter(promise => not promise.is_for(giver, bridge))
  stock - others.sum(promise => if promise.giver == giver { promise.ropes } else { 0 })
}

pub spec fn apart_from(promises: [Promise], giver: Village, bridge: Bridge) -> [Promise] {
  promises.filter(promise => promise.giver != giver or promise.bridge != bridge)
}

// Posts a promise, in place of any that its giver had for the same bridge.
pub fn Board.post(edit self, promise: Promise) {
  spec others = apart_from(old @promises, promise.giver, promise.bridge)
  spec is_short = village_total(others, promise.giver) + promise.ropes > stock
  claim fails == ((old self).is_sealed(promise.bridge) or is_short)
  claim @promises == if fails { old @promises } else { others + [promise] }
  claim @sealed == old @sealed
  claim every other: Village {
    if other != promise.giver { @made_by(other) == (old self).made_by(other) }
  }

  if @is_sealed(promise.bridge) { fail Sealed { bridge: promise.bridge } }
  free = @free_for(promise.giver, promise.bridge)
  if promise.ropes > free { fail NotEnoughRope { free } }
  @withdraw(promise.giver, promise.bridge)
  @promises.push(promise)
}

pub fn Board.withdraw(edit self, giver: Village, bridge: Bridge) {
  claim fails == ((old self).sealed_promise(giver, bridge) is not none)
  claim @promises == if fails { old @promises } else { apart_from(old @promises, giver, bridge) }
  claim @sealed == old @sealed
  claim every other: Village {
    if other != giver { @made_by(other) == (old self).made_by(other) }
  }

  if @sealed_promise(giver, bridge) is not none { fail Sealed { bridge } }
  proof others_are_kept(@promises, giver, bridge)
  proof filter_keeps_part(@sealed, @promises, promise => not promise.is_for(giver, bridge))
  @promises.retain(promise => not promise.is_for(giver, bridge))
}

pub fn Board.slot(self, giver: Village, bridge: Bridge) -> Slot {
  claim result.giver == giver and result.bridge == bridge
  claim is_lookup(result.promise, @promises, giver, bridge)
  claim fits(@promises, result) and restored(@promises, result) == @promises

  at = @promises.find_where(it => it.is_for(giver, bridge)) else return Slot { giver, bridge }
  proof only_one_is_left_out(@promises, at)
  Slot { giver, bridge, promise: @promises[at], at }
}

// The slot's place is still there, and its giver has the rope.
pub spec fn fits(promises: [Promise], slot: Slot) -> Bool {
  others = apart_from(promises, slot.giver, slot.bridge)
  promise = slot.promise else return true
  promise.giver == slot.giver
    and promise.bridge == slot.bridge
    and slot.at <= others.size
    and village_total(others, slot.giver) + promise.ropes <= stock
}

pub spec fn restored(promises: [Promise], slot: Slot) -> [Promise] {
  others = apart_from(promises, slot.giver, slot.bridge)
  promise = slot.promise else return others
  if slot.at > others.size { others } else { others[..slot.at] + [promise] + others[slot.at..] }
}

// Puts a slot back as it was. Any later changes to the other slots have to be taken back first.
pub fn Board.restore(edit self, slot: Slot) {
  proved require fits(@promises, slot)
  claim fails == ((old self).sealed_promise(slot.giver, slot.bridge) is not none)
  claim @promises == if fails { old @promises } else { restored(old @promises, slot) }
  claim @sealed == old @sealed
  claim every other: Village {
    if other != slot.giver { @made_by(other) == (old self).made_by(other) }
  }

  @withdraw(slot.giver, slot.bridge)
  promise = slot.promise else return
  @promises.insert(slot.at, promise)
}

// Replaces all of one village's promises but the sealed ones.
pub fn Board.revise(edit self, giver: Village, promises: [Promise]) {
  require promises.all(promise => promise.giver == giver)
  proved require has_no_repeats(promises)
  proved require every promise in promises { not @is_sealed(promise.bridge) }

  // It's refused just when the new promises come to more rope than the village has left.
  claim fails == (village_total(old @sealed, giver) + village_total(promises, giver) > stock)

  // The village ends up with its sealed promises and those that it asked for, and the others keep
  // theirs.
  claim @promises == if fails { old @promises } else { (old self).kept_from(giver) + promises }
  claim @sealed == old @sealed
  claim if succeeds { @made_by(giver) == @sealed_by(giver) + promises }
  claim every other: Village {
    if other != giver { @made_by(other) == (old self).made_by(other) }
  }

  kept = @promises.filter(promise => promise.giver != giver or @sealed.has(promise))
  proof revision_keeps(self, giver)
  var revised = Board { promises: kept, sealed: @sealed }
  for at, promise in promises {
    invariant revised.promises == @kept_from(giver) + promises[..at]

    // The promises so far never come to more than all of them do.
    prove apart_from(revised.promises, giver, promise.bridge) == revised.promises
    prove village_total(promises[..at], giver) + promise.ropes <= village_total(promises, giver)
    revised.post(promise)
  }

  proof filter_all(promises, it => it.giver == giver)
  self = revised
}

// Seals all that would be called in on a board with only these bridges' promises and those that
// are sealed already. It checks nothing, and would seal a bridge that falls short or a deal that
// the player has no part in. To seal a deal in a game, call `sealing.seal`, which refuses those.
pub fn Board.seal(edit self, bridges: [Bridge]) {
  claim @promises == old @promises
  claim every promise in old @sealed { @sealed.has(promise) }
  claim every promise in @sealed { bridges.has(promise.bridge) or (old @sealed).has(promise) }
  claim every bridge: Bridge {
    bridge_total(old @sealed, bridge) <= bridge_total(@sealed, bridge)
  }

  imagined = @promises.filter(promise => bridges.has(promise.bridge) or @sealed.has(promise))
  called = those_called_in(imagined)

  // What was sealed stands alone on the imagined board too, so it's called in there.
  proof filter_keeps_part(
    @sealed,
    @promises,
    promise => bridges.has(promise.bridge) or @sealed.has(promise),
  )
  proof part_of_part(called, imagined, @promises)

  @sealed = called
}

// The promises that a village's revision leaves alone.
spec fn Board.kept_from(self, giver: Village) -> [Promise] {
  @promises.filter(promise => promise.giver != giver or @sealed.has(promise))
}

pub spec fn Board.sealed_by(self, giver: Village) -> [Promise] {
  @sealed.filter(promise => promise.giver == giver)
}

pub spec fn Board.made_by(self, giver: Village) -> [Promise] {
  @promises.filter(promise => promise.giver == giver)
}

// Taking down one village's promise leaves every other village's as they were. `Board.withdraw`
// needs this.
proof fn others_are_kept(promises: [Promise], giver: Village, bridge: Bridge) {
  claim every other: Village {
    if other != giver {
      apart_from(promises, giver, bridge).filter(promise => promise.giver == other)
        == promises.filter(promise => promise.giver == other)
    }
  }

  if promises.size > 0 {
    others_are_kept(promises[..promises.size - 1], giver, bridge)
  }
}

// With no repeats, leaving out a promise's slot leaves out just that promise. `Board.slot` needs
// this to show that putting it back in its place gives the same list.
proof fn only_one_is_left_out(promises: [Promise], at: Size) {
  require has_no_repeats(promises), at < promises.size
  claim apart_from(promises, promises[at].giver, promises[at].bridge)
    == promises[..at] + promises[at + 1..]
}

// A revision starts from all the sealed promises and all the other villages' promises, and from no
// more of the giver's own. `Board.revise` needs this to make a Board of them, and to count the rope
// that's left.
proof fn revision_keeps(board: Board, giver: Village) {
  spec kept = board.kept_from(giver)
  claim is_part(board.sealed, kept)
  claim kept.filter(promise => promise.giver == giver) == board.sealed_by(giver)
  claim village_total(kept, giver) == village_total(board.sealed, giver)
  claim every other: Village {
    if other != giver {
      kept.filter(promise => promise.giver == other) == board.made_by(other)
    }
  }

  filter_keeps_part(
    board.sealed,
    board.promises,
    promise => promise.giver != giver or board.sealed.has(promise),
  )
  own_are_sealed(board.promises, board.sealed, giver)
  prove every other: Village {
    if other != giver {
      kept.filter(promise => promise.giver == other) == board.made_by(other)
    }
  } by {
    narrower_filter_wins(
      board.promises,
      promise => promise.giver != giver or board.sealed.has(promise),
      promise => promise.giver == other,
    )
  }
}

// The giver's promises that a revision keeps are just its sealed ones. This is the induction for
// `revision_keeps`.
proof fn own_are_sealed(promises: [Promise], sealed: [Promise], giver: Village) {
  spec kept = promises.filter(promise => promise.giver != giver or sealed.has(promise))
  spec found = promises.filter(promise => sealed.has(promise))
  claim kept.filter(promise => promise.giver == giver)
    == found.filter(promise => promise.giver == giver)
  claim village_total(kept, giver) == village_total(found, giver)

  if promises.size > 0 { own_are_sealed(promises[..promises.size - 1], sealed, giver) }
}

// What a village has promised to two open bridges comes out of its unsealed rope. `rivals.favor`
// needs this to show that the neighbor could give what it's asked.
pub proof fn open_ropes_are_unsealed(board: Board, giver: Village, one: Bridge, other: Bridge) {
  require one != other, not board.is_sealed(one), not board.is_sealed(other)
  claim board.ropes(giver, one) + board.ropes(giver, other) <= board.unsealed_stock(giver)

  open_ropes_fit(board.promises, board.sealed, giver, one, other)
}

// A village's promises for two bridges with nothing sealed are among its unsealed ones. This is the
// induction for `open_ropes_are_unsealed`.
proof fn open_ropes_fit(
  promises: [Promise],
  sealed: [Promise],
  giver: Village,
  one: Bridge,
  other: Bridge,
) {
  require one != other, every it in sealed { it.bridge != one and it.bridge != other }

  spec found = promises.filter(promise => sealed.has(promise))
  claim village_bridge_total(promises, giver, one) + village_bridge_total(promises, giver, other)
    <= village_total(promises, giver) - village_total(found, giver)

  if promises.size > 0 {
    open_ropes_fit(promises[..promises.size - 1], sealed, giver, one, other)
  }
}

// What a village promises to each of the four bridges adds up to all that it promises.
// `Board.village_total` needs this to show that its sum is within the stock.
proof fn bridges_share_the_total(promises: [Promise], giver: Village) {
  claim Bridge.all.sum(it => village_bridge_total(promises, giver, it))
    == village_total(promises, giver)

  if promises.size > 0 {
    bridges_share_the_total(promises[..promises.size - 1], giver)
  }
}
