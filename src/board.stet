// The board on which the villages post their promises.
import ./promises { Promise, has_no_repeats, is_lookup }
import ./valley { Bridge, Village, stock }

pub type Board { pub readonly promises: List<Promise> = [] }
  // No village has promised more rope than it has.
  claim every village: Village { total_promised(@promises, village) <= stock }

  // A village has at most one promise for each bridge.
  claim has_no_repeats(@promises)

// `free` is the most that the village could promise to that bridge.
pub data NotEnoughRope { free: Int }

pub spec fn total_promised(promises: [Promise], village: Village) -> Int {
  promises.sum(promise => if promise.giver == village { promise.ropes } else { 0 })
}

pub fn Board.new() -> Board { Board {} }

pub fn Board.promise(self, giver: Village, bridge: Bridge) -> Promise? {
  claim is_lookup(result, @promises, giver, bridge)

  @promises.first_where(promise => promise.is_for(giver, bridge))
}

// The ropes that a village has promised to a bridge, which is 0 if it has no promise there.
pub fn Board.ropes(self, giver: Village, bridge: Bridge) -> Int {
  @promise(giver, bridge)?.ropes else 0
}

pub fn Board.total(self, giver: Village) -> Int { Bridge.all.sum(bridge => @ropes(giver, bridge)) }

// The ropes that a village hasn't promised to the other bridges.
pub fn Board.free_for(self, giver: Village, bridge: Bridge) -> Int {
  claim result == stock - total_promised(apart_from(@promises, giver, bridge), giver)

  others = @promises.filter(promise => not promise.is_for(giver, bridge))
  stock - others.sum(promise => if promise.giver == giver { promise.ropes } else { 0 })
}

pub spec fn apart_from(promises: [Promise], giver: Village, bridge: Bridge) -> [Promise] {
  promises.filter(promise => promise.giver != giver or promise.bridge != bridge)
}

// Posts a promise, in place of any that its giver had for the same bridge.
pub fn Board.post(edit self, promise: Promise) {
  spec others = apart_from(old @promises, promise.giver, promise.bridge)
  claim fails == (total_promised(others, promise.giver) + promise.ropes > stock)
  claim @promises == if fails { old @promises } else { others + [promise] }
  claim every other: Village {
    if other != promise.giver { @made_by(other) == (old self).made_by(other) }
  }

  free = @free_for(promise.giver, promise.bridge)
  if promise.ropes > free { fail NotEnoughRope { free } }
  @withdraw(promise.giver, promise.bridge)
  @promises.push(promise)
}

pub fn Board.withdraw(edit self, giver: Village, bridge: Bridge) {
  claim @promises == apart_from(old @promises, giver, bridge)
  claim every other: Village {
    if other != giver { @made_by(other) == (old self).made_by(other) }
  }

  proof others_are_kept(@promises, giver, bridge)
  @promises.retain(promise => not promise.is_for(giver, bridge))
}

// Replaces all of one village's promises.
pub fn Board.revise(edit self, giver: Village, promises: [Promise]) {
  require promises.all(promise => promise.giver == giver)
  proved require has_no_repeats(promises)

  // It's refused just when the new promises come to more rope than the village has.
  claim fails == (total_promised(promises, giver) > stock)

  // The village ends up with the promises that it asked for, and the others keep theirs.
  claim @promises == if fails { old @promises } else { not_from(old @promises, giver) + promises }
  claim if succeeds { @made_by(giver) == promises }
  claim every other: Village {
    if other != giver { @made_by(other) == (old self).made_by(other) }
  }

  var revised = Board { promises: @promises.filter(promise => promise.giver != giver) }
  for at, promise in promises {
    invariant revised.promises == not_from(@promises, giver) + promises[..at]

    // The promises so far never come to more than all of them do.
    prove apart_from(revised.promises, giver, promise.bridge) == revised.promises
    prove total_promised(revised.promises, giver) == total_promised(promises[..at], giver)
    prove total_promised(promises[..at], giver) + promise.ropes <= total_promised(promises, giver)
    revised.post(promise)
  }

  self = revised
}

spec fn not_from(promises: [Promise], giver: Village) -> [Promise] {
  promises.filter(promise => promise.giver != giver)
}

pub spec fn Board.made_by(self, giver: Village) -> [Promise] {
  @promises.filter(promise => promise.giver == giver)
}

proof fn others_are_kept(promises: [Promise], giver: Village, bridge: Bridge) {
  claim every other: Village {
    if other != giver {
      apart_from(promises, giver, bridge).filter(promise => promise.giver == other)
        == promises.filter(promise => promise.giver == other)
    }
  }

  if promises.size > 0 {
    others_are_kept(promises[..promises.size - 1], giver, bridge)
  }
}
