// What comes of a board: who owes what, which bridges are built, and who wins.
import ./board { Board, bridge_total, village_total }
import ./parts { is_part }
import ./promises {
  Promise, Term, call_in, has_no_repeats, holds_together, is_lookup, is_supported, leaves_none_out,
  met_promise_is_chosen, part_is_chosen, stands_alone, support,
}
import ./valley { Bridge, Costs, Needs, Village, stock }

// `called` says which of the promises are called in.
pub type Settlement {
  pub readonly promises: List<Promise>,
  pub readonly called: List<Bool>,
  pub readonly costs: Costs,
}
  claim holds_together(@promises, @called)
  claim leaves_none_out(@promises, @called)
  claim every village: Village { village_total(@promises, village) <= stock }
  claim has_no_repeats(@promises)

pub fn settle(board: Board, costs: Costs) -> Settlement {
  claim result.promises == board.promises and result.costs == costs

  Settlement { promises: board.promises, called: call_in(board.promises), costs }
}

pub fn Settlement.promise(self, giver: Village, bridge: Bridge) -> Promise? {
  claim is_lookup(result, @promises, giver, bridge)

  @promises.first_where(promise => promise.is_for(giver, bridge))
}

pub fn Settlement.is_called(self, giver: Village, bridge: Bridge) -> Bool {
  // It's true just if the village has a promise for that bridge among those that are called in.
  claim result == any i in 0..@promises.size {
    @called[i] and @promises[i].giver == giver and @promises[i].bridge == bridge
  }

  // A promise is never said to be waiting if its condition is met, or called in if it isn't.
  claim every promise in @promises {
    if promise.giver == giver and promise.bridge == bridge {
      result == is_supported(promise, @promises, @called)
    }
  }

  at = @promises.find_where(promise => promise.is_for(giver, bridge)) else return false
  proof met_promise_is_chosen(@promises, @called, at)
  @called[at]
}

// The ropes that are promised to a bridge, whether or not they're called in.
pub fn Settlement.offered(self, bridge: Bridge) -> Int {
  @promises.sum(promise => if promise.bridge == bridge { promise.ropes } else { 0 })
}

// Adds up the ropes of the promises that are called in and pass a test.
spec fn Settlement.ropes_called(self, count: Int, counts: fn(Promise) -> Bool) -> Int {
  range_list(0, count).sum(i => {
    is_called = @called.get(i) == true
    if is_called and @promises.get(i) is some(it) and counts(it) { it.ropes } else { 0 }
  })
}

// The ropes that a village has to weave, even for bridges that aren't built.
pub fn Settlement.owed(self, village: Village) -> Int {
  claim result == @ropes_called(@promises.size, promise => promise.giver == village)
  claim 0 <= result <= stock

  var total = 0
  for i, promise in @promises {
    invariant 0 <= total <= village_total(@promises[..i], village)

    if @called[i] and promise.giver == village { total += promise.ropes }
  }

  total
}

pub fn Settlement.supplied(self, bridge: Bridge) -> Int {
  claim result == @ropes_called(@promises.size, promise => promise.bridge == bridge)

  var total = 0
  for i, promise in @promises {
    if @called[i] and promise.bridge == bridge { total += promise.ropes }
  }

  total
}

pub fn Settlement.cost(self, bridge: Bridge) -> Int { @costs[Int(bridge)] }

pub fn Settlement.is_built(self, bridge: Bridge) -> Bool {
  claim result
    == (@ropes_called(@promises.size, promise => promise.bridge == bridge) >= @costs[Int(bridge)])

  @supplied(bridge) >= @cost(bridge)
}

pub fn Settlement.built(self) -> List<Bridge> {
  claim every bridge: Bridge { result.has(bridge) == @is_built(bridge) }

  Bridge.all.filter(bridge => @is_built(bridge))
}

// A village that asks its neighbors for the rest of a bridge never pays for one that isn't built.
pub proof fn asking_for_the_rest_is_safe(outcome: Settlement, at: Size, term: Term) {
  require at < outcome.promises.size and outcome.promises[at].terms.has(term)

  spec promise = outcome.promises[at]

  require term.bridge == promise.bridge
  require term.ropes + promise.ropes >= outcome.costs[Int(promise.bridge)]

  claim if outcome.called[at] { outcome.is_built(promise.bridge) }

  support_is_supplied(outcome, at, term, outcome.promises.size)
}

// A bridge gets all the rope that supports one of its promises, as well as that promise's own.
proof fn support_is_supplied(outcome: Settlement, at: Size, term: Term, count: Int) {
  require at < outcome.promises.size and 0 <= count <= outcome.promises.size

  spec promise = outcome.promises[at]

  require term.bridge == promise.bridge
  decreases count

  spec own = if at < count and outcome.called[at] { promise.ropes } else { 0 }
  claim support(outcome.promises, outcome.called, promise.giver, term, count) + own
    <= outcome.ropes_called(count, it => it.bridge == promise.bridge)

  if count > 0 { support_is_supplied(outcome, at, term, count - 1) }
}

// Promises that stand alone are called in, and their bridges get all of their rope.
pub proof fn part_is_called(outcome: Settlement, part: [Promise]) {
  require is_part(part, outcome.promises), stands_alone(part)
  claim every promise in part { outcome.is_called(promise.giver, promise.bridge) }
  claim every bridge: Bridge { bridge_total(part, bridge) <= outcome.supplied(bridge) }

  part_is_chosen(outcome.promises, outcome.called, part)
}

pub fn Settlement.trade(self, needs: Needs) -> Int {
  Bridge.all.sum(bridge => if @is_built(bridge) { Int(needs[Int(bridge)]) } else { 0 })
}

// From losing every rope for nothing, to the most that any four needs could add up to.
pub type Score = Int where -stock <= it <= 4 * 255

pub fn Settlement.score(self, village: Village, needs: Needs) -> Score {
  claim result
    == Int(@is_built(:salt)) * needs[0]
      + Int(@is_built(:wool)) * needs[1]
      + Int(@is_built(:maize)) * needs[2]
      + Int(@is_built(:tin)) * needs[3]
      - @owed(village)

  @trade(needs) - @owed(village)
}

// Every village's score. Both it and `needs` are in the order of Village's cases.
pub fn Settlement.scores(self, needs: [Needs; 5]) -> [Score; 5] {
  var scores: [Score; 5] = [0; 5]
  for village in Village.all { scores[Int(village)] = @score(village, needs[Int(village)]) }

  scores
}

pub fn Settlement.winners(self, needs: [Needs; 5]) -> List<Village> {
  // There's a winner just when a bridge is built.
  claim result.is_empty() == every bridge: Bridge { not @is_built(bridge) }

  // Then the winners are the villages that no other outscores.
  claim if not result.is_empty() {
    every village: Village {
      result.has(village) == every other: Village {
        @score(other, needs[Int(other)]) <= @score(village, needs[Int(village)])
      }
    }
  }

  if @built().is_empty() { [] } else { leaders(@scores(needs)) }
}

// The villages with the best score. `scores` is in the order of Village's cases.
fn leaders(scores: [Score; 5]) -> List<Village> {
  claim every village: Village {
    result.has(village) == every score in scores { score <= scores[Int(village)] }
  }

  Village.all.filter(village => scores.all(score => score <= scores[Int(village)]))
}
