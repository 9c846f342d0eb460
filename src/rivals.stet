// How a computer village haggles. It knows its own needs, and of the others only what's public.
import random { Rng }
import ./bargains { Amount, Bargain, Ropes, can_give }
import ./board { Board, open_ropes_are_unsealed, village_total }
import ./council { Council, Round, rounds }
import ./promises { Promise, Term, has_no_repeats }
import ./valley { Bridge, Demand, Needs, Village, stock }

// `opening` and `closing` are the share of a bridge's worth that a village will pay in the first
// and last rounds. `shaving` is how often it tries a rope less. All three are in percent.
pub table Temper | opening: Int | closing: Int | shaving: Int | habit: Str {
  eager          | 50           | 85           | 20           | "likes to offer early, and to count on two neighbors"
  miserly        | 25           | 70           | 80           | "likes to test how little it can give"
  proud          | 40           | 80           | 30           | "hates to carry a village that gives too little"
  shrewd         | 40           | 75           | 40           | "likes to trade its help for the bridge that it wants most"
}

pub type Rival {
  pub readonly village: Village,
  pub readonly temper: Temper,
  needs: Needs,
  rng: Rng,
}

pub fn Rival.new(village: Village, temper: Temper, needs: Needs, take rng: Rng) -> Rival {
  Rival { village, temper, needs, rng }
}

// Returns all the promises that the village wants on the board after its turn, beside its sealed
// ones.
pub fn Rival.speak(edit self, council: Council) -> List<Promise> {
  claim @village == old @village and @temper == old @temper and @needs == old @needs

  // It speaks only for its own village, and within that village's rope.
  claim every promise in result { promise.giver == @village }
  claim has_no_repeats(result)
  claim village_total(council.board.sealed, @village) + village_total(result, @village) <= stock

  // It offers no rope to a sealed bridge, and asks nobody to.
  claim every promise in result { not council.board.is_sealed(promise.bridge) }
  claim every promise in result { asks_nothing_sealed(council, promise) }

  // It asks no named neighbors for more than they could give, even in a demand that it keeps.
  claim if can_keep_demands(council.board, @village) {
    every promise in result {
      every term in promise.terms { is_within_reach(council.board, @village, term) }
    }
  }

  var prices: Ropes = [0; 4]
  for bridge in Bridge.all { prices[Int(bridge)] = @price(bridge, council.round) }
  bargain = bargains.best(council, @village, prices)
  gifts = @offers(council, bargain, prices)
  bargains.as_promises(@village, gifts).map(plain => {
    is_tied = bargain.is_package and bargain.gifts[Int(plain.bridge)] > 0
    awaited: List<Bridge> = if is_tied { bargain.bought } else { [plain.bridge] }
    terms = awaited.map(it => the_rest(council, @village, it, gifts))
    @with_demands(council, Promise { ..plain, terms }, bargain)
  })
}

spec fn asks_nothing_sealed(council: Council, promise: Promise) -> Bool {
  every term in promise.terms {
    if term.bridge is some(bridge) { not council.board.is_sealed(bridge) }
  }
}

// The rule about demands is that the neighbors who are named could give what's asked. Sealed rope
// counts toward a term for rope in all, but is of no use to an open bridge. A village may ask all
// the others for a bridge's rope, however little they have left.
pub spec fn is_within_reach(board: Board, asker: Village, term: Term) -> Bool {
  if term.bridge is none { return term.ropes <= stock * term.neighbors.size }
  term.neighbors == asker.neighbors()
    or term.ropes <= term.neighbors.sum(village => stock - village_total(board.sealed, village))
}

// In the last round, the proud village repeats an earlier demand for rope in all without looking at
// it again (`kept_demand`). So its turn only keeps the rule above if those demands are still within
// reach. They were when it made them, and no seal can change that. Game claims this of every
// computer village, to carry it from one turn to the next.
pub spec fn can_keep_demands(board: Board, village: Village) -> Bool {
  every promise in board.made_by(village) {
    every term in promise.terms {
      if term.bridge is none { is_within_reach(board, village, term) }
    }
  }
}

// Changes a promise's plain, safe condition to suit the village's temper.
fn Rival.with_demands(self, council: Council, take promise: Promise, bargain: Bargain) -> Promise {
  proved require can_give(council.board, @village, bargain.gifts)
  proved require not council.board.is_sealed(promise.bridge)
  claim result == Promise { ..old promise, terms: result.terms }
  claim if asks_nothing_sealed(council, old promise) { asks_nothing_sealed(council, result) }

  // Any term that it adds is within reach.
  claim if can_keep_demands(council.board, @village) {
    every term in result.terms {
      (old promise).terms.has(term) or is_within_reach(council.board, result.giver, term)
    }
  }

  is_last = council.round == rounds
  match @temper {
    :eager => if not is_last and counting_on_two(council, promise, bargain) is some(term) {
      promise.terms = [term]
    }
    :miserly => {}
    :proud => {
      demand = if is_last {
        kept_demand(council, @village)
      } else {
        fair_share(council, @village, bargain)
      }

      if demand is some(term) { promise.terms.push(term) }
    }
    :shrewd => {
      open = council.board.open_bridges()
      favorite =
        open.max_by(bridge => @needs[Int(bridge)]) else panic("the promise's bridge is open")
      is_wanting = promise.bridge != favorite and bargain.bought.is_empty()
      if is_wanting and not is_last and favor(council, promise, favorite) is some(term) {
        promise.terms.push(term)
      }
    }
  }

  promise
}

// Asks the two neighbors who offer most to a bridge to keep it up, or for a rope more if it's
// short. Returns none if they couldn't give that much.
fn counting_on_two(council: Council, promise: Promise, bargain: Bargain) -> Term? {
  claim if result is some(term) { is_within_reach(council.board, promise.giver, term) }

  ranked = promise.giver.neighbors().sorted_by(it => -council.board.ropes(it, promise.bridge))
  pair = Village.all.filter(village => ranked[..2].has(village))
  offered = pair.sum(village => council.board.ropes(village, promise.bridge))
  nudge = if bargain.bought.has(promise.bridge) { 0 } else { 1 }
  ropes = try Demand.of(offered + nudge)
  if ropes > pair.sum(village => council.board.unsealed_stock(village)) { return none }
  Term { neighbors: pair, ropes, bridge: promise.bridge }
}

// Asks the neighbor who gives least in all for half of what the rest give on average. Once there's
// a bargain, only the rope that it would call in counts, so empty promises don't help.
fn fair_share(council: Council, village: Village, bargain: Bargain) -> Term? {
  proved require can_give(council.board, village, bargain.gifts)
  claim if result is some(term) {
    term.bridge is none and is_within_reach(council.board, village, term)
  }

  outcome = bargains.outcome_of(council, village, bargain.gifts)
  given: List<Amount> = Village.all.map(it => if bargain.bought.is_empty() {
    council.board.village_total(it)
  } else {
    outcome.owed(it)
  })

  stingiest = try village.neighbors().min_by(it => given[Int(it)])
  average = stingiest.neighbors().sum(it => given[Int(it)]) / 4
  ropes = try Demand.of(average / 2)
  Term { neighbors: [stingiest], ropes, bridge: none }
}

// The fair share that the village has already asked for, if any. It makes no new demand in the last
// round, when a neighbor may have no turn left in which to meet it. A sealed promise may be from
// an earlier round, and what it asks is met for good.
fn kept_demand(council: Council, village: Village) -> Term? {
  claim if result is some(term) and can_keep_demands(council.board, village) {
    term.bridge is none and is_within_reach(council.board, village, term)
  }

  promise = try council.board.promises.first_where(
    it => it.giver == village and not council.board.sealed.has(it)
  )
  promise.terms.first_where(term => term.bridge is none)
}

// Asks the keenest supporter of the promise's bridge for one more rope to the favorite.
fn favor(council: Council, promise: Promise, favorite: Bridge) -> Term? {
  proved require favorite != promise.bridge
  proved require not council.board.is_sealed(favorite)
    and not council.board.is_sealed(promise.bridge)
  claim if result is some(term) { is_within_reach(council.board, promise.giver, term) }

  keenest = try promise.giver.neighbors().max_by(it => council.board.ropes(it, promise.bridge))
  if council.board.ropes(keenest, promise.bridge) == 0 { return none }

  // It has the rope, since it could move one from the promise's bridge.
  proof open_ropes_are_unsealed(council.board, keenest, promise.bridge, favorite)
  ropes = Demand(council.board.ropes(keenest, favorite) + 1)
  Term { neighbors: [keenest], ropes, bridge: favorite }
}

// The most that the village will pay for a bridge in this round.
fn Rival.price(edit self, bridge: Bridge, round: Round) -> Amount {
  // It gives most ground early, which leaves the later rounds for testing the others.
  left = rounds - round
  share = @temper.closing - (@temper.closing - @temper.opening) * left.pow(3) / (rounds - 1).pow(3)

  // Rounding at random, and capping the early offers, both keep the true need from showing.
  price = (Int(@needs[Int(bridge)]) * share + @rng.below(100)) / 100
  min(price, 4 * round + @rng.below(2))
}

// Adds bids for the bridges that the bargain leaves out, and tries shaving a rope off the rest.
fn Rival.offers(edit self, council: Council, bargain: Bargain, prices: Ropes) -> Ropes {
  proved require can_give(council.board, @village, bargain.gifts)
  claim can_give(council.board, @village, result)

  left = council.board.unsealed_stock(@village)
  var gifts = bargain.gifts
  for bridge in council.board.open_bridges()
      .sorted_by(bridge => -@prospect(council, bridge, prices)) {
    if bargain.bought.has(bridge) or gifts[Int(bridge)] > 0 { continue }
    gifts[Int(bridge)] = min(prices[Int(bridge)], left - gifts.sum())
  }

  // If nobody makes up the difference, there's still a turn in which to put the rope back.
  if council.round < rounds {
    for bridge in council.settlement().built() {
      if bargain.bought.has(bridge)
          and gifts[Int(bridge)] > 0
          and @rng.below(100) < @temper.shaving {
        gifts[Int(bridge)] -= 1
      }
    }
  }

  gifts
}

// Ranks a bid by what the bridge is worth, less how far it would still be from being supplied.
fn Rival.prospect(self, council: Council, bridge: Bridge, prices: Ropes) -> Int {
  Int(@needs[Int(bridge)]) - (bargains.gap(council, @village, bridge) - prices[Int(bridge)])
}

// The term that's met just when the bridge is built.
fn the_rest(council: Council, village: Village, bridge: Bridge, gifts: Ropes) -> Term {
  require gifts.sum() <= stock

  ropes = Demand(council.costs[Int(bridge)] - gifts[Int(bridge)])
  Term { neighbors: village.neighbors(), ropes, bridge }
}
