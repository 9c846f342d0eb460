// How a computer village haggles. It knows its own needs, and of the others only what's public.
import random { Rng }
import ./bargains { Bargain, Ropes }
import ./council { Council, Round, rounds }
import ./promises { Promise, Term }
import ./valley { Bridge, Demand, Gift, Needs, Village, stock }

// The share of a bridge's worth that a village will pay, in percent, in the first and last rounds.
const opening_share = 35
const closing_share = 75

pub type Rival { pub readonly village: Village, needs: Needs, rng: Rng }

pub fn Rival.new(village: Village, needs: Needs, take rng: Rng) -> Rival {
  Rival { village, needs, rng }
}

// Returns all the promises that the village wants on the board after its turn.
pub fn Rival.speak(edit self, council: Council) -> List<Promise> {
  var prices: Ropes = [0; 4]
  for bridge in Bridge.all { prices[Int(bridge)] = @price(bridge, council.round) }
  bargain = bargains.best(council, @village, prices)
  gifts = @offers(council, bargain, prices)
  Bridge.all.filter_map(bridge => {
    ropes = try Gift.of(gifts[Int(bridge)])
    is_tied = bargain.is_package and bargain.gifts[Int(bridge)] > 0
    awaited: List<Bridge> = if is_tied { bargain.bought } else { [bridge] }
    terms = awaited.map(it => the_rest(council, @village, it, gifts))
    Promise { giver: @village, bridge, ropes, terms }
  })
}

// The most that the village will pay for a bridge in this round.
fn Rival.price(edit self, bridge: Bridge, round: Round) -> Int {
  share = opening_share + (closing_share - opening_share) * (round - 1) / (rounds - 1)

  // Rounding at random, and capping the early offers, both keep the true need from showing.
  price = (Int(@needs[Int(bridge)]) * share + @rng.below(100)) / 100
  min(price, 2 * round + @rng.below(3))
}

// Adds bids for the bridges that the bargain leaves out, and tries shaving a rope off the rest.
fn Rival.offers(edit self, council: Council, bargain: Bargain, prices: Ropes) -> Ropes {
  var gifts = bargain.gifts
  for bridge in Bridge.all.sorted_by(bridge => -@prospect(council, bridge, prices)) {
    if bargain.bought.has(bridge) or gifts[Int(bridge)] > 0 { continue }
    gifts[Int(bridge)] = min(prices[Int(bridge)], stock - gifts.sum())
  }

  // If nobody makes up the difference, there's still a turn in which to put the rope back.
  if council.round < rounds {
    for bridge in bargain.bought {
      if gifts[Int(bridge)] > 0 and @rng.chance(0.4) { gifts[Int(bridge)] -= 1 }
    }
  }

  gifts
}

// Ranks a bid by what the bridge is worth, less how far it would still be from being supplied.
fn Rival.prospect(self, council: Council, bridge: Bridge, prices: Ropes) -> Int {
  offered = council.board.promises
    .filter(promise => promise.bridge == bridge and promise.giver != @village)
    .sum(promise => promise.ropes)
  Int(@needs[Int(bridge)]) - (council.costs[Int(bridge)] - offered - prices[Int(bridge)])
}

// The term that's met just when the bridge is built.
fn the_rest(council: Council, village: Village, bridge: Bridge, gifts: Ropes) -> Term {
  ropes = Demand(council.costs[Int(bridge)] - gifts[Int(bridge)])
  Term { neighbors: village.neighbors(), ropes, bridge }
}
