// Finds the cheapest way for a village to get bridges built, given what the others have promised.
import ./council { Council }
import ./promises { Promise }
import ./settlement { Settlement }
import ./valley { Bridge, Gift, Village, stock }

// Ropes for each bridge, in the order of Bridge's cases.
pub type Ropes = [Int; 4]

// Giving `gifts` gets the bridges in `bought` built. It's a package if one of them is only built
// for the sake of a gift to another bridge, so that the gifts have to stand or fall together.
pub data Bargain { gifts: Ropes = [0; 4], bought: List<Bridge> = [], is_package: Bool = false }

// Takes each bridge that can be had for its price or less, starting with the highest price.
pub fn best(council: Council, village: Village, prices: Ropes) -> Bargain {
  var bargain = Bargain {}
  for bridge in Bridge.all.sorted_by(bridge => -prices[Int(bridge)]) {
    budget = min(prices[Int(bridge)], stock - bargain.gifts.sum())
    if cheapest(council, village, bargain, bridge, budget) is some(wider) { bargain = wider }
  }

  bargain
}

// Adds a bridge to a bargain, for as few more ropes as will do. Some of them may go to one other
// bridge, if a neighbor's condition asks for that.
fn cheapest(
  council: Council,
  village: Village,
  bargain: Bargain,
  bridge: Bridge,
  budget: Int,
) -> Bargain? {
  offered = outcome_of(council, village, bargain.gifts).offered(bridge)
  gap = max(council.costs[Int(bridge)] - offered, 0)
  for total in gap..=budget {
    for aside in 0..=(total - gap) {
      for other in Bridge.all {
        if (other == bridge) != (aside == 0) { continue }
        var gifts = bargain.gifts
        gifts[Int(bridge)] += total - aside
        gifts[Int(other)] += aside
        if outcome_of(council, village, gifts).is_built(bridge) {
          is_package = bargain.is_package or aside > 0
          return Bargain { gifts, bought: bargain.bought + [bridge], is_package }
        }
      }
    }
  }

  none
}

// What would happen if the village made these gifts, with no conditions, in place of its promises.
fn outcome_of(council: Council, village: Village, gifts: Ropes) -> Settlement {
  var promises = List<Promise>(), imagined = council
  for bridge in Bridge.all {
    ropes = gifts[Int(bridge)]
    if ropes > 0 {
      promises.push(Promise { giver: village, bridge, ropes: Gift(ropes) })
    }
  }

  imagined.board.revise(village, promises) catch _ { panic("a bargain stays within the stock") }
  imagined.settlement()
}
