// Finds the cheapest way for a village to get bridges built, given what the others have promised.
import ./board { Board, village_total }
import ./council { Council }
import ./promises { Promise, has_no_repeats }
import ./settlement { Settlement }
import ./valley { Bridge, Gift, Village, bridge_sets, neighbors_stock, stock }

// A gift, a price or a gap. None is ever more than the dearest bridge could cost.
pub type Amount = Int where 0 <= it <= neighbors_stock

// Ropes for each bridge, in the order of Bridge's cases.
pub type Ropes = [Amount; 4]

// Giving `gifts` gets the bridges in `bought` built. It's a package if some gift is only worth
// making for the sake of another bridge, so that the gifts have to stand or fall together.
pub data Bargain { gifts: Ropes = [0; 4], bought: List<Bridge> = [], is_package: Bool = false }

// The village has the rope for these gifts, and none of them is for a sealed bridge.
pub spec fn can_give(board: Board, village: Village, gifts: Ropes) -> Bool {
  gifts.sum() <= stock - village_total(board.sealed, village) and every bridge: Bridge {
    if board.is_sealed(bridge) { gifts[Int(bridge)] == 0 }
  }
}

// Returns the bargain that costs the least beside the prices of the bridges that it buys. It tries
// whole sets of bridges, since conditions can make two of them affordable only together. A sealed
// bridge will be built anyway, so it's no part of a bargain.
pub fn best(council: Council, village: Village, prices: Ropes) -> Bargain {
  claim can_give(council.board, village, result.gifts)
  claim every bridge in result.bought { not council.board.is_sealed(bridge) }

  left = council.board.unsealed_stock(village)
  var chosen = Bargain {}, saving = 0

  // The larger sets come later, so they win a tie.
  for bought in bridge_sets() {
    if bought.any(bridge => council.board.is_sealed(bridge)) { continue }
    worth = bought.sum(bridge => prices[Int(bridge)])
    if worth < saving { continue }
    gifts = cheapest(council, village, bought, min(worth - saving, left)) else continue
    is_package = Bridge.all.any(bridge => {
      gifts[Int(bridge)] > if bought.has(bridge) { prices[Int(bridge)] } else { 0 }
    })

    chosen = Bargain { gifts, bought, is_package }
    saving = worth - gifts.sum()
  }

  chosen
}

// Finds gifts within the budget that get all of these bridges built. It fills their gaps, and then
// adds as few ropes as it can to one bridge, in case a neighbor's condition asks for more.
fn cheapest(council: Council, village: Village, bridges: [Bridge], budget: Amount) -> Ropes? {
  require budget <= council.board.unsealed_stock(village)
  proved require every bridge in bridges { not council.board.is_sealed(bridge) }
  claim if result is some(gifts) {
    gifts.sum() <= budget and can_give(council.board, village, gifts)
  }

  var gaps: Ropes = [0; 4]
  for bridge in bridges { gaps[Int(bridge)] = gap(council, village, bridge) }
  open = council.board.open_bridges()
  for extra in 0..=(budget - gaps.sum()) {
    for favored in open {
      var gifts = gaps
      gifts[Int(favored)] += extra
      outcome = outcome_of(council, village, gifts)
      if bridges.all(bridge => outcome.is_built(bridge)) { return gifts }
    }
  }

  none
}

// How many ropes a bridge would lack if all that the village's neighbors offer were called in.
pub fn gap(council: Council, village: Village, bridge: Bridge) -> Amount {
  offered = village.neighbors().sum(neighbor => council.board.ropes(neighbor, bridge))
  max(council.costs[Int(bridge)] - offered, 0)
}

// What would happen if the village made these gifts, with no conditions, in place of its unsealed
// promises.
pub fn outcome_of(council: Council, village: Village, gifts: Ropes) -> Settlement {
  proved require can_give(council.board, village, gifts)

  var imagined = council
  imagined.board.revise(village, as_promises(village, gifts)) catch _ {
    panic("a bargain stays within the stock")
  }

  imagined.settlement()
}

// One promise, with no condition, for each bridge that gets some rope.
pub fn as_promises(village: Village, gifts: Ropes) -> List<Promise> {
  require gifts.sum() <= stock
  claim every promise in result { promise.giver == village and gifts[Int(promise.bridge)] > 0 }
  claim has_no_repeats(result)
  claim village_total(result, village) == gifts.sum()

  var promises = List<Promise>()
  for at, bridge in Bridge.all {
    invariant every promise in promises { promise.giver == village and Int(promise.bridge) < at }
    invariant village_total(promises, village) == gifts[..at].sum()

    ropes = gifts[Int(bridge)]
    if ropes > 0 {
      promises.push(Promise { giver: village, bridge, ropes: Gift(ropes) })
    }
  }

  promises
}
