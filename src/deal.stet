// Deals the villages' hidden needs and the bridges' costs.
import random { Rng }
import ./valley { Bridge, Cost, Costs, Needs }

// Every village starts from these needs, so none has more to gain than another.
const usual_needs: Needs = [14, 9, 5, 2]

// A bridge takes this share of all the trade that it would bring, in percent.
const lowest_cost = 56
const highest_cost = 66

// `needs` is in the order of Village's cases.
pub data Deal { needs: [Needs; 5], costs: Costs }

// The shares are written out again here, so that a slip in the constants is caught.
spec fn is_fair_cost(cost: Int, trade: Int) -> Bool { trade * 56 / 100 <= cost <= trade * 66 / 100 }

pub fn deal(edit rng: Rng) -> Deal {
  claim every own in result.needs { own.sum() == 30 }
  claim every i in 0..4 {
    is_fair_cost(result.costs[i], result.needs.sum(own => Int(own[i])))
  }

  loop {
    var needs = [usual_needs; 5]
    for edit own in needs { own = draw_needs(edit rng) }
    if draw_costs(edit rng, needs) is some(costs) { return Deal { needs, costs } }
  }
}

fn draw_needs(edit rng: Rng) -> Needs {
  claim result.sum() == 30

  var needs = usual_needs
  for _ in 0..4 {
    from = rng.below(needs.size)
    if needs[from] == 0 { continue }
    needs[from] -= 1
    needs[rng.below(needs.size)] += 1
  }

  rng.shuffle(edit needs)
  needs
}

// Returns none if some bridge is wanted so little that one village could build it alone.
fn draw_costs(edit rng: Rng, needs: [Needs; 5]) -> Costs? {
  claim if result is some(costs) {
    every i in 0..4 { is_fair_cost(costs[i], needs.sum(own => Int(own[i]))) }
  }

  var costs: Costs = [20; 4]
  for bridge in Bridge.all {
    trade = needs.sum(own => Int(own[Int(bridge)]))
    costs[Int(bridge)] = try Cost.of(trade * rng.between(lowest_cost, highest_cost) / 100)
  }

  costs
}
