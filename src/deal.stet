// Deals the villages' hidden needs and the bridges' costs.
import random { Rng }
import ./valley { Bridge, Cost, Costs, Needs }

// Every village starts from these needs, so none has more to gain than another.
const usual_needs: Needs = [14, 9, 5, 2]

// A bridge takes this share of all the trade that it would bring, in percent.
const lowest_cost = 56
const highest_cost = 66

// `needs` is in the order of Village's cases.
pub data Deal { needs: [Needs; 5], costs: Costs }

// The shares are written out again here, so that a slip in the constants is caught.
spec fn is_fair_cost(cost: Int, trade: Int) -> Bool { trade * 56 / 100 <= cost <= trade * 66 / 100 }

pub fn deal(edit rng: Rng) -> Deal {
  claim every own in result.needs { own.sum() == 30 }
  claim every i in 0..4 {
    is_fair_cost(result.costs[i], result.needs.sum(own => Int(own[i])))
  }

  loop {
    var needs = [usual_needs; 5]
    for edit own in needs { own = draw_needs(edit rng) }
    if draw_costs(edit rng, needs) is some(costs) { return Deal { needs, costs } }
  }
}

fn draw_needs(edit rng: Rng) -> Needs {
  claim result.sum() == 30

  var needs = usual_needs
  for _ in 0..4 {
    from = rng.below(needs.size)
    if needs[from] == 0 { continue }
    needs[from] -= 1
    needs[rng.below(needs.size)] += 1
  }

  rng.shuffle(edit needs)
  needs
}

// Returns none if some bridge is wanted so little that one village could build it alone.
fn draw_costs(edit rng: Rng, needs: [Needs; 5]) -> Costs? {
  claim if result is some(costs) {
    every i in 0..4 { is_fair_cost(costs[i], needs.sum(own => Int(own[i]))) }
  }

  var costs: Costs = [20; 4]
  for bridge in Bridge.all {
    trade = needs.sum(own => Int(own[Int(bridge)]))
    costs[Int(bridge)] = try Cost.of(trade * rng.between(lowest_cost, highest_cost) / 100)
  }

  costs
}

test "every village has as much to gain, and every bridge is worth building" (seed: u32) {
  var rng = random.new(seed)
  dealt = deal(edit rng)
  expect dealt.needs.all(own => own.sum(need => Int(need)) == 30)
  for i, cost in dealt.costs { expect cost < dealt.needs.sum(own => Int(own[i])) }
}

test "costs run all the way from 56% to 66% of the trade, and no further" {
  // Each bridge would bring 95, so its cost is from 53.2 to 62.7, rounded down.
  var rng = random.new(1), costs = Set<Int>()
  for _ in 0..100 {
    for cost in (draw_costs(edit rng, [[19; 4]; 5]) else panic("these bridges are wanted")) {
      costs.add(cost)
    }
  }

  expect costs.keys().sorted() == [53, 54, 55, 56, 57, 58, 59, 60, 61, 62]
}

test "a valley is dealt again if one village could build a bridge alone" (seed: u32) {
  var rng = random.new(seed)
  expect draw_costs(edit rng, [[9, 8, 8, 5]; 5]) is none
}
