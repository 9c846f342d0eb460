test "every village has as much to gain, and every bridge is worth building" (seed: u32) {
  var rng = random.new(seed)
  dealt = deal(edit rng)
  expect dealt.needs.all(own => own.sum(need => Int(need)) == 30)
  for i, cost in dealt.costs { expect cost < dealt.needs.sum(own => Int(own[i])) }
}

test "costs run all the way from 56% to 66% of the trade, and no further" {
  // Each bridge would bring 95, so its cost is from 53.2 to 62.7, rounded down.
  var rng = random.new(1), costs = Set<Int>()
  for _ in 0..100 {
    for cost in (draw_costs(edit rng, [[19; 4]; 5]) else panic("these bridges are wanted")) {
      costs.add(cost)
    }
  }

  expect costs.keys().sorted() == [53, 54, 55, 56, 57, 58, 59, 60, 61, 62]
}

test "a valley is dealt again if one village could build a bridge alone" (seed: u32) {
  var rng = random.new(seed)
  expect draw_costs(edit rng, [[9, 8, 8, 5]; 5]) is none
}
