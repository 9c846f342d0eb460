fn salt(giver: Village, ropes: Gift, neighbors: [Village], wanted: Demand) -> Promise {
  Promise { giver, bridge: :salt, ropes, terms: [Term { neighbors, ropes: wanted, bridge: :salt }] }
}

fn outright(giver: Village, ropes: Gift, bridge: Bridge) -> Promise {
  Promise { giver, bridge, ropes }
}

test "six ropes are called in if two named neighbors give ten between them" {
  mine = salt(:anqa, 6, [:belu, :chaska], 10)
  belu = outright(:belu, 4, :salt)
  expect call_in([mine, belu, outright(:chaska, 6, :salt)]) == [true, true, true]
  expect call_in([mine, belu, outright(:chaska, 5, :salt)]) == [false, true, true]
  expect call_in([mine, belu, outright(:dorma, 6, :salt)]) == [false, true, true]
  expect call_in([mine, belu, outright(:chaska, 6, :wool)]) == [false, true, true]
}

test "one rope triggers a whole circle, or unravels it" {
  circle = [salt(:belu, 5, [:chaska], 5), salt(:chaska, 5, [:dorma], 5)]
  closer = salt(:dorma, 5, [:belu, :anqa], 6)
  expect call_in([circle[0], circle[1], closer]) == [false, false, false]
  expect call_in([circle[0], circle[1], closer, outright(:anqa, 1, :salt)]).all(it => it)
}

test "a term with no bridge counts the ropes for every bridge" {
  terms: List<Term> = [Term { neighbors: [:belu], ropes: 5, bridge: none }]
  mine = Promise { giver: :anqa, bridge: :salt, ropes: 1, terms }
  expect call_in([mine, outright(:belu, 2, :wool), outright(:belu, 3, :tin)])[0]
  expect not call_in([mine, outright(:belu, 2, :wool), outright(:belu, 2, :tin)])[0]
}

test "a village can't meet its own condition, and naming a neighbor twice adds nothing" {
  expect call_in([salt(:anqa, 6, [:anqa], 1)]) == [false]
  expect call_in([salt(:anqa, 6, [:belu, :belu], 4), outright(:belu, 2, :salt)]) == [false, true]
}

expect call_in([]).is_empty()

// The model tries every set of promises, and keeps the largest that holds together.
fn largest_by_search(promises: [Promise]) -> List<Bool> {
  var best = List.filled(promises.size, false)
  for bits in 0..(1 << promises.size) {
    chosen = List.filled_by(promises.size, i => ((bits >> i) & 1) == 1)
    var members = List<Promise>()
    for i, promise in promises {
      if chosen[i] { members.push(promise) }
    }

    holds = members.all(promise => promise.terms.all(term => {
      counted = members
        .filter(other => other.giver != promise.giver)
        .filter(other => term.neighbors.has(other.giver))
        .filter(other => other.bridge == (term.bridge else other.bridge))
      counted.sum(other => other.ropes) >= term.ropes
    }))

    if holds and members.size > best.count(it => it) { best = chosen }
  }

  best
}

// The amounts are small and there's one bridge, so that the promises often depend on each other.
type Few = Int where 1 <= it <= 4
type Draft { giver: Village, ropes: Few, first: Village, second: Village, wanted: Few }
type Drafts = List<Draft> where it.size <= 8

test "the promises called in are the largest set that a search of every set finds" (
  drafts: Drafts,
) {
  promises = drafts.map(it => salt(it.giver, it.ropes, [it.first, it.second], it.wanted))
  expect call_in(promises) == largest_by_search(promises)
}
