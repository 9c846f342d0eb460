import random
import ./helpers { council_of }
import ./wording

// What Eshi, who wants only Salt and Wool, would promise.
fn spoken(temper: Temper, round: Round, take council: Council, seed: u32) -> List<Promise> {
  council.round = round
  var rival = Rival(:eshi, temper, [20, 10, 0, 0], random.new(seed))
  rival.speak(council)
}

// Salt takes 20 ropes and Wool takes 22.
const salt_lacks_three: [(Village, Str); 3] = [
  (:belu, "give 9 to salt if others give the rest"),
  (:chaska, "give 6 to salt if others give the rest"),
  (:dorma, "give 2 to salt if others give the rest"),
]

test "an opening offer doesn't give away a great need" (temper: Temper, seed: u32) {
  expect spoken(temper, 1, council_of([]), seed).all(promise => promise.ropes <= 5)
}

test "in the last round, a village closes a small gap with no rope to spare" (
  temper: Temper,
  seed: u32,
) {
  promise = spoken(temper, rounds, council_of(salt_lacks_three), seed)[0]
  expect promise.ropes == 3 and wording.condition(promise) == "if others give 17"
}

test "the eager village counts on the two neighbors who offer most" (seed: u32) {
  promise = spoken(:eager, 3, council_of(salt_lacks_three), seed)[0]
  expect wording.condition(promise) == "if Belu and Chaska give 15"
}

test "the miserly village often tries a rope less, once the bridge is supplied" {
  var council = council_of(salt_lacks_three)
  council.board.post(Promise { giver: :eshi, bridge: :salt, ropes: 3 })
  gifts = List.filled_by(20, seed => spoken(:miserly, 4, council, u32(seed))[0].ropes)
  expect gifts.all(ropes => ropes is 2 | 3) and gifts.count(ropes => ropes == 2) > 10
}

test "the proud village names a free rider, even one with an empty promise" (seed: u32) {
  var council = council_of(salt_lacks_three)
  terms: List<Term> = [Term { neighbors: [:belu], ropes: 64, bridge: :tin }]
  council.board.post(Promise { giver: :anqa, bridge: :tin, ropes: 16, terms })
  promises = spoken(:proud, 3, council, seed)
  expect wording.condition(promises[0]) == "if others give 17 and Anqa gives 2 in all"

  // It holds to that in the last round.
  council.board.revise(:eshi, promises)
  expect spoken(:proud, rounds, council, seed)[0].terms == promises[0].terms
}

test "the shrewd village asks a favor for its help with a lesser bridge" (seed: u32) {
  promise = spoken(:shrewd, 2, council_of([(:belu, "give 5 to wool")]), seed)[1]
  expect promise.bridge == :wool
    and wording.condition(promise).ends_with("and Belu gives 1 to Salt")
}

test "a village that would pay any price still stays within its rope" (temper: Temper, seed: u32) {
  // Salt, Wool and Tin lack 8, 10 and 6, which is more than it has.
  var council =
    council_of([(:belu, "give 12 salt"), (:chaska, "give 12 wool"), (:dorma, "give 12 tin")])
  council.round = rounds
  var rival = Rival(:eshi, temper, [255; 4], random.new(seed))
  expect rival.speak(council).sum(promise => promise.ropes) == 16
}
