import random
import ./board { NotEnoughRope }
import ./helpers { council_of }
import ./promises { call_in }
import ./valley { Gift }
import ./wording

// What Eshi, who wants only Salt and Wool, would promise.
fn spoken(temper: Temper, round: Round, take council: Council, seed: u32) -> List<Promise> {
  council.round = round
  var rival = Rival(:eshi, temper, [20, 10, 0, 0], random.new(seed))
  rival.speak(council)
}

// Salt takes 20 ropes and Wool takes 22.
const salt_lacks_three: [(Village, Str); 3] = [
  (:belu, "give 9 to salt if others give the rest"),
  (:chaska, "give 6 to salt if others give the rest"),
  (:dorma, "give 2 to salt if others give the rest"),
]

test "an opening offer doesn't give away a great need" (temper: Temper, seed: u32) {
  expect spoken(temper, 1, council_of([]), seed).all(promise => promise.ropes <= 5)
}

test "in the last round, a village closes a small gap with no rope to spare" (
  temper: Temper,
  seed: u32,
) {
  promise = spoken(temper, rounds, council_of(salt_lacks_three), seed)[0]
  expect promise.ropes == 3 and wording.condition(promise) == "if others give 17"
}

test "the eager village counts on the two neighbors who offer most" (seed: u32) {
  promise = spoken(:eager, 3, council_of(salt_lacks_three), seed)[0]
  expect wording.condition(promise) == "if Belu and Chaska give 15"
}

test "even with nothing sealed, the eager village doesn't ask two neighbors for 33" (seed: u32) {
  var council = council_of([(:belu, "give 16 to salt"), (:chaska, "give 16 to salt")])
  council.costs[0] = 50
  promise = spoken(:eager, 3, council, seed)[0]
  expect wording.condition(promise) == "if others give {50 - promise.ropes}"
}

test "the miserly village often tries a rope less, once the bridge is supplied" {
  var council = council_of(salt_lacks_three)
  council.board.post(Promise { giver: :eshi, bridge: :salt, ropes: 3 })
  gifts = List.filled_by(20, seed => spoken(:miserly, 4, council, u32(seed))[0].ropes)
  expect gifts.all(ropes => ropes is 2 | 3) and gifts.count(ropes => ropes == 2) > 10
}

test "the proud village names a free rider, even one with an empty promise" (seed: u32) {
  var council = council_of(salt_lacks_three)
  terms: List<Term> = [Term { neighbors: [:belu], ropes: 64, bridge: :tin }]
  council.board.post(Promise { giver: :anqa, bridge: :tin, ropes: 16, terms })
  promises = spoken(:proud, 3, council, seed)
  expect wording.condition(promises[0]) == "if others give 17 and Anqa gives 2 in all"

  // It holds to that in the last round.
  council.board.revise(:eshi, promises)
  expect spoken(:proud, rounds, council, seed)[0].terms == promises[0].terms
}

test "the shrewd village asks a favor for its help with a lesser bridge" (seed: u32) {
  promise = spoken(:shrewd, 2, council_of([(:belu, "give 5 to wool")]), seed)[1]
  expect promise.bridge == :wool
    and wording.condition(promise).ends_with("and Belu gives 1 to Salt")
}

test "a village that would pay any price still stays within its rope" (temper: Temper, seed: u32) {
  // Salt, Wool and Tin lack 8, 10 and 6, which is more than it has.
  var council =
    council_of([(:belu, "give 12 salt"), (:chaska, "give 12 wool"), (:dorma, "give 12 tin")])
  council.round = rounds
  var rival = Rival(:eshi, temper, [255; 4], random.new(seed))
  expect rival.speak(council).sum(promise => promise.ropes) == 16
}

// A neighbor's promise, which may ask something of Eshi. It's large, so that bargains are common.
type Offer { giver: Village, bridge: Bridge, ropes: Large, asked: Small?, asked_for: Bridge? }
type Large = Int where 8 <= it <= 16
type Small = Int where 1 <= it <= 8
type Offers = List<Offer> where 2 <= it.size <= 8
type Need = u8 where it <= 18

fn council_with(offers: Offers, round: Round) -> Council {
  var council = Council { ..council_of([]), round }
  for offer in offers {
    var promise = Promise { giver: offer.giver, bridge: offer.bridge, ropes: offer.ropes }
    if offer.asked is some(ropes) and offer.giver != :eshi {
      promise.terms.push(Term { neighbors: [:eshi], ropes, bridge: offer.asked_for })
    }

    council.board.post(promise) catch NotEnoughRope(_) {}
  }

  council
}

// Eshi's lowest score, if its neighbors go on to give each bridge nothing, one rope too few, or
// just enough, beside what's sealed. They're let off their stock here, which only gives them more
// ways to hurt it.
fn worst_score(council: Council, own: [Promise], needs: Needs) -> Int {
  var worst = Int.max_value()
  for choices in 0..Int(3).pow(4) {
    var promises = council.board.sealed + own
    for i, bridge in Bridge.all {
      rest = council.costs[i] - own.filter(it => it.bridge == bridge).sum(it => it.ropes)
      given = [0, rest - 1, rest][choices / Int(3).pow(i) % 3]
      for j, giver in Village.eshi.neighbors() {
        if Gift.of((given + j) / 4) is some(ropes) {
          promises.push(Promise { giver, bridge, ropes })
        }
      }
    }

    var supplied = [0; 4], score = 0
    for i, is_called in call_in(promises) {
      if not is_called { continue }
      supplied[Int(promises[i].bridge)] += promises[i].ropes
      if promises[i].giver == :eshi { score -= promises[i].ropes }
    }

    for i, cost in council.costs {
      if supplied[i] >= cost { score += needs[i] }
    }

    worst = min(worst, score)
  }

  worst
}

test "a village's last promises risk no loss, whatever its neighbors do next" (
  temper: Temper,
  needs: [Need; 4],
  offers: Offers,
  seed: u32,
) {
  council = council_with(offers, rounds)
  own: Needs = [needs[0], needs[1], needs[2], needs[3]]
  var rival = Rival(:eshi, temper, own, random.new(seed))
  expect worst_score(council, rival.speak(council), own) >= 0
}

test "a last gift to a bridge that it doesn't need is tied to the one that it does" (
  temper: Temper,
  seed: u32,
) {
  council = council_of([(:belu, "give 16 to salt if eshi gives 3 to tin")])
  promises = spoken(temper, rounds, council, seed)
  expect promises.any(promise => promise.bridge == :tin)
  expect worst_score(council, promises, [20, 10, 0, 0]) == 0
}

test "in the last round, no village makes a new demand of a named neighbor" (
  temper: Temper,
  offers: Offers,
  later_offers: Offers,
  seed: u32,
) {
  earlier = spoken(temper, rounds - 1, council_with(offers, rounds - 1), seed)
  var council = council_with(later_offers, rounds)
  council.board.revise(:eshi, earlier)
  for promise in spoken(temper, rounds, council, seed) {
    for term in promise.terms {
      is_kept = temper is :proud and earlier.any(it => it.terms.has(term))
      expect is_kept or (term.neighbors.size == 4 and term.bridge is not none)
    }
  }
}

// Eshi has 9 ropes sealed for Salt, which is the bridge that it wants most.
fn with_eshi_sealed_to_salt(lines: [(Village, Str)]) -> Council {
  var council = council_of(lines)
  council.board.post(Promise { giver: :anqa, bridge: :salt, ropes: 11 })
  council.board.post(Promise { giver: :eshi, bridge: :salt, ropes: 9 })
  council.board.seal([:salt])
  council
}

test "a village closes a gap with the rope that it has left, and no more" (
  temper: Temper,
  seed: u32,
) {
  lacks_three = with_eshi_sealed_to_salt([(:belu, "give 16 to wool"), (:dorma, "give 3 to wool")])
  expect spoken(temper, rounds, lacks_three, seed).map(it => (it.bridge, it.ropes)) == [(:wool, 3)]

  var lacks_eight = with_eshi_sealed_to_salt([(:belu, "give 14 to wool")])
  lacks_eight.round = rounds
  var rival = Rival(:eshi, temper, [255; 4], random.new(seed))
  expect rival.speak(lacks_eight).sum(promise => promise.ropes) == 7
}

test "a village gives a sealed bridge nothing, even in trade for one that it wants" (
  temper: Temper,
  seed: u32,
) {
  council = with_eshi_sealed_to_salt([
    (:belu, "give 16 to wool if eshi gives 10 to salt"),
    (:dorma, "give 5 to wool"),
  ])
  expect spoken(temper, rounds, council, seed).map(it => it.bridge) == [:wool]
}

test "the shrewd village asks its favors for the best bridge that isn't sealed" (seed: u32) {
  var council = with_eshi_sealed_to_salt([(:belu, "give 2 to tin")])
  council.round = 2
  var rival = Rival(:eshi, :shrewd, [20, 6, 0, 4], random.new(seed))
  expect rival.speak(council)
      .map(promise => wording.condition(promise).cut_text(" and ").1 == "Belu gives 1 to Wool")
    == [false, true]
}

test "the proud village holds to its latest demand, and not to one that's sealed" (seed: u32) {
  var council = council_of([
    (:anqa, "give 11 to salt"),
    (:eshi, "give 9 to salt if anqa gives 2 in all"),
    (:eshi, "give 5 to wool if dorma gives 3 in all"),
  ])
  council.board.seal([:salt])
  expect wording.condition(spoken(:proud, rounds, council, seed)[0])
    .ends_with("and Dorma gives 3 in all")
}

// Anqa and Eshi seal a bridge, and the others make their offers for the rest.
fn council_with_seal(bridge: Bridge, ropes: Large, offers: Offers, round: Round) -> Council {
  var council = council_with(offers, round)
  for village in Village.all { council.board.withdraw(village, bridge) }
  council.board.revise(:anqa, [Promise { giver: :anqa, bridge, ropes: 16 }])
  council.board.revise(:eshi, [Promise { giver: :eshi, bridge, ropes }])
  council.board.seal([bridge])
  council
}

test "a village's last promises risk nothing of what a sealed bridge leaves it" (
  temper: Temper,
  needs: [Need; 4],
  bridge: Bridge,
  ropes: Large,
  offers: Offers,
  seed: u32,
) {
  council = council_with_seal(bridge, ropes, offers, rounds)
  own: Needs = [needs[0], needs[1], needs[2], needs[3]]
  var rival = Rival(:eshi, temper, own, random.new(seed))
  expect worst_score(council, rival.speak(council), own) >= Int(own[Int(bridge)]) - ropes
}

test "no village offers a sealed bridge more rope, or asks anyone to" (
  temper: Temper,
  round: Round,
  bridge: Bridge,
  ropes: Large,
  offers: Offers,
  seed: u32,
) {
  promises = spoken(temper, round, council_with_seal(bridge, ropes, offers, round), seed)
  expect promises.all(it => it.bridge != bridge and it.terms.all(term => term.bridge != bridge))
  expect ropes + promises.sum(it => it.ropes) <= 16
}
