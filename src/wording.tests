import ./commands
import ./valley { Bridge, Demand, Gift }

expect names([:belu]) == "Belu"
expect names([:belu, :dorma, :eshi]) == "Belu, Dorma and Eshi"

test "a condition names a bridge only if it's another one" {
  terms: List<Term> = [
    Term { neighbors: [:anqa, :chaska, :dorma, :eshi], ropes: 18, bridge: :salt },
    Term { neighbors: [:anqa], ropes: 2, bridge: :tin },
    Term { neighbors: [:dorma, :eshi], ropes: 9, bridge: none },
  ]
  expect condition(Promise { giver: :belu, bridge: :salt, ropes: 6, terms })
    == "if others give 18 and Anqa gives 2 to Tin and Dorma and Eshi give 9 in all"
}

// Each bit stands for one of the giver's four neighbors.
type Choice = Int where 1 <= it <= 15
type Draft { choice: Choice, ropes: Demand, bridge: Bridge? }
type Drafts = List<Draft> where it.size >= 1

test "a condition that's shown can be typed back" (
  giver: Village,
  bridge: Bridge,
  ropes: Gift,
  drafts: Drafts,
) {
  var promise = Promise { giver, bridge, ropes }
  for draft in drafts {
    var neighbors = List<Village>()
    for i, village in giver.neighbors() {
      if ((draft.choice >> i) & 1) == 1 { neighbors.push(village) }
    }

    promise.terms.push(Term { neighbors, ropes: draft.ropes, bridge: draft.bridge })
  }

  line = "give {ropes} to {bridge.title} {condition(promise)}"
  expect commands.parse(line, giver, [20; 4]) == :give(promise)
}
