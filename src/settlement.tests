import ./promises { Term }
import ./valley { Gift }

const costs: Costs = [20, 20, 20, 20]
const needs: Needs = [9, 5, 2, 0]

fn settled(promises: [Promise]) -> Settlement {
  var board = Board()
  for promise in promises { board.post(promise) }
  settle(board, costs)
}

test "a bridge that's one rope short isn't built, and its rope is still owed" {
  outcome = settled([
    Promise { giver: :anqa, bridge: :salt, ropes: 9 },
    Promise { giver: :belu, bridge: :salt, ropes: 10 },
  ])
  expect outcome.supplied(:salt) == 19 and outcome.built().is_empty()
  expect outcome.score(:anqa, needs) == -9
}

test "a built bridge brings trade to everyone, and spare rope is still owed" {
  ropes: Gift = each(14, 15)
  outcome = settled([
    Promise { giver: :anqa, bridge: :salt, ropes: 6 },
    Promise { giver: :belu, bridge: :salt, ropes },
  ])
  expect outcome.built() == [:salt]
  expect outcome.score(:anqa, needs) == 3 and outcome.score(:belu, needs) == 9 - ropes
}

test "a promise that isn't called in costs nothing and supplies nothing" {
  terms: List<Term> = [Term { neighbors: [:belu], ropes: 1, bridge: :salt }]
  outcome = settled([Promise { giver: :anqa, bridge: :salt, ropes: 10, terms }])
  expect outcome.owed(:anqa) == 0 and outcome.built().is_empty()
}

test "the best score leads, even if it's a loss, and a tie is shared" {
  expect leaders([-3, -1, -2, -4, -9]) == [:belu]
  expect leaders([7, 0, 7, 6, -1]) == [:anqa, :chaska]
}

test "nobody wins if no bridge is begun, or if one is a rope short" {
  expect settled([]).winners([needs; 5]).is_empty()
  outcome = settled([
    Promise { giver: :anqa, bridge: :salt, ropes: 9 },
    Promise { giver: :belu, bridge: :salt, ropes: 10 },
  ])
  expect outcome.winners([needs; 5]).is_empty()
}

test "any one bridge makes winners of the best, even if they gave nothing and gained nothing" {
  bridge = each(Bridge.all)
  outcome = settled([
    Promise { giver: :anqa, bridge, ropes: 10 },
    Promise { giver: :belu, bridge, ropes: 10 },
  ])
  expect outcome.winners([needs; 5]) == [:chaska, :dorma, :eshi]
}

test "a promise is looked up by both its village and its bridge" {
  terms: List<Term> = [Term { neighbors: [:eshi], ropes: 1, bridge: none }]
  waiting = Promise { giver: :anqa, bridge: :tin, ropes: 2, terms }
  outcome = settled([
    Promise { giver: :anqa, bridge: :salt, ropes: 1 },
    Promise { giver: :belu, bridge: :tin, ropes: 3 },
    waiting,
  ])
  expect outcome.is_called(:anqa, :salt) and outcome.is_called(:belu, :tin)
  expect outcome.promise(:anqa, :tin) == waiting and not outcome.is_called(:anqa, :tin)
  expect outcome.promise(:belu, :salt) is none and not outcome.is_called(:belu, :salt)
}
