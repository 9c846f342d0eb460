import ./promises { Term }

test "a new promise for a bridge replaces the old one, and frees its rope" {
  var board = Board()
  board.post(Promise { giver: :anqa, bridge: :salt, ropes: 16 })
  board.post(Promise { giver: :anqa, bridge: :salt, ropes: 10 })
  board.post(Promise { giver: :anqa, bridge: :tin, ropes: 6 })
  expect board.promises.map(promise => promise.ropes) == [10, 6]
}

test "a village can't promise more rope than it has" {
  var board = Board()
  board.post(Promise { giver: :anqa, bridge: :salt, ropes: 10 })
  board.post(Promise { giver: :anqa, bridge: :tin, ropes: 2 })
  board.post(Promise { giver: :belu, bridge: :tin, ropes: 16 })
  expect board.post(Promise { giver: :anqa, bridge: :tin, ropes: 7 }) fails NotEnoughRope {
    free: 6,
  }

  expect board.promise(:anqa, :tin)?.ropes == 2
}

test "withdrawing takes down just that promise" {
  var board = Board()
  board.post(Promise { giver: :anqa, bridge: :salt, ropes: 1 })
  board.post(Promise { giver: :anqa, bridge: :tin, ropes: 2 })
  board.post(Promise { giver: :belu, bridge: :salt, ropes: 3 })
  board.withdraw(:anqa, :salt)
  expect board.promises.map(promise => promise.ropes) == [2, 3]
}

test "a revision replaces all of a village's promises, or none" {
  var board = Board()
  board.post(Promise { giver: :anqa, bridge: :salt, ropes: 1 })
  board.post(Promise { giver: :belu, bridge: :salt, ropes: 16 })
  tin = Promise { giver: :belu, bridge: :tin, ropes: 9 }
  expect board.revise(:belu, [tin, Promise { ..tin, bridge: :wool }]) fails NotEnoughRope { .. }
  expect board.promises.map(promise => promise.ropes) == [1, 16]
  board.revise(:belu, [tin])
  expect board.promises.map(promise => promise.ropes) == [1, 9]
}

test "a revision may use all of a village's rope, or take every promise down" {
  var board = Board()
  board.post(Promise { giver: :belu, bridge: :salt, ropes: 16 })
  tin = Promise { giver: :belu, bridge: :tin, ropes: 9 }
  wool = Promise { giver: :belu, bridge: :wool, ropes: 7 }
  board.revise(:belu, [tin, wool])
  expect board.promises == [tin, wool]
  expect board.revise(:belu, [tin, Promise { ..wool, ropes: 8 }]) fails NotEnoughRope { .. }
  board.revise(:belu, [])
  expect board.promises.is_empty()
}

const if_belu_gives_salt: List<Term> = [Term { neighbors: [:belu], ropes: 9, bridge: :salt }]
const if_belu_gives_tin: List<Term> = [Term { neighbors: [:belu], ropes: 2, bridge: :tin }]

// Every promise is called in, but Dorma's for Salt leans on Tin, and so isn't sealed with Salt.
fn salt_sealed_but_for_dorma() -> Board {
  var board = Board()
  board.post(Promise { giver: :anqa, bridge: :salt, ropes: 11, terms: if_belu_gives_salt })
  board.post(Promise { giver: :belu, bridge: :tin, ropes: 2 })
  board.post(Promise { giver: :dorma, bridge: :salt, ropes: 3, terms: if_belu_gives_tin })
  board.post(Promise { giver: :belu, bridge: :salt, ropes: 9 })
  board.seal([:salt])
  board
}

test "sealing takes just the promises that stand without the other bridges" {
  board = salt_sealed_but_for_dorma()
  expect board.promises.map(promise => promise.ropes) == [11, 2, 3, 9]
  expect board.sealed.map(promise => promise.ropes) == [11, 9]
  expect Bridge.all.filter(bridge => board.is_sealed(bridge)) == [:salt]
}

test "a later seal can lean on an earlier one, and adds nothing to it" {
  var board = salt_sealed_but_for_dorma()
  board.post(Promise { giver: :eshi, bridge: :tin, ropes: 16, terms: if_belu_gives_salt })
  board.seal([:tin])
  expect board.sealed.map(promise => promise.ropes) == [11, 2, 9, 16]
}

test "a sealed bridge takes no new promise, even from a village that lacks the rope" {
  var board = salt_sealed_but_for_dorma()
  promise = Promise { giver: each(Village.all), bridge: :salt, ropes: each(1, 16) }
  expect board.post(promise) fails Sealed { bridge: :salt }
  expect board == salt_sealed_but_for_dorma()
}

test "a sealed promise can't be withdrawn, but an ordinary one for its bridge can" {
  var board = salt_sealed_but_for_dorma()
  expect board.withdraw(:anqa, :salt) fails Sealed { bridge: :salt }
  board.withdraw(:dorma, :salt)
  expect board.promises.map(promise => promise.ropes) == [11, 2, 9]
}

test "a revision keeps the sealed promises, and has only the rope that they leave" {
  var board = salt_sealed_but_for_dorma()
  wool = Promise { giver: :belu, bridge: :wool, ropes: 7 }
  expect board.revise(:belu, [Promise { ..wool, ropes: 8 }]) fails NotEnoughRope { free: 7 }
  board.revise(:belu, [wool])
  board.revise(:dorma, [])
  expect board.promises == salt_sealed_but_for_dorma().sealed + [wool]
}

test "a slot goes back to its promise and its place, or to none" {
  var board = salt_sealed_but_for_dorma()
  giver = each(Village.belu, :eshi)
  slot = board.slot(giver, :tin)
  if each(true, false) {
    board.post(Promise { giver, bridge: :tin, ropes: 7 })
  } else {
    board.withdraw(giver, :tin)
  }

  board.restore(slot)
  expect board == salt_sealed_but_for_dorma()
}

test "an ordinary promise can be put back beside sealed ones" {
  var board = salt_sealed_but_for_dorma()
  slot = board.slot(:dorma, :salt)
  board.withdraw(:dorma, :salt)
  board.restore(slot)
  expect board == salt_sealed_but_for_dorma()
}

test "a slot can't be put back once its new promise is sealed" {
  var board = salt_sealed_but_for_dorma()
  slot = board.slot(:belu, :tin)
  board.post(Promise { giver: :belu, bridge: :tin, ropes: 7 })
  board.seal([:tin])
  before = copy board
  expect board.restore(slot) fails Sealed { bridge: :tin }
  expect board == before
}
