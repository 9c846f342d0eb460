test "a new promise for a bridge replaces the old one, and frees its rope" {
  var board = Board()
  board.post(Promise { giver: :anqa, bridge: :salt, ropes: 16 })
  board.post(Promise { giver: :anqa, bridge: :salt, ropes: 10 })
  board.post(Promise { giver: :anqa, bridge: :tin, ropes: 6 })
  expect board.promises.map(promise => promise.ropes) == [10, 6]
}

test "a village can't promise more rope than it has" {
  var board = Board()
  board.post(Promise { giver: :anqa, bridge: :salt, ropes: 10 })
  board.post(Promise { giver: :anqa, bridge: :tin, ropes: 2 })
  board.post(Promise { giver: :belu, bridge: :tin, ropes: 16 })
  expect board.post(Promise { giver: :anqa, bridge: :tin, ropes: 7 }) fails NotEnoughRope {
    free: 6,
  }

  expect board.promise(:anqa, :tin)?.ropes == 2
}

test "withdrawing takes down just that promise" {
  var board = Board()
  board.post(Promise { giver: :anqa, bridge: :salt, ropes: 1 })
  board.post(Promise { giver: :anqa, bridge: :tin, ropes: 2 })
  board.post(Promise { giver: :belu, bridge: :salt, ropes: 3 })
  board.withdraw(:anqa, :salt)
  expect board.promises.map(promise => promise.ropes) == [2, 3]
}

test "a revision replaces all of a village's promises, or none" {
  var board = Board()
  board.post(Promise { giver: :anqa, bridge: :salt, ropes: 1 })
  board.post(Promise { giver: :belu, bridge: :salt, ropes: 16 })
  tin = Promise { giver: :belu, bridge: :tin, ropes: 9 }
  expect board.revise(:belu, [tin, Promise { ..tin, bridge: :wool }]) fails NotEnoughRope { .. }
  expect board.promises.map(promise => promise.ropes) == [1, 16]
  board.revise(:belu, [tin])
  expect board.promises.map(promise => promise.ropes) == [1, 9]
}

test "a revision may use all of a village's rope, or take every promise down" {
  var board = Board()
  board.post(Promise { giver: :belu, bridge: :salt, ropes: 16 })
  tin = Promise { giver: :belu, bridge: :tin, ropes: 9 }
  wool = Promise { giver: :belu, bridge: :wool, ropes: 7 }
  board.revise(:belu, [tin, wool])
  expect board.promises == [tin, wool]
  expect board.revise(:belu, [tin, Promise { ..wool, ropes: 8 }]) fails NotEnoughRope { .. }
  board.revise(:belu, [])
  expect board.promises.is_empty()
}
