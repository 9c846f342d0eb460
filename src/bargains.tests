import ./helpers { council_of }

test "a village pays just the gap, and only if that's within its price" {
  council = council_of([(:belu, "give 16 to salt if others give the rest"), (:eshi, "give 9 salt")])
  expect best(council, :eshi, [9, 0, 0, 0]) == Bargain { gifts: [4, 0, 0, 0], bought: [:salt] }
  expect best(council, :eshi, [3, 0, 0, 0]) == Bargain {}
  expect best(council, :dorma, [9, 0, 0, 0]) == Bargain { bought: [:salt] }
}

test "a village pays more than the gap if it's named for more" {
  council = council_of([(:belu, "give 16 to salt if eshi gives 7")])
  expect best(council, :eshi, [9, 0, 0, 0]).gifts == [7, 0, 0, 0]
}

test "a village gives to a bridge that it doesn't need, in trade for one that it does" {
  council = council_of([(:belu, "give 16 to salt if eshi gives 3 to tin")])
  expect best(council, :eshi, [7, 0, 0, 0])
    == Bargain { gifts: [4, 0, 0, 3], bought: [:salt], is_package: true }
  expect best(council, :eshi, [6, 0, 0, 0]) == Bargain {}
}

test "a village that's short of rope takes the bridge that it wants more" {
  council = council_of([(:belu, "give 10 to salt"), (:dorma, "give 12 to wool")])
  expect best(council, :eshi, [11, 12, 0, 0]) == Bargain { gifts: [0, 10, 0, 0], bought: [:wool] }
}

test "a village finds two bridges that are only affordable together" {
  council = council_of([
    (:belu, "give 16 to salt if eshi gives 10 in all"),
    (:dorma, "give 16 to wool if eshi gives 10 in all"),
  ])
  expect best(council, :eshi, [6, 6, 0, 0])
    == Bargain { gifts: [4, 6, 0, 0], bought: [:salt, :wool] }
}
