import ./helpers { council_of }

test "the promises fall in order, even for a cause at another bridge" {
  outcome = council_of([
    (:anqa, "give 6 to salt if belu and chaska give 10"),
    (:belu, "give 5 to salt if eshi gives 3 to tin"),
    (:chaska, "give 5 to salt"),
    (:dorma, "give 4 to salt if others give the rest"),
    (:eshi, "give 3 to tin if dorma gives 5 in all"),
  ]).settlement()
  expect explain(outcome, :salt) == """
    Start with every promise on the board, and let the unmet ones fall.
      1. Belu's 5 falls: "Eshi gives 3 to Tin" is 3 short.
      2. Anqa's 6 falls: "Belu and Chaska give 10" is 5 short.
         Dorma's 4 falls: "others give 16" is 5 short.
    That leaves 5 of the 20 ropes for Salt.
    """
  expect explain(outcome, :wool)
    == "No promise for Wool is waiting.\nThat leaves 0 of the 22 ropes for Wool."
}
