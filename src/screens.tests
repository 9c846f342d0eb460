import ./helpers { council_of }

const chain: [(Village, Str); 3] = [
  (:belu, "give 9 to salt if chaska gives 10"),
  (:chaska, "give 10 to salt if anqa and belu give 10"),
  (:eshi, "give 2 to wool"),
]

test "the board shows each bridge, its promises and the player's score" {
  expect board(council_of(chain), :eshi, [1, 2, 3, 4]) == """
    Salt bridge, worth 1 to you
      |------------------- | 0 of 20 called in, 19 offered
      waiting  Belu    9 if Chaska gives 10
      waiting  Chaska 10 if Anqa and Belu give 10

    Wool bridge, worth 2 to you
      |==                    | 2 of 22 called in, 2 offered
      called   You     2 with no condition

    Maize bridge, worth 3 to you
      |                        | 0 of 24 called in, 0 offered

    Tin bridge, worth 4 to you
      |                  | 0 of 18 called in, 0 offered

    You've promised 2 of your 16 ropes. As things stand: 0 trade - 2 labor = -2.
    """
}

test "a promise can wait at a supplied bridge, and offers alone supply nothing" {
  council = council_of([
    (:anqa, "give 5 to salt"),
    (:belu, "give 16 to salt if anqa gives 5"),
    (:chaska, "give 4 to salt if eshi gives 1"),
    (:anqa, "give 3 to wool"),
    (:dorma, "give 16 to wool if eshi gives 9"),
    (:eshi, "give 8 to wool if others give the rest"),
  ])
  expect board(council, :anqa, [9, 2, 3, 4]) == """
    Salt bridge, worth 9 to you
      |====================| 21 of 20 called in, SUPPLIED
      called   You     5 with no condition
      called   Belu   16 if Anqa gives 5
      waiting  Chaska  4 if Eshi gives 1

    Wool bridge, worth 2 to you
      |===-------------------| 3 of 22 called in, 27 offered
      called   You     3 with no condition
      waiting  Dorma  16 if Eshi gives 9
      waiting  Eshi    8 if others give 14

    Maize bridge, worth 3 to you
      |                        | 0 of 24 called in, 0 offered

    Tin bridge, worth 4 to you
      |                  | 0 of 18 called in, 0 offered

    You've promised 8 of your 16 ropes. As things stand: 9 trade - 8 labor = 1.
    """
}

test "the ripples of one rope are told, both ways" {
  without = council_of(chain).settlement()
  with_one = council_of([chain[0], chain[1], chain[2], (:anqa, "give 1 to salt")]).settlement()
  expect ripples(without, with_one, :anqa)
    == ["  * Salt: That triggers Belu and Chaska. It's supplied!"]
  expect ripples(with_one, without, :anqa)
    == ["  * Salt: That unravels Belu and Chaska. It falls short!"]
  expect ripples(without, without, :anqa).is_empty()
}

test "a neighbor's revision is told in one sentence" {
  before = council_of([(:belu, "give 3 salt"), (:belu, "give 3 wool"), (:belu, "give 3 tin")])
  after = council_of([(:belu, "give 4 salt"), (:belu, "give 5 wool"), (:belu, "give 1 maize")])
  expect revision(before.settlement(), after.settlement(), :belu)
    == "Belu offers 1 to Maize; raises Salt to 4 and Wool to 5; withdraws from Tin."
  expect revision(after.settlement(), before.settlement(), :belu)
    == "Belu offers 3 to Tin; cuts Salt to 3 and Wool to 3; withdraws from Maize."
  expect revision(before.settlement(), before.settlement(), :belu) == "Belu stands firm."
}
