import random
import ./helpers { council_of }

test "the ending shows each bridge's fate, and every village's needs, labor and score" {
  outcome = council_of([
    (:anqa, "give 8 to salt if others give the rest"),
    (:belu, "give 13 to salt if anqa gives 8"),
    (:belu, "give 3 to wool"),
    (:eshi, "give 9 to tin if others give the rest"),
  ]).settlement()
  needs: [Needs; 5] = [[14, 9, 5, 2], [15, 2, 5, 8], [2, 14, 9, 5], [7, 5, 16, 2], [0, 9, 7, 14]]
  rivals = [Rival(:belu, :miserly, needs[1], random.new(0))]
  expect screen(outcome, :anqa, needs, rivals) == """
    === The promises are called in ===

    Salt  /\\_____________/\\  is built, with 21 of 20 ropes.
    Wool  /\\____,        /\\  hangs unfinished, with 3 of 22 ropes.
    Maize /\\             /\\  is never begun.
    Tin   /\\             /\\  is never begun.

    What each bridge was worth to each village, and (the ropes it gave):
            Salt     Wool    Maize  Tin  Trade  Labor  Score
    Dorma    7        5      16      2       7      0      7
    Anqa    14 (8)    9       5      2      14      8      6
    Chaska   2       14       9      5       2      0      2
    Eshi     0        9       7     14       0      0      0
    Belu    15 (13)   2 (3)   5      8      15     16     -1

    Belu is miserly: it likes to test how little it can give.

    Dorma wins.
    """
}

test "the verdict names the winners" {
  expect verdict([:anqa], :anqa) == "You win, for Anqa!"
  expect verdict([:eshi], :anqa) == "Eshi wins."
  expect verdict([:anqa, :eshi], :anqa) == "Anqa and Eshi share the win."
  expect verdict(Village.all, :anqa) == "All five villages tie."
  expect verdict([], :anqa) == "No bridge is built, and nobody wins."
}
