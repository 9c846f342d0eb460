import ./commands
import ./council { Council }
import ./valley { Village }

// A council at which these villages have typed these promises.
pub fn council_of(lines: [(Village, Str)]) -> Council {
  var council = Council { costs: [20, 22, 24, 18] }
  for (village, line) in lines {
    command = commands.parse(line, village, council.costs)
    some(:give(promise)) = command else panic("the line isn't a promise")
    council.board.post(promise)
  }

  council
}
