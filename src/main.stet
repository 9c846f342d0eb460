// Plays one game, a line at a time, on standard input and output.
must not panic

import cli
import io
import ./game { start }

// Pledges for the Bridge, a game of conditional promises among five mountain villages.
data Options {
  seed: u64?,  // play the same valley again
}

Options is cli.Cli { seed as "--seed N" }

fn play(seed: u64) {
  (dealt, opening) = start(seed)
  var game = dealt, input = io.stdin()
  Console.print("PLEDGES FOR THE BRIDGE (seed {seed})\n\n{opening}")
  while not game.is_over {
    Console.print(game.prompt())
    reply = match input.read_line() {
      some(line) => game.answer(line.utf8_lossy()) else continue
      none => game.leave()
    }

    Console.print("\n{reply}")
  }
}

fn main() -> u8 {
  options = cli.read<Options>("pledges") catch e { return cli.report(e) }

  // A fresh seed is short, so that it's easy to type again.
  seed = options.seed else u64(Random.below(1_000_000))
  play(seed) catch e { return io.report(2, "pledges: {e}") }
  0
}
