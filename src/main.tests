// These tests run the real main on a simulated machine.
import server/scenarios { becomes_true, run_command, start_command }

fn with_tool(scene: fn()) { scenarios.run(main, autostart: false, scene) }

test "a game ends after six rounds, and its seed repeats it" with scenarios {
  with_tool(() => {
    input = "give 5 to salt if others give the rest\n" + "done\n".repeat(6) + "help\n"
    run = run_command("--seed 7", input: input)
    expect run.exit_code == 0 and run.stderr == ""
    expect run.stdout.contains("=== Round 6 of 6, the last ===")
    expect run.stdout.count("=== The promises are called in ===") == 1
    expect run_command("--seed 7", input: input) == run
    expect run_command("--seed 8", input: input) != run
  })
}

test "each line is answered as it's typed" with scenarios {
  with_tool(() => {
    game = start_command("")
    expect becomes_true(1s, () => game.stdout().ends_with("board or done?\n"))
    game.type_text("give 12 to tin\ngive 5 to wool\nwithdraw wool\n")
    expect becomes_true(1s, () => game.stdout().contains("You have no promise for Wool."))
    expect game.stdout().contains("Your promise of 12 to Tin would be called in.")
    expect game.stdout().contains("0 trade - 12 labor = -12")
    expect game.stdout().contains("You have only 4 ropes free.")
    game.type_text("quit\n")
    expect game.wait_for_exit(1s) == 0
  })
}

test "if the input ends early, nothing is settled or revealed" with scenarios {
  with_tool(() => {
    run = run_command("", input: "done\n")
    expect run.exit_code == 0
    expect run.stdout.ends_with("You leave the council, and nothing is settled.\n")
  })
}

test "the largest seed can be played, and a last line needs no line break" with scenarios {
  with_tool(() => {
    run = run_command("--seed 18446744073709551615", input: "give 3 to tin\n\ndone\nwithdraw tin")
    expect run.exit_code == 0
    expect run.stdout.starts_with("PLEDGES FOR THE BRIDGE (seed 18446744073709551615)\n")
    expect run.stdout.ends_with("""
      You've promised 3 of your 16 ropes. As things stand: 0 trade - 3 labor = -3.
      Your turn: give, withdraw, seal, why, board or done?

      You've promised 0 of your 16 ropes. As things stand: 0 trade - 0 labor = 0.
      Your turn: give, withdraw, seal, why, board or done?

      You leave the council, and nothing is settled.

      """)
  })
}

test "the program prints the game's replies and prompts, and nothing else" with scenarios {
  with_tool(() => {
    lines = ["give 3 to tin", "", "dance", "board"] + List.filled(6, "done")
    (dealt, opening) = start(7)
    var game = dealt, expected = "PLEDGES FOR THE BRIDGE (seed 7)\n\n{opening}\n"
    for line in lines {
      expected += "{game.prompt()}\n"
      if game.answer(line) is some(reply) { expected += "\n{reply}\n" }
    }

    run = run_command("--seed 7", input: lines.join("\n"))
    expect run.stdout == expected and run.stderr == ""
  })
}

test "leaving in any round prints one line more, and nothing after it is read" with scenarios {
  turns = each(0..6)
  with_tool(() => {
    played = "done\n".repeat(turns)
    run = run_command("--seed 7", input: played + "quit\n" + "done\n".repeat(6))
    expect run.exit_code == 0 and run.stderr == ""
    expect run.stdout.ends_with("or done?\n\nYou leave the council, and nothing is settled.\n")
    expect run.stdout.count("or done?") == turns + 1
    expect run_command("--seed 7", input: played) == run
  })
}

test "a bad option is refused" with scenarios {
  with_tool(() => {
    run = run_command("--seed rope", input: "done\n")
    expect run.exit_code == 2 and run.stdout == "" and run.stderr.contains("seed")
  })
}
