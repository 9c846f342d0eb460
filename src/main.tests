// These tests run the real main on a simulated machine.
import server/scenarios { becomes_true, run_command, start_command }

fn with_tool(scene: fn()) { scenarios.run(main, autostart: false, scene) }

test "a game ends after six rounds, and its seed repeats it" with scenarios {
  with_tool(() => {
    input = "give 5 to salt if others give the rest\n" + "done\n".repeat(6) + "help\n"
    run = run_command("--seed 7", input: input)
    expect run.exit_code == 0 and run.stderr == ""
    expect run.stdout.contains("=== Round 6 of 6, the last ===")
    expect run.stdout.count("=== The promises are called in ===") == 1
    expect run_command("--seed 7", input: input) == run
    expect run_command("--seed 8", input: input) != run
  })
}

test "each line is answered as it's typed" with scenarios {
  with_tool(() => {
    game = start_command("")
    expect becomes_true(1s, () => game.stdout().ends_with("board or done?\n"))
    game.type_text("give 12 to tin\ngive 5 to wool\nwithdraw wool\n")
    expect becomes_true(1s, () => game.stdout().contains("You have no promise for Wool."))
    expect game.stdout().contains("Your promise of 12 to Tin would be called in.")
    expect game.stdout().contains("0 trade - 12 labor = -12")
    expect game.stdout().contains("You have only 4 ropes free.")
    game.type_text("quit\n")
    expect game.wait_for_exit(1s) == 0
  })
}

test "if the input ends early, nothing is settled or revealed" with scenarios {
  with_tool(() => {
    run = run_command("", input: "done\n")
    expect run.exit_code == 0
    expect run.stdout.ends_with("You leave the council, and nothing is settled.\n")
  })
}

test "a bad option is refused" with scenarios {
  with_tool(() => { expect run_command("--seed rope").exit_code == 2 })
}
