// These tests run the real main on a simulated machine.
import server/scenarios { becomes_true, run_command, start_command }

fn with_game(scene: fn()) { scenarios.run(main, autostart: false, scene) }

test "each line is answered before the next is typed" with scenarios {
  with_game(() => {
    process = start_command("")
    expect becomes_true(1s, () => process.stdout().contains("Which animal are you?"))
    process.type_text("1\n")
    expect becomes_true(1s, () => process.stdout().contains("Monday"))
    process.type_text("quit\n")
    expect process.wait_for_exit(1s) == 0
  })
}

test "a seed repeats a game, and the end of the input ends it" with scenarios {
  with_game(() => {
    input = "1\neat a shark, a crocodile, a raptor and a T. rex\n"
    first = run_command("--seed 7", input: input)
    expect first.exit_code == 0 and first.stderr == ""
    expect run_command("--seed 7", input: input) == first
    expect run_command("--seed x").exit_code == 2
  })
}
