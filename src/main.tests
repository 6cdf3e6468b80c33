// These tests run the real main on a simulated machine.
import server/scenarios { run_command }

fn with_game(scene: fn()) { scenarios.run(main, autostart: false, scene) }

test "a seed that isn't a number is refused" with scenarios {
  with_game(() => {
    expect run_command("--seed 1").exit_code == 0
    expect run_command("--seed mud").exit_code == 2
  })
}

test "the same seed and orders give the same game" with scenarios {
  with_game(() => {
    orders = "plant red C3-5\nfence C8\nnext 8\n"
    first = run_command("--seed 7", input: orders)
    expect first.stdout.contains("== Year 8")
    expect run_command("--seed 7", input: orders) == first
    expect run_command("--seed 8", input: orders).stdout.lines()[1..] != first.stdout.lines()[1..]
  })
}

test "nothing is read after quit" with scenarios {
  with_game(() => {
    run = run_command("", input: "quit\nnext\n")
    expect run.exit_code == 0 and run.stdout.ends_with("You leave the shore to the tide.\n")
  })
}
