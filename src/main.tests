// These tests run the real main on a simulated machine.
import server/scenarios { run_command }

test "a seed that isn't a number is refused" with scenarios {
  scenarios.run(main, autostart: false, () => {
    expect run_command("--seed 1").exit_code == 0
    expect run_command("--seed mud").exit_code == 2
  })
}
