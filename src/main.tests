// These tests run the real main on a simulated machine.
import server/scenarios { run_command }
import ./typing { type_in }

fn with_game(scene: fn()) { scenarios.run(main, autostart: false, scene) }

test "a seed that isn't a number is refused" with scenarios {
  with_game(() => {
    expect run_command("--seed 1").exit_code == 0
    expect run_command("--seed mud").exit_code == 2
  })
}

test "the same seed and orders give the same game" with scenarios {
  with_game(() => {
    orders = "plant red C3-5\nfence C8\nnext 8\n"
    first = run_command("--seed 7", input: orders)
    expect first.stdout.contains("== Year 8")
    expect run_command("--seed 7", input: orders) == first
    expect run_command("--seed 8", input: orders).stdout.lines()[1..] != first.stdout.lines()[1..]
  })
}

test "nothing is read after quit" with scenarios {
  with_game(() => {
    run = run_command("", input: "quit\nnext\n")
    expect run.exit_code == 0 and run.stdout.ends_with("You leave the shore to the tide.\n")
  })
}

test "a game with no seed is a new one, and the seed in its title replays it" with scenarios {
  with_game(() => {
    orders = "plant red C3-5\nnext 8\n"
    first = run_command("", input: orders)
    (_, some(rest)) = first.stdout.lines()[0].cut_text("(seed ") else panic("no seed in the title")
    expect run_command("--seed {rest.trim_suffix(")")}", input: orders) == first
    expect run_command("", input: orders).stdout != first.stdout
  })
}

test "every line is answered and printed, until the game is lost" with scenarios {
  with_game(() => {
    var sitting = Session.new(7)
    typed: [Str] = ["help", "", "fence C8", "dance", "undo", "next 30"]
    var lines = sitting.opening()
    for answer in type_in(edit sitting, typed) { lines.append(answer) }

    run = run_command("--seed 7", input: typed.join("\r\n") + "\nnext\n")
    expect run.exit_code == 0 and run.stderr == ""
    expect run.stdout == lines.join("\n") + "\n" and run.stdout.ends_with("You lose.\n")
  })
}

test "a coast is picked by name, with or without a seed, and the bay is the default"
    with scenarios {
  with_game(() => {
    orders = "plant red C3-5\nnext 8\n"
    expect run_command("--seed 7 --coast bay", input: orders)
      == run_command("--seed 7", input: orders)
    for name in ["delta", "ponds", "dam"] {
      first = run_command("--coast {name}", input: orders)
      (_, some(rest)) =
        first.stdout.lines()[0].cut_text("(seed ") else panic("no seed in the title")
      expect first.exit_code == 0 and rest.ends_with(", {name})")
      expect run_command("--seed {rest.cut(',').0} --coast {name}", input: orders) == first
    }
  })
}

test "any other coast is refused, and the error and --help list the coasts" with scenarios {
  with_game(() => {
    run = run_command(each("--coast reef", "--seed 1 --coast Delta", "--coast pond", "--coast="))
    expect run.exit_code == 2 and run.stdout == ""
    help = run_command("--help").stdout
    for name in ["bay", "delta", "ponds", "dam"] {
      expect run.stderr.contains(name) and help.contains(name)
    }
  })
}
