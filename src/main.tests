// These tests run the real main, with the full world, on a simulated machine.
import server/scenarios { run_command }

fn with_tool(scene: fn()) { scenarios.run(main, autostart: false, scene) }

test "a game reads commands until quit, and passes over nonsense" with scenarios {
  with_tool(() => {
    run = run_command("--seed 1", input: "\nxyzzy\ntravel e\nquit\nsleep\n")
    expect run.exit_code == 0 and run.stderr == ""
    expect run.stdout.contains("That means nothing here.")
    expect run.stdout.ends_with("> The reels slow, and stop.\n")
    expect run.stdout.contains("[day 16")
  })
}

test "an option that's out of range is refused" with scenarios {
  with_tool(() => {
    expect run_command(
      each("--power-cuts 101", "--seed -1", "--seed x", "--auto -1", "--watch")
    ).exit_code == 2
  })
}

test "the automatic player reports on its run" with scenarios {
  with_tool(() => {
    run = run_command("--auto 2 --watch --power-cuts 0")
    expect run.exit_code == 0 and run.stdout.starts_with("[day 22, vault] > go beach\n")
    expect run.stdout.contains("Backups             A 1, B 1, C 0, D 0, E 0\n")
    expect run.stdout.contains("Petrel saved        not yet\n")
  })
}
