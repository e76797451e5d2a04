// These tests run the real main, with the full world, on a simulated machine.
import server/scenarios { run_command }
import ./advice

fn with_tool(scene: fn()) { scenarios.run(main, autostart: false, scene) }

test "a game reads commands until quit, and passes over nonsense" with scenarios {
  with_tool(() => {
    run = run_command("--seed 1", input: "\nxyzzy\ntravel e\nquit\nsleep\n")
    expect run.exit_code == 0 and run.stderr == ""
    expect run.stdout.contains("That means nothing here.")
    expect run.stdout.ends_with("> The reels slow, and stop.\n")
    expect run.stdout.contains("[day 16")
  })
}

test "an option that's out of range is refused" with scenarios {
  with_tool(() => {
    expect run_command(
      each("--power-cuts 101", "--seed -1", "--seed x", "--auto -1", "--watch")
    ).exit_code == 2
  })
}

test "the automatic player reports on its run" with scenarios {
  with_tool(() => {
    run = run_command("--auto 2 --watch --power-cuts 0")
    expect run.exit_code == 0 and run.stdout.starts_with("[day 22, vault] > go beach\n")
    expect run.stdout.contains("Backups             A 1, B 1, C 0, D 0, E 0\n")
    expect run.stdout.contains("Petrel saved        not yet\n")
  })
}

// Plays the lines, which are separated by commas, and returns what's printed after each.
fn replies_to(lines: Str, options: Str = "--seed 1 --power-cuts 0") -> List<Text> {
  run = run_command(options, input: lines.replace(",", "\n") + "\n")
  expect run.exit_code == 0 and run.stderr == ""
  screens = run.stdout.split_text("\n[day ").list()
  screens[1..screens.size - 1].map(screen => {
    screen.cut_text("] > ").1 else panic("every reply follows a prompt")
  })
}

fn unwrapped(reply: Str) -> Text { reply.words().list().join(" ") }

const ten_sleeps = "sleep,".repeat(10)

test "wait isn't taken for a yes" with scenarios {
  with_tool(() => {
    replies = replies_to("{ten_sleeps}sleep,wait,tapes")
    expect unwrapped(replies[10]) == advice.warning and replies[11] == replies[10]
    expect replies[12].contains("E     day 16  night 16  every 16 nights  TONIGHT")
  })
}

test "a line that isn't understood ends a warning" with scenarios {
  with_tool(() => {
    replies = replies_to("{ten_sleeps}sleep,no,sleep,travel e,sleep")
    expect replies[11] == "That means nothing here. Type help for the commands.\n"
    expect unwrapped(replies[12]) == advice.warning
    expect replies[14].contains("\nDay 16 is safe on tape E. Its copy of day 16 is gone.\n")
  })
}
