// Sittings that are stopped by a kill, a power cut or a failing disk, or that race each other.
import tasks
import server/scenarios { CommandResult, main_host }
import ../command { Line }
import ../game { Game }
import ../helpers { lines_of }
import ../main {
  changes_tried, damage_in, files, input_of, play_bursts, put_back, sitting, small_setup,
  with_small_tool,
}

// These show the player's place and bag, the tapes, the world and the luck.
const probe = "bag, tapes, beach, map, sleep, sleep, sleep, travel b, map"

// What the probe gets from a game that has made these moves, and never stopped.
fn probe_after(moves: [Str]) -> Text {
  var game = Game.new(small_setup)
  for move in moves { _ = game.play(Line(move)) }
  play_bursts(game, [lines_of(probe)]).stdout
}

fn is_hidden(path: Str) -> Bool { path.starts_with("game/.") }

// Plays on another machine, in what `cp game/*` would make of these files.
fn resume_copy_of(originals: Map<Text, List<u8>>, script: Str) -> CommandResult {
  other = scenarios.host("backup")
  for name, contents in originals {
    if not is_hidden(name) { other.write_file(name, contents) }
  }

  other.run_command("--save game", input: input_of(script))
}

// Expects the game to have every move that the run answered, and the next wholly or not at all. A
// copy of its visible files has to resume in just the same way.
fn expect_to_resume_after(run: CommandResult, earlier: [Str], moves: [Str]) {
  answered = run.stdout.split_text("] > ").list()[1..].count(reply => not reply.is_empty())
  made = min(answered, moves.size)  // The end of the input is answered too.

  left = files()
  resumed = sitting(probe)

  // With nothing hidden, the copy is the very same files, and the time is better spent on faults.
  if left.any((name, _) => is_hidden(name)) { expect resume_copy_of(left, probe) == resumed }
  expect resumed.exit_code == 0 and not resumed.stdout.contains("damaged")
  expect resumed.stdout.contains("You take up") or (earlier.is_empty() and run.stdout.is_empty())
  expect [made, min(made + 1, moves.size)].any(count => {
    resumed.stdout.ends_with(probe_after(earlier + moves[..count]))
  })
}

// Stops a sitting with each fault in turn, of the disk's errors or else of all the other kinds. One
// test hasn't the time to try both at every call on a file.
fn expect_to_survive_faults(earlier: [Str], moves: [Str], is_disk_error: Bool) {
  with_small_tool(() => {
    if not earlier.is_empty() { _ = sitting(earlier.join(", ")) }
    run = if is_disk_error {
      simulate(only: [:error], () => sitting(moves.join(", ")))
    } else {
      simulate(except: [:error], () => sitting(moves.join(", ")))
    }

    if each(false, true) { scenarios.power_loss() }
    expect_to_resume_after(run, earlier, moves)
  })
}

test "if the disk stops the first sitting, it's resumed with every answered command"
    with scenarios {
  expect_to_survive_faults([], ["sleep"], is_disk_error: true)
}

test "whatever else stops the first sitting, it's resumed with every answered command"
    with scenarios {
  expect_to_survive_faults([], ["sleep"], is_disk_error: false)
}

test "if the disk stops a later sitting, it's resumed with every answered command" with scenarios {
  expect_to_survive_faults(
    ["beach"],
    ["take crank", "sleep", "travel e", "sleep"],
    is_disk_error: true,
  )
}

test "whatever else stops a later sitting, it's resumed with every answered command"
    with scenarios {
  expect_to_survive_faults(
    ["beach"],
    ["take crank", "sleep", "travel e", "sleep"],
    is_disk_error: false,
  )
}

// This sleep writes all five tapes.
test "if the disk stops a long sleep, it's resumed with all of its nights or none" with scenarios {
  expect_to_survive_faults(["travel e"], ["sleep 11"], is_disk_error: true)
}

test "whatever else stops a long sleep, it's resumed with all of its nights or none"
    with scenarios {
  expect_to_survive_faults(["travel e"], ["sleep 11"], is_disk_error: false)
}

test "a copy of the visible files resumes after a kill near the end of a save" with scenarios {
  with_small_tool(() => {
    _ = sitting("sleep 10, sleep, sleep")  // No warning is left to stop it.
    (before, changes_before) = (files(), changes_tried())
    _ = sitting("sleep 100")
    changes = changes_tried() - changes_before

    // The last two changes are the world's rename and a sync.
    put_back(before)
    main_host().edit_disk((edit disk) => disk.snapshot_at = changes - 2)
    _ = sitting("sleep 100")
    left = main_host().edit_disk((edit disk) => disk.at_snapshot().files)
    expect left["game/game.world"] == before["game/game.world"]

    resumed = resume_copy_of(left, "look")
    expect damage_in(resumed).is_empty() and resumed.stdout.contains("[day 133, vault]")
  })
}

test "of two runs that start at once, each plays in full or is refused" with scenarios {
  with_small_tool(() => {
    runs = simulate(only: [], () => tasks.map_index(2, _ => sitting("sleep")))
    played = runs.count(run => run.exit_code == 0)
    expect played >= 1 and runs.all(run => run.exit_code == 0 or run.stdout.is_empty())
    expect sitting(probe).stdout.ends_with(probe_after(["sleep", "sleep"][..played]))
  })
}
