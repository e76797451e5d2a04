// The command line: its options, and the automatic player.
import server/scenarios
import ../main { expect_refusal, files, sitting, transcript, with_tool }

test "an option that's out of range is refused" with scenarios {
  with_tool(() => {
    options = each("--power-cuts 101", "--seed -1", "--seed x", "--auto -1", "--watch")
    expect sitting("", options).exit_code == 2
  })
}

test "the automatic player reports on its run" with scenarios {
  with_tool(() => {
    run = sitting("", "--auto 2 --watch --power-cuts 0")
    expect run.exit_code == 0 and run.stdout.starts_with("[day 22, vault] > go beach\n")
    expect run.stdout.contains("Backups             A 1, B 1, C 0, D 0, E 0\n")
    expect run.stdout.contains("Petrel saved        not yet\n")
  })
}

test "the automatic player lives the days that it's given" with scenarios {
  with_tool(() => {
    expect sitting("", "--auto 100 --seed 7") == transcript("hundred_automatic_days")
  })
}

test "without --save, no file is made" with scenarios {
  with_tool(() => {
    expect sitting("sleep", options: "").exit_code == 0 and files().is_empty()
  })
}

test "a game keeps its seed and its chance of power cuts" with scenarios {
  with_tool(() => {
    _ = sitting("look", "--save game --seed 3 --power-cuts 50")
    expect_refusal("--seed", "--save game --seed 4", exit_code: 2)
    expect_refusal("--power-cuts", "--save game --seed 3 --power-cuts 12", exit_code: 2)
    expect sitting("look", "--save game --seed 3 --power-cuts 50").exit_code == 0

    _ = sitting("", "--save usual")
    expect sitting("", "--save usual --power-cuts 12").exit_code == 0
    expect_refusal("--power-cuts", "--save usual --power-cuts 50", exit_code: 2)
  })
}
