// What a resume makes of files that have been damaged, removed or put back.
import server/scenarios { write_file }
import ../advice
import ../helpers { sleeps }
import ../main {
  damage_in, expect_refusal, files, flipped, replies_in, sitting, transcript, unwrapped, with_tool,
}

test "a game whose state or world is damaged, missing or older is refused" with scenarios {
  with_tool(() => {
    name = each("game/game.state", "game/game.world")
    _ = sitting("look", "--save game --seed 1 --power-cuts 0")
    older = files()[name]

    // This ends in the very world that it began in.
    _ = sitting("sleep, travel b")
    right = files()[name]
    write_file(name, flipped(right, right.size / 2))
    expect_refusal(name)
    write_file(name, older)
    expect_refusal("the game can't resume")
    scenarios.remove_file(name)
    expect_refusal(name)

    write_file(name, right)
    expect sitting("travel b").stdout.contains("the evening of day 22")
  })
}

test "an older state takes the player back without a word, if the world's file is as it was"
    with scenarios {
  with_tool(() => {
    _ = sitting("travel e", "--save game --seed 1")
    (older, then) = (files(), sitting("bag"))
    _ = sitting("travel a, go beach, take crank, travel e, go harbour, read, quit")
    write_file("game/game.state", older["game/game.state"])
    expect files() == older and sitting("bag") == then
    expect then.stdout.contains("[day 16, vault] > Your bag is empty.")

    // It's refused while the world is different, and after any night.
    _ = sitting(each("travel a", "sleep, travel e"))
    write_file("game/game.state", older["game/game.state"])
    expect_refusal("game/game.world is damaged or missing")
  })
}

test "a damaged tape is refused until its night, and may not cost the game" with scenarios {
  with_tool(() => {
    _ = sitting("{sleeps(10)}, sleep", "--save game --seed 1 --power-cuts 0")
    write_file("game/B.tape", "not a tape\n")
    expect sitting("sleep, tapes, travel b, travel 30", "--save game --seed 1")
      == transcript("damaged_tape")
    expect sitting("travel e, sleep, sleep, sleep, tapes, travel b, travel 28")
      == transcript("damaged_tape_reused")

    write_file("game/A.tape", "")
    write_file("game/B.tape", "x")
    write_file("game/E.tape", "not a tape\n")
    expect_refusal("game/A.tape, game/B.tape, game/E.tape")
  })
}

fn expect_only_tape_a_to_be_damaged() {
  run = sitting("travel a, travel b, travel c, travel d, travel e")
  expect damage_in(run) == ["Tape A is damaged."]
  for at, words in ["A fails its checks", "day 22", "C is torn", "day 8", "day 16"] {
    expect replies_in(run)[at].contains(words)
  }
}

test "each kind of damage costs only that tape, until its file is put back" with scenarios {
  with_tool(() => {
    // Both backups on tape A are of day 21, and the twin has the same seed and the same moves.
    moves = "sleep, travel a, sleep"
    _ = sitting(moves, "--save twin --seed 1 --power-cuts 0")
    _ = sitting("look", "--save game --seed 1 --power-cuts 0")
    older = files()["game/A.tape"]
    _ = sitting(moves)

    right = files()["game/A.tape"]
    changed = [0, right.size / 2, right.size - 1].map(at => flipped(right, at))
    for wrong in changed + [right + [0], older, files()["game/B.tape"], files()["twin/A.tape"]] {
      write_file("game/A.tape", wrong)
      expect_only_tape_a_to_be_damaged()
    }

    scenarios.remove_file("game/A.tape")
    expect_only_tape_a_to_be_damaged()

    expect damage_in(sitting("sleep")) == ["Tape A is damaged."]
    write_file("game/A.tape", right)
    mended = sitting("travel a")
    expect damage_in(mended).is_empty() and mended.stdout.contains("the evening of day 21")
  })
}

test "damaged tapes are listed in order, even one that was torn" with scenarios {
  with_tool(() => {
    _ = sitting("look")
    for letter in ["E", "A", "C"] { scenarios.remove_file("game/{letter}.tape") }
    run = sitting("tapes")
    expect damage_in(run) == ["Tape A is damaged.", "Tape C is damaged.", "Tape E is damaged."]
    expect run.stdout.count("(damaged)") == 3
  })
}

test "a game that was given up while a tape was damaged is lost until that's put back"
    with scenarios {
  with_tool(() => {
    _ = sitting("sleep", "--save game --seed 1 --power-cuts 0")
    right = files()["game/E.tape"]
    scenarios.remove_file("game/E.tape")
    expect unwrapped(sitting("sleep, sleep, sleep").stdout).contains(advice.no_way_back)
    expect unwrapped(sitting("hint").stdout).contains(advice.no_way_back)

    write_file("game/E.tape", right)
    expect sitting(" ").exit_code == 0
    scenarios.remove_file("game/E.tape")
    expect_refusal("game/E.tape")
  })
}
