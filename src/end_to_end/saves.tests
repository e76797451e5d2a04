// Keeping a game with --save, and taking it up again.
import server/scenarios { main_host, read_file_bytes, write_file }
import ../helpers { OwnFile, from_wreck_to_lit_lamp, sleeps, to_open_sluice }
import ../main {
  changes_tried, expect_refusal, files, sitting, start_sitting, transcript, type_until_prompt,
  with_small_tool, with_tool,
}

test "the ferry is saved in two sittings" with scenarios {
  with_tool(() => {
    lines = "{to_open_sluice}, {sleeps(3)}, go harbour, quit"
    expect sitting(lines, "--save game --seed 3 --power-cuts 50") == transcript("first_half")

    more = "bag, tapes, {sleeps(5)}, go lagoon, {from_wreck_to_lit_lamp}, {sleeps(5)}"
    expect sitting(more) == transcript("second_half")
    expect sitting("hint").stdout.contains("You've saved the Petrel.")
  })
}

test "a night changes only its own tape's file, and nothing else changes any" with scenarios {
  with_tool(() => {
    _ = sitting("look", "--save game --seed 1 --power-cuts 50")
    for (lines, changed) in [
      ("sleep", "B"),
      ("travel e, beach, map", ""),
      ("sleep, travel d", "A"),
    ] {
      before = files()
      expect sitting(lines).exit_code == 0
      for letter in ["A", "B", "C", "D", "E"] {
        name = "game/{letter}.tape"
        expect (read_file_bytes(name) != before[name]) == (letter == changed)
      }
    }
  })
}

test "while the files are sound, a command that changes nothing writes nothing" with scenarios {
  with_small_tool(() => {
    run = start_sitting()
    scenarios.remove_file("game/game.world")
    type_until_prompt(run, "sleep 12\n", 2)
    changes = changes_tried()
    run.type_text("look\nxyzzy\ntravel 99\nsleep\n{each("", "quit\n")}")
    run.close_input()
    expect run.wait_for_exit(10s) == 0
    expect changes_tried() == changes
  })
}

test "stray drafts are cleared at a start and at a resume, and a letter is kept" with scenarios {
  with_tool(() => {
    write_file("game/five-tapes-draft.A.tape", "cut short")
    write_file("game/.five-tapes-draft.game.state", "cut short")
    script = "travel e, sleep, tapes, travel 16, go beach"
    expect sitting(script, "--save game --seed 9 --power-cuts 0")
      == transcript("started_among_drafts")
    own_paths = OwnFile.all.map(file => "game/{file.file_name}")
    expect files().keys().sorted() == own_paths
    expect_refusal("--power-cuts", "--save game --power-cuts 12", exit_code: 2)

    write_file("game/letter.txt", "Dear Maud\n")
    write_file("game/five-tapes-draft.game.world", "cut short")
    expect sitting("look, travel 16") == transcript("resumed_beside_a_letter")
    expect files().keys().sorted() == own_paths + ["game/letter.txt"]
    expect files()["game/letter.txt"] == "Dear Maud\n".bytes

    write_file("game/game.world", "not a world\n")
    expect_refusal("game.world")
  })
}

test "a folder that can't be played in is refused" with scenarios {
  with_tool(() => {
    write_file("game/letter.txt", "Dear Maud,\n")
    expect_refusal("game has files in it, but no game")
    expect_refusal("game/letter.txt", "--save game/letter.txt")
    expect_refusal("--auto", "--save other --auto 3", exit_code: 2)
  })
}

test "a folder is in use until its run ends or is killed" with scenarios {
  with_tool(() => {
    first = start_sitting("--save game --seed 1")
    first.type_text("go beach\n")
    expect scenarios.becomes_true(10s, () => first.stdout().contains("The beach."))
    expect_refusal("in use")

    first.signal(:kill)
    _ = first.wait_for_exit(1s)
    expect sitting("look").stdout.contains("[day 22, beach] > The beach.")
  })
}

test "a command that can't be saved isn't answered" with scenarios {
  with_tool(() => {
    _ = sitting("beach", "--save game --seed 1")
    main_host().edit_disk((edit disk) => disk.free_bytes = 0)
    run = sitting("look, {each("take crank", "sleep", "travel e")}, look")
    expect run.exit_code == 1 and run.stderr.contains("the disk is full")
    expect run.stdout.ends_with("an iron crank.\n\n[day 22, beach] > ")

    main_host().edit_disk((edit disk) => disk.free_bytes = 10_000_000)
    expect sitting("take crank").stdout.contains("[day 22, beach] > You take an iron crank")
  })
}
