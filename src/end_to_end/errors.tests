// The exact words and exit code for each way in which the program gives up. The folder's name has a
// space, which shows where a message puts it in quotes.
import server/scenarios { CommandResult, remove_file, write_file }
import ../main { sitting, start_sitting, with_tool }

const saved = "--save 'my game'"

fn stopped(exit_code: Int, reason: Str) -> CommandResult {
  CommandResult { exit_code, stderr: "five-tapes: {reason}\n" }
}

test "an option that differs from the game's own is told its value" with scenarios {
  with_tool(() => {
    _ = sitting("", "{saved} --seed 3")
    expect sitting("", "{saved} --seed 4")
      == stopped(2, "this game's --seed is 3, and can't be changed")
    expect sitting("", "{saved} --power-cuts 4")
      == stopped(2, "this game's --power-cuts is 12, and can't be changed")
  })
}

test "a folder that isn't a game's is named" with scenarios {
  with_tool(() => {
    write_file("my game/letter", "Dear Maud")
    expect sitting("", saved) == stopped(1, "my game has files in it, but no game")
    expect sitting("", "--save 'my game/letter'")
      == stopped(1, `"my game/letter": it isn't a folder`)
  })
}

test "a folder that's in use is named" with scenarios {
  with_tool(() => {
    first = start_sitting(saved)
    expect sitting("", saved) == stopped(1, "my game is in use by another run")
    first.close_input()
    expect first.wait_for_exit(10s) == 0
  })
}

test "the files that stop a resume are named" with scenarios {
  with_tool(() => {
    _ = sitting("", saved)
    for letter in ["B", "D", "E"] { remove_file("my game/{letter}.tape") }
    reason = "your last way back is on a damaged tape. To resume, put back a good copy. "
      + "Damaged: my game/B.tape, my game/D.tape, my game/E.tape"
    expect sitting("", saved) == stopped(1, reason)

    remove_file("my game/game.world")
    expect sitting("", saved)
      == stopped(1, "my game/game.world is damaged or missing, so the game can't resume")
  })
}
