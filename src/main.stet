// The command line and the terminal. Only this module, its complaints and the saves use ports.
import cli
import io
import tasks
import unix { Terminal }
import unicode/wrapping
import ./autoplayer { Autoplayer }
import ./command { Line }
import ./complaint
import ./game { Game, Stranded }
import ./save { Given, Mismatch, Save }
import ./save_folder { SaveFolder, Unplayable }
import ./scenes
import ./timeline { Percent, Setup }

const screen_width = 78.0
const usual_power_cuts = 12

// Long enough to read a line that's already been entered, and too short for a player to answer in.
const entered_line_wait = 10ms

// An adventure whose past is reachable only through five backup tapes.
// A backup that your way back needs always finishes, even if the power fails.
data Options {
  seed: u64?,  // repeat the same island and the same luck
  power_cuts: Percent?,  // the chance of a power failure each night, 12 by default
  auto: Size?,  // let the automatic player live this many days
  watch: Bool,  // with --auto, show its whole game
  save: cli.File?,  // keep the game and its tapes in this folder, or resume the one that's there
}
  where not watch or auto is not none, "--watch needs --auto",
    save is none or auto is none, "--save can't be used with --auto"

Options is cli.Cli {
  power_cuts as "--power-cuts PERCENT", auto as "--auto DAYS", save as "--save FOLDER"
}

// Wraps prose to the screen. A line that's indented is a table or a picture, and is left alone.
fn show(text: Str) {
  for line in text.lines() {
    if line.is_empty() or line.starts_with(" ") {
      Console.print(line)
    } else {
      for row in wrapping.at_spaces(line, screen_width, word => F64(word.size)) {
        Console.print(row)
      }
    }
  }
}

// Throws away every line that has been entered, but not one that's half typed. The reader remembers
// the end of the input.
fn discard_entered_lines(edit input: io.Reader) {
  loop {
    line = tasks.limit_waits(entered_line_wait, () => input.read_line()) catch e {
      match e.reason {
        :busy => return
        :canceled if not tasks.is_canceled() => continue  // Time ran out before the read began.
        else => fail e
      }
    }

    if line is none { return }
  }
}

// Calls `keep` before the opening, between each command and its reply, and when the input ends.
fn play<E>(take game: Game, opening: Str, keep: fn(Game) fails E) {
  var input = io.stdin()
  keep(game)
  show(opening)
  loop {
    io.write_stdout("\n{game.prompt()}")
    entered = input.read_line() catch e {
      keep(game)  // This is how the input ends if its terminal hangs up.
      fail e
    }

    bytes = entered else {
      keep(game)
      return Console.print("")
    }

    line = Line(bytes.utf8_lossy())
    if line.text.is_blank() { continue }
    reply = game.play(line)
    keep(game)
    show(reply)
    if line.order is some(:quit) { return }

    // This comes after the warning is shown, since a save or a stopped screen can hold that up.
    if game.has_warned() and Terminal.is_terminal(:input) { discard_entered_lines(edit input) }
  }
}

// A new game gets the `setup`, and one that's resumed has to agree with what was `given`.
fn play_saved(path: Path, setup: Setup, given: Given) {
  // Nothing is shown until the game is saved, with every command that has been played.
  claim before show(_) {
    Save.record returned _ and after Game.play returned _ { Save.record returned _ }
  }

  // The harm to avoid: a sitting that ends well, with no save since it last waited for the player.
  claim if succeeds {
    after io.Reader.read_line returned _ { Save.record returned _ }
  }

  folder = SaveFolder.open(path)
  if folder.has_game() {
    var (save, game) = Save.resume(folder, given)
    opening = scenes.resumption(game.timeline.vault.damaged_slots())
    play(game, opening, latest => save.record(latest))
  } else {
    var save = Save.start(folder)
    play(Game.new(setup), scenes.opening, latest => save.record(latest))
  }
}

// Each of the three modes returns the exit code.
fn run_unsaved(setup: Setup) -> u8 {
  play(Game.new(setup), scenes.opening, _ => {}) catch e {
    return complaint.of_io_error(e).report()
  }

  0
}

fn run_saved(folder: cli.File, setup: Setup, given: Given) -> u8 {
  play_saved(folder.path(), setup, given) catch e {
    worded = match e {
      Mismatch(mismatch) => complaint.of_mismatch(mismatch)
      Unplayable(unplayable) => complaint.of_unplayable(folder.text(), unplayable)
      Stranded(stranded) => complaint.of_stranded(folder.text(), stranded)
      io.Error(error) => complaint.of_io_error(error)
    }

    return worded.report()
  }

  0
}

// A wrong jump needs no complaint, since the player's report counts them.
fn run_automatically(setup: Setup, days: Size, is_watched: Bool) -> u8 {
  var player = Autoplayer.new(setup)
  while player.tally.nights < days {
    if is_watched { show("{player.step_on_screen()}\n\n") } else { player.step() }
  }

  show(player.report())
  if player.tally.wrong_jumps == 0 { 0 } else { 1 }
}

fn main() -> u8 {
  claim never uses files except [files.read, play_saved]

  options = cli.read<Options>("five-tapes") catch e { return cli.report(e) }
  seed = options.seed else u64(Random.below(1_000_000))
  setup = Setup { seed, power_cuts: options.power_cuts else usual_power_cuts }
  if options.auto is some(days) {
    run_automatically(setup, days, options.watch)
  } else if options.save is some(folder) {
    run_saved(folder, setup, Given { seed: options.seed, power_cuts: options.power_cuts })
  } else {
    run_unsaved(setup)
  }
}
