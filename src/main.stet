// The command line and the terminal. Only this module and those that save the game use ports.
import cli
import io
import system
import tasks
import unix { Terminal }
import unicode/wrapping
import ./autoplayer { Autoplayer }
import ./command { Line }
import ./game { Game, Stranded }
import ./save { Given, Mismatch, Save }
import ./save_folder { Part, Refusal, SaveFolder }
import ./scenes
import ./timeline { Percent, Setup }

const screen_width = 78.0
const usual_power_cuts = 12

// Long enough to read a line that's already been entered, and too short for a player to answer in.
const entered_line_wait = 10ms

// An adventure whose past is reachable only through five backup tapes.
// A backup that your way back needs always finishes, even if the power fails.
data Options {
  seed: u64?,  // repeat the same island and the same luck
  power_cuts: Percent?,  // the chance of a power failure each night, 12 by default
  auto: Size?,  // let the automatic player live this many days
  watch: Bool,  // with --auto, show its whole game
  save: cli.File?,  // keep the game and its tapes in this folder, or resume the one that's there
}
  where not watch or auto is not none, "--watch needs --auto",
    save is none or auto is none, "--save can't be used with --auto"

Options is cli.Cli {
  power_cuts as "--power-cuts PERCENT", auto as "--auto DAYS", save as "--save FOLDER"
}

// Wraps prose to the screen. A line that's indented is a table or a picture, and is left alone.
fn show(text: Str) {
  for line in text.lines() {
    if line.is_empty() or line.starts_with(" ") {
      Console.print(line)
    } else {
      for row in wrapping.at_spaces(line, screen_width, word => F64(word.size)) {
        Console.print(row)
      }
    }
  }
}

// Throws away every line that has been entered, but not one that's half typed. The reader remembers
// the end of the input.
fn discard_entered_lines(edit input: io.Reader) {
  loop {
    line = tasks.limit_waits(entered_line_wait, () => input.read_line()) catch e {
      match e.reason {
        :busy => return
        :canceled if not tasks.is_canceled() => continue  // Time ran out before the read began.
        else => fail e
      }
    }

    if line is none { return }
  }
}

// Calls `keep` before the opening, between each command and its reply, and when the input ends.
fn play<E>(take game: Game, opening: Str, keep: fn(Game) fails E) {
  var input = io.stdin()
  keep(game)
  show(opening)
  loop {
    io.write_stdout("\n{game.prompt()}")
    entered = input.read_line() catch e {
      keep(game)  // This is how the input ends if its terminal hangs up.
      fail e
    }

    bytes = entered else {
      keep(game)
      return Console.print("")
    }

    line = Line(bytes.utf8_lossy())
    if line.text.is_blank() { continue }
    reply = game.play(line)
    keep(game)
    show(reply)
    if line.order is some(:quit) { return }

    // This comes after the warning is shown, since a save or a stopped screen can hold that up.
    if game.has_warned() and Terminal.is_terminal(:input) { discard_entered_lines(edit input) }
  }
}

// A new game gets the `setup`, and one that's resumed has to agree with what was `given`.
fn play_saved(path: Path, setup: Setup, given: Given) {
  // Nothing is shown until the game is saved, with every command that has been played.
  claim before show(_) {
    Save.record returned _ and after Game.play returned _ { Save.record returned _ }
  }

  // The harm to avoid: a sitting that ends well, with no save since it last waited for the player.
  claim if succeeds {
    after io.Reader.read_line returned _ { Save.record returned _ }
  }

  folder = SaveFolder.open(path)
  if folder.has_game() {
    var (save, game) = Save.resume(folder, given)
    opening = scenes.resumption(game.timeline.vault.damaged_slots())
    play(game, opening, latest => save.record(latest))
  } else {
    var save = Save.start(folder)
    play(Game.new(setup), scenes.opening, latest => save.record(latest))
  }
}

fn refusal_report(folder: Str, refusal: Refusal) -> Text {
  match refusal {
    :in_use => "{folder} is in use by another run"
    :no_game => "{folder} has files in it, but no game"
    :damaged(name) => "{folder}/{name} is damaged or missing, so the game can't resume"
  }
}

fn stranded_report(folder: Str, stranded: Stranded) -> Text {
  files = stranded.damaged.map(slot => "{folder}/{Part.tape(slot).file_name()}").join(", ")
  "your last way back is on a damaged tape. To resume, put back a good copy. Damaged: {files}"
}

// Says why the game can't go on, and returns the exit code.
fn stop(reason: Str) -> u8 { io.report(1, "five-tapes: {system.unquoted_line(reason)}") }

// Returns whether every jump was right.
fn play_automatically(setup: Setup, days: Size, is_watched: Bool) -> Bool {
  var player = Autoplayer.new(setup)
  while player.tally.nights < days {
    if is_watched { show("{player.step_on_screen()}\n\n") } else { player.step() }
  }

  show(player.report())
  player.tally.wrong_jumps == 0
}

fn main() -> u8 {
  claim never uses files except [files.read, play_saved]

  options = cli.read<Options>("five-tapes") catch e { return cli.report(e) }
  seed = options.seed else u64(Random.below(1_000_000))
  setup = Setup { seed, power_cuts: options.power_cuts else usual_power_cuts }
  if options.auto is some(days) {
    return if play_automatically(setup, days, options.watch) { 0 } else { 1 }
  }

  if options.save is some(folder) {
    given = Given { seed: options.seed, power_cuts: options.power_cuts }
    play_saved(folder.path(), setup, given) catch e {
      return match e {
        Mismatch(:seed(kept)) =>
          io.report(2, "five-tapes: this game's --seed is {kept}, and can't be changed")
        Mismatch(:power_cuts(kept)) =>
          io.report(2, "five-tapes: this game's --power-cuts is {kept}, and can't be changed")
        Refusal(refusal) => stop(refusal_report(folder.text(), refusal))
        Stranded(stranded) => stop(stranded_report(folder.text(), stranded))
        io.Error(reason) => io.report(1, "five-tapes: {reason}")
      }
    }
  } else {
    play(Game.new(setup), scenes.opening, _ => {}) catch e {
      return io.report(1, "five-tapes: {e}")
    }
  }

  0
}
