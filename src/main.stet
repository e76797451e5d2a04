// The command line and the terminal. Only this module uses ports.
import cli
import io
import unicode/wrapping
import ./autoplayer { Autoplayer }
import ./command { Line }
import ./game { Game }
import ./scenes
import ./timeline { Percent, Setup }

const screen_width = 78.0

// An adventure whose past is reachable only through five backup tapes.
// A backup that your way back needs always finishes, even if the power fails.
data Options {
  seed: u64?,                // repeat the same island and the same luck
  power_cuts: Percent = 12,  // the chance of a power failure each night
  auto: Size?,               // let the automatic player live this many days
  watch: Bool,               // with --auto, show its whole game
} where not watch or auto is not none, "--watch needs --auto"

Options is cli.Cli { power_cuts as "--power-cuts PERCENT", auto as "--auto DAYS" }

// Wraps prose to the screen. A line that's indented is a table or a picture, and is left alone.
fn show(text: Str) {
  for line in text.lines() {
    if line.is_empty() or line.starts_with(" ") {
      Console.print(line)
    } else {
      for row in wrapping.at_spaces(line, screen_width, word => F64(word.size)) {
        Console.print(row)
      }
    }
  }
}

fn play(setup: Setup) {
  var game = Game.new(setup), input = io.stdin()
  show(scenes.opening)
  loop {
    io.write_stdout("\n{game.prompt()}")
    bytes = input.read_line() else return Console.print("")
    line = Line(bytes.utf8_lossy())
    if line.text.is_blank() { continue }
    show(game.play(line))
    if line.order is some(:quit) { return }
  }
}

// Returns whether every jump was right.
fn play_automatically(setup: Setup, days: Size, is_watched: Bool) -> Bool {
  var player = Autoplayer.new(setup)
  while player.tally.nights < days {
    if is_watched { show("{player.step_on_screen()}\n\n") } else { player.step() }
  }

  show(player.report())
  player.tally.wrong_jumps == 0
}

fn main() -> u8 {
  options = cli.read<Options>("five-tapes") catch e { return cli.report(e) }
  seed = options.seed else u64(Random.below(1_000_000))
  setup = Setup { seed, power_cuts: options.power_cuts }
  if options.auto is some(days) {
    return if play_automatically(setup, days, options.watch) { 0 } else { 1 }
  }

  play(setup) catch e { return io.report(1, "five-tapes: {e}") }
  0
}
