// The command line and the terminal. Only this module uses ports.
import cli
import io
import unicode/wrapping
import ./command
import ./game { Game }
import ./scenes
import ./timeline { Percent, Setup }

const screen_width = 78.0

// An adventure whose past is reachable only through five backup tapes.
data Options {
  seed: u64?,                // repeat the same island and the same luck
  power_cuts: Percent = 12,  // the chance of a power failure each night
}

Options is cli.Cli { power_cuts as "--power-cuts PERCENT" }

// Wraps prose to the screen. A line that's indented is a table or a picture, and is left alone.
fn show(text: Str) {
  for line in text.lines() {
    if line.is_empty() or line.starts_with(" ") {
      Console.print(line)
    } else {
      for row in wrapping.at_spaces(line, screen_width, word => F64(word.size)) {
        Console.print(row)
      }
    }
  }
}

fn play(setup: Setup) {
  var game = Game.new(setup), input = io.stdin()
  show(scenes.opening)
  loop {
    io.write_stdout("\n{game.prompt()}")
    bytes = input.read_line() else return Console.print("")
    line = bytes.utf8_lossy()
    if line.is_blank() { continue }
    order = command.parse(line) else {
      show("That means nothing here. Type help for the commands.")
      continue
    }

    show(game.play(order))
    if order == :quit { return }
  }
}

fn main() -> u8 {
  options = cli.read<Options>("five-tapes") catch e { return cli.report(e) }
  seed = options.seed else u64(Random.below(1_000_000))
  play(Setup { seed, power_cuts: options.power_cuts }) catch e {
    return io.report(1, "five-tapes: {e}")
  }

  0
}
