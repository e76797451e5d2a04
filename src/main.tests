// The ways to run the whole program in a test, and then the tests of how it reads its input. Each
// other subject has a file of its own in end_to_end/.
import system { FakeStdin, FakeStdout }
import tasks
import unix { FakeTerminal, Terminal }
import server/scenarios {
  CommandResult, HostProcess, main_host, run_command, start_command, write_file,
}
import ./helpers { lines_of }

// Runs a scene on a simulated machine that has the real program, with the full world.
pub fn with_tool(scene: fn()) { scenarios.run(main, autostart: false, scene) }

// Does the same with a small world, where there's time for many more runs and faults. That program
// reads no options, and always plays as with `--save game`.
pub fn with_small_tool(scene: fn()) { scenarios.run(small_main, autostart: false, scene) }

pub const small_setup = Setup { seed: 5, power_cuts: 50, side: 64 }

fn small_main() -> u8 {
  play_saved("game", small_setup, Given { seed: none, power_cuts: none }) catch _ {
    return io.report(1, "it stopped")
  }

  0
}

// `lines_of` says how a script is written.
pub fn input_of(script: Str) -> Text { lines_of(script).map(line => "{line}\n").join("") }

// Runs the program to its end, with the script as its input.
pub fn sitting(script: Str, options: Str = "--save game") -> CommandResult {
  run_command(options, input: input_of(script))
}

// Starts the program, and waits for its first prompt, so that a test can act between commands.
pub fn start_sitting(options: Str = "--save game", has_terminal: Bool = false) -> HostProcess {
  run = start_command(options, has_terminal: has_terminal)
  type_until_prompt(run, "", 1)
  run
}

// Types the text, and waits until the game has shown this many prompts in all.
pub fn type_until_prompt(run: HostProcess, text: Str, prompts: Size) {
  run.type_text(text)
  expect scenarios.becomes_true(10s, () => run.stdout().count("] > ") >= prompts)
}

// Plays on from any game, with no machine and no files, for tests that need many sittings. Each
// burst of lines is entered, `gap` apart, before the first of them is answered, and the next burst
// long afterwards. The input ends with the last line.
pub fn play_bursts(
  game: Game,
  bursts: [List<Text>],
  gap: Duration = 0s,
  is_terminal: Bool = false,
) -> CommandResult {
  with Stdin = FakeStdin.new(""),
      Stdout, Console = FakeStdout.new(),
      Terminal = FakeTerminal { has_piped_input: not is_terminal } {
    for number, burst in bursts {
      for at, line in burst { Stdin.after(1h * (number + 1) + gap * at, "{line}\n") }
    }

    play(game, "", _ => { _ = tasks.sleep(10s) })  // This is a slow save.
    CommandResult { stdout: Stdout.out.utf8_lossy() }
  }
}

// Expects the run to have ended well, and returns what it printed in reply to each line. If its
// script began with the script `after`, those replies are left out.
pub fn replies_in(run: CommandResult, after: Str = "") -> List<Text> {
  expect run.exit_code == 0 and run.stderr == ""
  screens = run.stdout.split_text("\n[day ").list()
  screens[1 + lines_of(after).size..screens.size - 1].map(screen => {
    screen.cut_text("] > ").1 else panic("every reply follows a prompt")
  })
}

pub fn unwrapped(reply: Str) -> Text { reply.words().list().join(" ") }

const transcripts = embed "sittings/"

// A run that ends well, and prints just what's in sittings/NAME.txt.
pub fn transcript(name: Str) -> CommandResult {
  (_, output) =
    transcripts.first_where(((file, _)) => file == "{name}.txt") else panic("no such transcript")
  CommandResult { stdout: output.utf8_lossy() }
}

pub fn files() -> Map<Text, List<u8>> { main_host().edit_disk((edit disk) => disk.files) }

pub fn changes_tried() -> Int { main_host().edit_disk((edit disk) => disk.changes_tried) }

pub fn flipped(take contents: List<u8>, at: Size) -> List<u8> {
  contents[at] ^= 1
  contents
}

// Expects a sitting to print nothing and change nothing, and to give this reason.
pub fn expect_refusal(reason: Str, options: Str = "--save game", exit_code: Int = 1) {
  before = files()
  run = sitting("sleep", options)
  expect run.exit_code == exit_code and run.stdout == ""
  expect run.stderr.contains(reason)
  expect files() == before
}

// The lines of a sitting's opening that come after "You take up where you left off."
pub fn damage_in(run: CommandResult) -> List<Text> {
  expect run.exit_code == 0
  run.stdout.cut_text("\n[day ").0.lines()[3..].map(line => "{line}")
}

pub fn put_back(older: Map<Text, List<u8>>) {
  for name, contents in older { write_file(name, contents) }
}

test "a game reads commands until quit, and passes over nonsense" with scenarios {
  with_tool(() => {
    run = sitting(", xyzzy, travel e, quit, sleep", "--seed 1")
    expect run.exit_code == 0 and run.stderr == ""
    expect run.stdout.contains("That means nothing here.")
    expect run.stdout.ends_with("> The reels slow, and stop.\n")
    expect run.stdout.contains("[day 16")
  })
}

test "a last line with no line break is answered and saved" with scenarios {
  with_small_tool(() => {
    run = start_sitting()
    run.type_text("sleep")
    run.close_input()
    expect run.wait_for_exit(10s) == 0 and run.stdout().contains("Day 23 breaks")
    expect sitting("").stdout.contains("[day 23, vault] > ")
  })
}

test "a sitting whose input fails is saved once more" {
  with Stdin = FakeStdin.new(""), Stdout, Console = FakeStdout.new(), Terminal = FakeTerminal {} {
    Stdin.read_into.answer_next(:failed(:other))
    var saves = 0
    expect play(Game.new(small_setup), "", _ => { saves += 1 }) fails io.Error { .. }
    expect saves == 2
  }
}
