// The ways to run the whole program in a test. The tests that use them are in end_to_end/, which
// has a file for each subject.
import system { FakeStdin, FakeStdout }
import tasks
import unix { FakeTerminal, Terminal }
import server/scenarios {
  CommandResult, HostProcess, main_host, run_command, start_command, write_file,
}
import ./advice
import ./helpers { from_wreck_to_lit_lamp, lines_of, sleeps, to_open_sluice }

// Runs a scene on a simulated machine that has the real program, with the full world.
pub fn with_tool(scene: fn()) { scenarios.run(main, autostart: false, scene) }

// Does the same with a small world, where there's time for many more runs and faults. That program
// reads no options, and always plays as with `--save game`.
pub fn with_small_tool(scene: fn()) { scenarios.run(small_main, autostart: false, scene) }

pub const small_setup = Setup { seed: 5, power_cuts: 50, side: 64 }

fn small_main() -> u8 {
  play_saved("game", small_setup, Given { seed: none, power_cuts: none }) catch _ {
    return io.report(1, "it stopped")
  }

  0
}

test "a game reads commands until quit, and passes over nonsense" with scenarios {
  with_tool(() => {
    run = sitting(", xyzzy, travel e, quit, sleep", "--seed 1")
    expect run.exit_code == 0 and run.stderr == ""
    expect run.stdout.contains("That means nothing here.")
    expect run.stdout.ends_with("> The reels slow, and stop.\n")
    expect run.stdout.contains("[day 16")
  })
}

pub fn input_of(script: Str) -> Text { lines_of(script).map(line => "{line}\n").join("") }

// Runs the program to its end, with the script as its input.
pub fn sitting(script: Str, options: Str = "--save game") -> CommandResult {
  run_command(options, input: input_of(script))
}

// Starts the program, and waits for its first prompt, so that a test can act between commands.
pub fn start_sitting(options: Str = "--save game", has_terminal: Bool = false) -> HostProcess {
  run = start_command(options, has_terminal: has_terminal)
  type_until_prompt(run, "", 1)
  run
}

// Types the text, and waits until the game has shown this many prompts in all.
pub fn type_until_prompt(run: HostProcess, text: Str, prompts: Size) {
  run.type_text(text)
  expect scenarios.becomes_true(10s, () => run.stdout().count("] > ") >= prompts)
}

// Plays on from any game, with no machine and no files, for tests that need many sittings. Each
// burst of lines is entered, `gap` apart, before the first of them is answered, and the next burst
// long afterwards. The input ends with the last line.
pub fn play_bursts(
  game: Game,
  bursts: [List<Text>],
  gap: Duration = 0s,
  is_terminal: Bool = false,
) -> CommandResult {
  with Stdin = FakeStdin.new(""),
      Stdout, Console = FakeStdout.new(),
      Terminal = FakeTerminal { has_piped_input: not is_terminal } {
    for number, burst in bursts {
      for at, line in burst { Stdin.after(1h * (number + 1) + gap * at, "{line}\n") }
    }

    play(game, "", _ => { _ = tasks.sleep(10s) })  // This is a slow save.
    CommandResult { stdout: Stdout.out.utf8_lossy() }
  }
}

// Expects the run to have ended well, and returns what it printed in reply to each line. If its
// script began with the script `after`, those replies are left out.
pub fn replies_in(run: CommandResult, after: Str = "") -> List<Text> {
  expect run.exit_code == 0 and run.stderr == ""
  screens = run.stdout.split_text("\n[day ").list()
  screens[1 + lines_of(after).size..screens.size - 1].map(screen => {
    screen.cut_text("] > ").1 else panic("every reply follows a prompt")
  })
}

pub fn unwrapped(reply: Str) -> Text { reply.words().list().join(" ") }

const transcripts = embed "sittings/"

// A run that ends well, and prints just what's in sittings/NAME.txt.
pub fn transcript(name: Str) -> CommandResult {
  (_, output) =
    transcripts.first_where(((file, _)) => file == "{name}.txt") else panic("no such transcript")
  CommandResult { stdout: output.utf8_lossy() }
}

pub fn files() -> Map<Text, List<u8>> { main_host().edit_disk((edit disk) => disk.files) }

pub fn changes_tried() -> Int { main_host().edit_disk((edit disk) => disk.changes_tried) }

pub fn flipped(take contents: List<u8>, at: Size) -> List<u8> {
  contents[at] ^= 1
  contents
}

// Expects a sitting to print nothing and change nothing, and to give this reason.
pub fn expect_refusal(reason: Str, options: Str = "--save game", exit_code: Int = 1) {
  before = files()
  run = sitting("sleep", options)
  expect run.exit_code == exit_code and run.stdout == ""
  expect run.stderr.contains(reason)
  expect files() == before
}

// The lines of a sitting's opening that come after "You take up where you left off."
pub fn damage_in(run: CommandResult) -> List<Text> {
  expect run.exit_code == 0
  run.stdout.cut_text("\n[day ").0.lines()[3..].map(line => "{line}")
}

pub fn put_back(older: Map<Text, List<u8>>) {
  for name, contents in older { write_file(name, contents) }
}

test "a sitting whose input fails is saved once more" {
  with Stdin = FakeStdin.new(""), Stdout, Console = FakeStdout.new(), Terminal = FakeTerminal {} {
    Stdin.read_into.answer_next(:failed(:other))
    var saves = 0
    expect play(Game.new(small_setup), "", _ => { saves += 1 }) fails io.Error { .. }
    expect saves == 2
  }
}

test "a long sleep reports each night, whatever the power does" with scenarios {
  with_tool(() => {
    expect sitting("sleep 3, tapes, travel 23", "--seed 1 --power-cuts 0")
      == transcript("three_nights")
    expect sitting("wait 2, Z 1,   SLEEP   3 , tapes", "--seed 2 --power-cuts 100")
      == transcript("six_torn_nights")
  })
}

test "a count that's out of range, or isn't a count, sleeps no night" with scenarios {
  with_tool(() => {
    lines = "sleep 0, wait 101, sleep 99999999999999999999999, sleep -1, sleep soon, sleep 2 3, "
      + "sleep day 25, sleep to day 25, tapes, sleep 1"
    expect sitting(lines, "--seed 1 --power-cuts 0") == transcript("no_such_sleep")
  })
}

// This is `to_lit_lamp`, with one long sleep in place of its eight single ones.
const to_lit_lamp_quickly = "{to_open_sluice}, sleep 8, go lagoon, {from_wreck_to_lit_lamp}"

// What a game prints for `nights` single sleeps after this script, with a blank line between them.
fn single_nights(after: Str, nights: Size, options: Str) -> Text {
  replies_in(sitting("{after}, {sleeps(nights)}", options), after).join("\n")
}

test "the ferry is saved with two long sleeps" with scenarios {
  with_tool(() => {
    options = "--seed 3 --power-cuts 50"
    run = sitting("{to_lit_lamp_quickly}, sleep 5, tapes", options)
    expect replies_in(run, after: to_open_sluice)[0] == single_nights(to_open_sluice, 8, options)

    replies = replies_in(run, after: to_lit_lamp_quickly)
    expect replies[0] == single_nights(to_lit_lamp_quickly, 5, options)
    expect replies[0].contains("You have saved the Petrel.")
    expect replies[1] == """
        Tape  Holds   Written   Reused           Next overwritten
        A     (torn)            every 2 nights   TONIGHT
        B     (torn)            every 4 nights   in 3 nights
        C     (torn)            every 8 nights   tomorrow night
        D     (torn)            every 16 nights  in 5 nights
        E     day 18  night 32  every 16 nights  in 13 nights

      """
  })
}

test "a long sleep goes on past the rescue, and every tape that it wrote is saved" with scenarios {
  set_time_limit(120s)
  with_tool(() => {
    options = "--seed 5 --power-cuts 12"
    run = sitting("{to_lit_lamp_quickly}, sleep 100, tapes", "--save game {options}")
    replies = replies_in(run, after: to_lit_lamp_quickly)
    expect replies[0] == single_nights(to_lit_lamp_quickly, 100, options)
    expect sitting("tapes, travel e, map, sleep 2") == transcript("after_a_hundred_nights")
    expect transcript("after_a_hundred_nights").stdout.contains(replies[1])

    write_file("game/B.tape", "not a tape\n")
    expect sitting("tapes, sleep 4, tapes") == transcript("damaged_tape_slept_over")
    expect sitting("tapes, travel b") == transcript("damaged_tape_good_again")
  })
}

test "a long sleep leaves the very files that single sleeps would" with scenarios {
  with_small_tool(() => {
    _ = sitting("travel e")
    before = files()
    nights = each(1, 2, 3, 11)
    _ = sitting(sleeps(nights))
    singly = files()

    put_back(before)
    _ = sitting("sleep {nights}")
    expect files() == singly and singly != before
  })
}

test "the nights before a long sleep's warning are saved, and the warning isn't" with scenarios {
  with_tool(() => {
    expect unwrapped(sitting("sleep 12", "--save game --seed 1").stdout).contains(advice.warning)
    run = sitting("sleep 12")
    expect unwrapped(run.stdout).ends_with("[day 32, vault] > {advice.warning} [day 32, vault] >")
  })
}

test "a long sleep that the disk has no room for isn't answered, and leaves nothing"
    with scenarios {
  with_tool(() => {
    _ = sitting("travel e", "--save game --seed 1")
    before = files()
    main_host().edit_disk((edit disk) => disk.free_bytes = 6_000_000)  // The five tapes fit.
    run = sitting("sleep 11")
    expect run.exit_code == 1 and run.stderr.contains("the disk is full")
    expect run.stdout.ends_with("left off.\n\n[day 16, vault] > ")
    expect files() == before
  })
}

test "a long sleep that's confirmed sleeps only the nights that were left" with scenarios {
  with_tool(() => {
    expect sitting("sleep 12, sleep 12, tapes", "--seed 1 --power-cuts 0")
      == transcript("twelve_nights")
  })
}

test "once its warning is confirmed or ended, the same words are a new sleep" with scenarios {
  with_tool(() => {
    lines = "wait 11, ,   WAIT   11 , wait 11, tapes"
    expect sitting(lines, "--seed 2 --power-cuts 50") == transcript("confirmed_then_new_sleep")
    expect sitting("sleep 12, tapes, sleep 12, sleep 12", "--seed 1 --power-cuts 0")
      == transcript("warning_ended_by_tapes")
  })
}

test "a sleep that's warned of before its first night has all of them left" with scenarios {
  with_tool(() => {
    expect sitting("sleep 12, z 3, z 3, tapes", "--seed 3 --power-cuts 100")
      == transcript("warned_before_first_night")
  })
}

test "a pipe's next line confirms a long sleep, and its last nights are saved" with scenarios {
  with_tool(() => {
    expect sitting("sleep 8, sleep 8, sleep 8", "--save game --seed 1 --power-cuts 0")
      == transcript("three_sleeps_from_a_pipe")
    expect sitting("tapes, hint, quit") == transcript("lost_and_resumed")
  })
}

test "in a new sitting, the words that were warned of are a new sleep" with scenarios {
  with_tool(() => {
    expect sitting("sleep 13", "--save game --seed 4 --power-cuts 12")
      == transcript("warned_and_left")
    expect sitting("sleep 13, sleep 13, tapes") == transcript("warned_afresh")
  })
}
