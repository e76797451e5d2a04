// The warning before a command that would lose the game, and the backups that are spared.
import server/scenarios
import ../advice
import ../command { Line }
import ../game { Game }
import ../helpers { lines_of, sleeps, to_lit_lamp }
import ../main { play_bursts, replies_in, sitting, transcript, unwrapped, with_tool }
import ../timeline { Percent, Setup }

// With no power cuts, the next sleep would overwrite the last early day, which is on tape E.
const to_last_tape = sleeps(10)

// With seed 15 and 50% power cuts, this ends on day 19, with no early day left on tape.
const to_unsaved_day = "{to_lit_lamp}, {sleeps(3)}"

test "wait isn't taken for a yes" with scenarios {
  with_tool(() => {
    run = sitting("{to_last_tape}, sleep, wait, tapes", "--seed 1 --power-cuts 0")
    replies = replies_in(run, after: to_last_tape)
    expect unwrapped(replies[0]) == advice.warning and replies[1] == replies[0]
    expect replies[2].contains("E     day 16  night 16  every 16 nights  TONIGHT")
  })
}

test "a line that isn't understood ends a warning" with scenarios {
  with_tool(() => {
    run = sitting("{to_last_tape}, sleep, no, sleep, travel e, sleep", "--seed 1 --power-cuts 0")
    replies = replies_in(run, after: to_last_tape)
    expect replies[1] == "That means nothing here. Type help for the commands.\n"
    expect unwrapped(replies[2]) == advice.warning
    expect replies[4].contains("\nDay 16 is safe on tape E. Its copy of day 16 is gone.\n")
  })
}

test "other words for a sleep are warned of afresh, and can then be repeated" with scenarios {
  with_tool(() => {
    run = sitting("{to_last_tape}, sleep, wait, ,   WAIT ", "--seed 1 --power-cuts 0")
    replies = replies_in(run, after: to_last_tape)
    expect unwrapped(replies[1]) == advice.warning and replies[2] == ""
    expect replies[3].contains("\nDay 32 is safe on tape E. Its copy of day 16 is gone.\n")
    expect unwrapped(replies[3]).ends_with(advice.no_way_back)
  })
}

test "other words for a jump are warned of afresh, and can then be repeated" with scenarios {
  with_tool(() => {
    script = "{to_unsaved_day}, travel c, restore c, travel tape c, Travel  tape C"
    run = sitting(script, "--seed 15 --power-cuts 50")
    replies = replies_in(run, after: to_unsaved_day).map(reply => unwrapped(reply))
    expect replies[..3].all(reply => reply == advice.warning)
    expect replies[3].ends_with("the evening of day 22. {advice.no_way_back}")
  })
}

// Each position is one command from losing, and has four wordings of it.
pub table Brink | seed: u64 | power_cuts: Percent | way_there: Str | wordings: Str {
  last_tape     | 1         | 0                   | to_last_tape   | "sleep, wait, z, the sleep"
  unsaved_day   | 15        | 50                  | to_unsaved_day | "travel c, restore c, travel tape c, travel 22"
}

pub fn Brink.game(self) -> Game {
  var game = Game.new(Setup { seed: @seed, power_cuts: @power_cuts, side: 64 })
  for move in lines_of(@way_there) { _ = game.play(Line(move)) }
  game
}

pub type Wording = Int where 0 <= it < 4
pub type Harmless = look | tapes | no | the
pub type Typed = fatal(Wording, is_shouted: Bool, is_spaced: Bool) | harmless(Harmless) | blank

pub fn Typed.text(self, brink: Brink) -> Text {
  match self {
    :fatal(wording, is_shouted, is_spaced) => {
      words = lines_of(brink.wordings)[wording]
      spaced: Text = if is_spaced { " {words.replace(" ", " \t ")}  " } else { words }
      if is_shouted { spaced.upper_ascii() } else { spaced }
    }
    :harmless(word) => word.name
    :blank => " "
  }
}

// Expects the game to be lost just by the same words twice running, with the warning between them.
fn expect_only_a_repeat_to_lose(brink: Brink, lines: [Typed]) {
  replies = replies_in(play_bursts(brink.game(), [lines.map(line => line.text(brink))]))
  var warned_of: Wording? = none
  for index, line in lines {
    reply = unwrapped(replies[index])
    match line {
      :fatal(wording, _, _) if warned_of == wording => {
        expect reply.ends_with(advice.no_way_back)
        return
      }
      :fatal(wording, _, _) => {
        expect reply == advice.warning
        warned_of = wording
      }
      :harmless(_) => {
        expect reply != advice.warning and not reply.contains(advice.no_way_back)
        warned_of = none
      }
      :blank => expect reply == ""
    }
  }
}

test "a warning is confirmed just by the same words, on the next line that isn't blank" {
  var lines: List<Typed> = [:fatal(each(0..4), false, false)]
  between: Typed? = each(none, :blank, :harmless(:look), :harmless(:no))
  if between is some(line) { lines.push(line) }
  second = each(0..4)
  lines += [:fatal(second, true, true), :fatal(second, false, false)]
  expect_only_a_repeat_to_lose(each(Brink.all), lines)
}

test "no other run of lines loses the game" (brink: Brink, lines: List<Typed>) {
  expect_only_a_repeat_to_lose(brink, lines)
}

test "a warning ends with its sitting, and a loss doesn't" with scenarios {
  with_tool(() => {
    expect sitting("{sleeps(10)}, sleep", "--save game --seed 1 --power-cuts 0")
      == transcript("to_the_warning")
    replies = replies_in(sitting("sleep, sleep")).map(reply => unwrapped(reply))
    expect replies[0] == advice.warning and replies[1].ends_with(advice.no_way_back)
    expect unwrapped(sitting("hint").stdout).contains(advice.no_way_back)
  })
}

test "the player is told of a backup that's spared" with scenarios {
  with_tool(() => {
    run = sitting("{sleeps(10)}, travel e, sleep, sleep, tapes", "--seed 1 --power-cuts 100")
    replies = replies_in(run, after: "{sleeps(10)}, travel e")
    expect replies[0] == """
        E [################################] 257/257 blocks
      The lights go out, but your way back needs this backup, so you finish it by
      hand. Day 16 is safe on tape E. Its copy of day 16 is gone.

      Day 17 breaks in a sea fog.

      """

    expect replies[1].starts_with("  A [###########/....................] 89/257 blocks\n")
    expect replies[2].contains("E     day 16  night 32")
    expect run.stdout.count("The lights go out") == 1
  })
}
