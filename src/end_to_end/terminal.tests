// Lines that are entered before their prompt, on a terminal and through a pipe.
import server/scenarios
import ../advice
import ../command { Line }
import ../game { Game }
import ../main { play_bursts, replies_in, start_sitting, type_until_prompt, unwrapped, with_tool }
import ./warnings { Brink, Typed }

test "a pasted line doesn't confirm a warning, and one that's entered afterwards does"
    with scenarios {
  with_tool(() => {
    run = start_sitting("--seed 1 --power-cuts 0", has_terminal: true)
    type_until_prompt(run, "sleep 8\n".repeat(3), 3)
    expect scenarios.consistently(1s, () => {
      unwrapped(run.stdout()).ends_with("{advice.warning} [day 32, vault] >")
    })

    type_until_prompt(run, "sleep 8\n", 4)
    expect unwrapped(run.stdout()).contains(advice.no_way_back)
    run.close_input()
    expect run.wait_for_exit(1s) == 0
  })
}

// The lines of each burst, as far as the first that's warned of.
fn up_to_warnings(take game: Game, bursts: [List<Text>]) -> List<Text> {
  var lines = List<Text>()
  for burst in bursts {
    for line in burst {
      lines.push(line)
      if not line.is_blank() and game.play(Line(line)).ends_with(advice.warning) { break }
    }
  }

  lines
}

test "a terminal's lines are all answered, except those that were waiting at a warning" (
  brink: Brink,
  typed: List<List<Typed>>,
  is_pasted: Bool,
) {
  (game, gap) = (brink.game(), if is_pasted { 0s } else { 10ms })
  bursts = typed.map(burst => burst.map(line => line.text(brink)))
  expect play_bursts(game, bursts, gap, is_terminal: true)
    == play_bursts(game, [up_to_warnings(game, bursts)])
}

test "a pipe's lines are all answered, whenever they come" (
  brink: Brink,
  typed: List<List<Typed>>,
) {
  bursts = typed.map(burst => burst.map(line => line.text(brink)))
  run = play_bursts(brink.game(), bursts, gap: 10ms)
  expect replies_in(run).size == bursts.sum(burst => burst.size)
}

test "no lines that are entered all together on a terminal lose the game" (
  brink: Brink,
  typed: List<Typed>,
  is_pasted: Bool,
) {
  burst = typed.flat_map(line => [line.text(brink), line.text(brink)])
  run = play_bursts(brink.game(), [burst], if is_pasted { 0s } else { 10ms }, is_terminal: true)
  expect not unwrapped(run.stdout).contains(advice.no_way_back)
}
