// A player that solves the puzzle and then wanders, jumping to tapes at random. It types the same
// commands as a person, and checks every jump against a hash of the world that it took before the
// backup. It plans a whole rotation ahead, so it only has to hash the days that it will go back to.
import crc
import random
import splitmix
import ./command { Line }
import ./game { Game }
import ./rack
import ./rotation { Night, Slot }
import ./timeline { Setup, Timeline, opening_day }
import ./traveller { Place }
import ./world { storm_day }

fn typed(text: Str) -> Line {
  line = Line(text)
  if line.order is none { panic("the autoplayer only types real commands") }
  line
}

fn all_typed(lines: Str) -> List<Line> { lines.split(',').map(line => typed(line.trim())) }

// This only needs tape E, which isn't due until after the last jump, so no power failure can stop
// it.
const solution = all_typed(
  "go beach, take crank, travel E, go harbour, read, go sluice, use crank, "
    + "sleep, ".repeat(8)
    + "go lagoon, open strongbox, take bulb, travel E, go lighthouse, use bulb"
    + ", sleep".repeat(5)
)

const days_between_jumps = 10

const jumps = Slot.all.map(slot => typed("travel {slot.letter}"))
const walks = Place.all.map(place => typed("go {place.name}"))
const errands = all_typed("look, talk, read, take crank, use crank, take bulb, use bulb")
const bedtime = typed("sleep")

pub data Tally {
  nights: Int = 0,
  writes: [Int; 5] = [0; 5],
  power_failures: Int = 0,
  arrivals: Int = 0,
  refusals: Int = 0,
  wrong_jumps: Int = 0,  // Jumps after which the world wasn't the one that it should be.
}

// What a jump to a tape should lead to.
type Expectation =
  | arrival(hash: u64)
  | refusal
  | no_visit  // The plan has no jump to this tape before it's reused.

pub type Autoplayer {
  game: Game,
  expected: [Expectation; 5],
  plan: Deque<Line> = Deque(),
  planned_night: Night,       // The first night that isn't in the plan.
  visited: Set<Int> = Set(),  // The coming nights whose backups the plan jumps to.
  choices: random.Rng,
  pub readonly tally: Tally = Tally {},
}

pub fn Autoplayer.new(setup: Setup) -> Autoplayer {
  var expected = [Expectation.refusal; 5]
  opening = Timeline.watched(setup, (night, world) => {
    slot = rotation.slot_for(night)
    if night == rotation.last_turn(slot, opening_day) and night != storm_day {
      expected[Int(slot)] = :arrival(hash(world.image))
    }
  })

  var player = Autoplayer {
    game: Game.on(opening),
    expected,
    planned_night: opening_day,
    choices: random.stream(setup.seed, 1),
  }

  for move in solution { player.add_to_plan(move) }
  player
}

const hashed_size = 32 * 1024

// Each core hashes the pieces that are already in its cache. This CRC isn't the one that the tapes
// use, so damage that slipped past theirs would still show here.
fn hash(image: [u8]) -> u64 {
  var sums = List.filled(image.size.ceil_div(hashed_size), u64(0)), total = u64(0)
  sums.parallel_each((index, edit sum) => {
    sum = crc.crc64(0, image.chunk_up_to(index, hashed_size))
  })

  for index, sum in sums { total +%= splitmix.mix(sum +% u64(index)) }
  total
}

// Plays one command.
pub fn Autoplayer.step(edit self) { _ = @play(@next_move()) }

// Plays one command, and returns it and its reply as they'd look on the screen.
pub fn Autoplayer.step_on_screen(edit self) -> Text {
  move = @next_move()
  prompt = @game.prompt()
  "{prompt}{move.text}\n{@play(move)}"
}

fn Autoplayer.next_move(edit self) -> Line {
  // The plan has to last as long as tonight's backup could.
  while @planned_night <= @game.timeline.vault.tonight + Slot.e.period { @plan_day() }
  @plan.pop_front() else panic("every day's plan has a command")
}

fn Autoplayer.plan_day(edit self) {
  if @choices.below(days_between_jumps) == 0 { @plan_one_of(jumps) }
  @plan_one_of(walks)
  @plan_one_of(errands)
  @add_to_plan(bedtime)
}

fn Autoplayer.plan_one_of(edit self, moves: [Line]) {
  @add_to_plan(moves[@choices.below(moves.size)])
}

fn Autoplayer.add_to_plan(edit self, move: Line) {
  if move.order is some(:sleep(1)) { @planned_night += 1 }
  if move.order is some(:travel(slot)) {
    night = rotation.last_turn(slot, @planned_night)
    if night >= opening_day { @visited.add(night) }
  }

  @plan.push_back(move)
}

fn Autoplayer.play(edit self, move: Line) -> Text {
  match move.order {
    some(:sleep(1)) => @sleep()
    some(:travel(slot)) => @travel(slot)
    else => @game.play(move)
  }
}

fn Autoplayer.sleep(edit self) -> Text {
  is_visited = @visited.swap_remove(@game.timeline.vault.tonight)
  if_saved: Expectation = if is_visited {
    :arrival(hash(@game.timeline.world.image))
  } else {
    :no_visit
  }

  reply = @game.play(bedtime)
  backup = @game.last_backup else panic("the autoplayer never risks its way back")
  @expected[Int(backup.slot)] = if backup.torn_at is none { if_saved } else { :refusal }
  @tally.nights += 1
  @tally.writes[Int(backup.slot)] += 1
  if backup.torn_at is not none { @tally.power_failures += 1 }
  reply
}

fn Autoplayer.travel(edit self, slot: Slot) -> Text {
  expected = @expected[Int(slot)]
  right_hash = match expected {
    :arrival(saved) => saved
    :refusal => hash(@game.timeline.world.image)
    :no_visit => panic("every jump is planned before its tape is written")
  }

  reply = @game.play(jumps[Int(slot)])
  if hash(@game.timeline.world.image) != right_hash {
    @tally.wrong_jumps += 1
  } else if expected is :refusal {
    @tally.refusals += 1
  } else {
    @tally.arrivals += 1
  }

  reply
}

pub fn Autoplayer.report(self) -> Text {
  world = @game.timeline.world
  writes = Slot.all.map(slot => "{slot.letter} {@tally.writes[Int(slot)]}").join(", ")
  """
      Seed                {world.seed()}
      World               {world.image.size.with_commas()} bytes in {world.blocks()} blocks
      Days lived          {@tally.nights}, ending on day {world.day()}
      Petrel saved        {if @game.traveller.has_saved_ferry { "yes" } else { "not yet" }}
      Backups             {writes}
      Power failures      {@tally.power_failures}
      Exact arrivals      {@tally.arrivals}
      Torn tapes refused  {@tally.refusals}
      Wrong jumps         {@tally.wrong_jumps}

    {rack.listing(@game.timeline.vault)}
    """
}
