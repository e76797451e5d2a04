// A player that solves the puzzle and then wanders, jumping to tapes at random. It types the same
// commands as a person, and checks every jump against a hash of the world that it took before the
// backup. A hash for each tape is all that it keeps.
import random
import xxh
import ./command
import ./game { Game }
import ./rack
import ./rotation { Slot }
import ./timeline { Setup, opening_day }
import ./traveller { Place }
import ./world { World, storm_day }

// This only needs tape E, which isn't due until after the last jump, so no power failure can stop
// it.
const solution = "go beach, take crank, travel E, go harbour, read, go sluice, use crank, "
  + "sleep, ".repeat(8)
  + "go lagoon, open strongbox, take bulb, travel E, go lighthouse, use bulb"
  + ", sleep".repeat(5)

const days_between_jumps = 10

const errands: List<Text> = [
  "look", "talk", "read", "take crank", "use crank", "take bulb", "use bulb",
]

pub data Tally {
  nights: Int = 0,
  writes: [Int; 5] = [0; 5],
  power_failures: Int = 0,
  arrivals: Int = 0,
  refusals: Int = 0,
  wrong_jumps: Int = 0,  // Jumps after which the world wasn't the one that it should be.
}

pub type Autoplayer {
  game: Game,
  hashes: [u64?; 5],  // What each tape should give back, or none if it should be refused.
  script: Deque<Text>,
  choices: random.Rng,
  pub readonly tally: Tally = Tally {},
}

pub fn Autoplayer.new(setup: Setup) -> Autoplayer {
  hashes = opening_hashes(setup)
  var script = Deque<Text>()
  for line in solution.split(',') { script.push_back(line.trim()) }
  Autoplayer { game: Game.new(setup), hashes, script, choices: random.stream(setup.seed, 1) }
}

// Lives through the days before the story, to learn what the tapes start with.
fn opening_hashes(setup: Setup) -> [u64?; 5] {
  var world = World.new(setup.seed, setup.side)
  var hashes: [u64?; 5] = [none; 5]
  for night in 1..opening_day {
    hashes[Int(rotation.slot_for(night))] = if night == storm_day { none } else { hash(world) }
    world.pass_night()
  }

  hashes
}

fn hash(world: World) -> u64 { xxh.xxh64(world.image) }

// Plays one command, and returns it and its reply as they'd look on the screen.
pub fn Autoplayer.step(edit self) -> Text {
  if @script.is_empty() { @plan_day() }
  line = @script.pop_front() else panic("every day's plan has a command")
  order = command.parse(line) else panic("the autoplayer only types real commands")
  prompt = @game.prompt()
  reply = match order {
    :sleep => @sleep()
    :travel(slot) => @travel(slot)
    else => @game.play(order)
  }

  "{prompt}{line}\n{reply}"
}

fn Autoplayer.plan_day(edit self) {
  if @choices.below(days_between_jumps) == 0 {
    @script.push_back("travel {Slot.all[@choices.below(Slot.all.size)].letter}")
  }

  @script.push_back("go {Place.all[@choices.below(Place.all.size)].name}")
  @script.push_back(errands[@choices.below(errands.size)])
  @script.push_back("sleep")
}

fn Autoplayer.sleep(edit self) -> Text {
  saved = hash(@game.timeline.world)
  reply = @game.play(:sleep)
  backup = @game.last_backup else panic("the autoplayer never risks its way back")
  @hashes[Int(backup.slot)] = if backup.torn_at is none { saved } else { none }
  @tally.nights += 1
  @tally.writes[Int(backup.slot)] += 1
  if backup.torn_at is not none { @tally.power_failures += 1 }
  reply
}

fn Autoplayer.travel(edit self, slot: Slot) -> Text {
  saved = @hashes[Int(slot)]
  expected = saved else hash(@game.timeline.world)
  reply = @game.play(:travel(slot))
  if hash(@game.timeline.world) != expected {
    @tally.wrong_jumps += 1
  } else if saved is none {
    @tally.refusals += 1
  } else {
    @tally.arrivals += 1
  }

  reply
}

pub fn Autoplayer.report(self) -> Text {
  world = @game.timeline.world
  writes = Slot.all.map(slot => "{slot.letter} {@tally.writes[Int(slot)]}").join(", ")
  """
      Seed                {world.seed()}
      World               {world.image.size.with_commas()} bytes in {world.blocks()} blocks
      Days lived          {@tally.nights}, ending on day {world.day()}
      Petrel saved        {if @game.traveller.has_saved_ferry { "yes" } else { "not yet" }}
      Backups             {writes}
      Power failures      {@tally.power_failures}
      Exact arrivals      {@tally.arrivals}
      Torn tapes refused  {@tally.refusals}
      Wrong jumps         {@tally.wrong_jumps}

    {rack.listing(@game.timeline.vault)}
    """
}
