// What the player sees and hears, in each era. Nothing here changes anything.
import ./rotation { Slot }
import ./traveller { Place }
import ./world { World, storm_day }

// The telegram is on the harbour's board from this day until the storm.
const telegram_day = 15

const title = "TIME TRAVEL ON FIVE TAPES"

pub const opening = "{title}\n\n"
  + "You work nights in the records vault on the island of Skerrow. Each evening you thread one of "
  + "five tapes, and the old drive backs up the island: every wave, every sprig of heather. Nobody "
  + "has ever tried a restore.\n\n"
  + "On the night of day {storm_day} a storm came. The lighthouse was dark, and the ferry Petrel was "
  + "thrown over the sea wall with nine aboard. The power failed too, and tore that evening's tape.\n\n"
  + "But there are four others. Walking and travelling take no time. Only sleep does, and every "
  + "sleep overwrites a tape.\n\n"
  + "Type tapes to see them, or help for the commands. Maud, at the lighthouse, could use a visit."

pub fn resumption(damaged: [Slot]) -> Text {
  losses = damaged.map(slot => "\nTape {slot.letter} is damaged.").join("")
  "{title}\n\nYou take up where you left off.{losses}"
}

pub const ending =
  "The storm comes at midnight, as it always has. But this time a white beam swings "
    + "out through the rain, and far off a small green light hesitates, and turns. The Petrel ties up "
    + "at dawn with nine aboard, and a spare bulb that nobody needs. Maud holds her son's face in both "
    + "hands and tells him that he's late.\n\n"
    + "    *** You have saved the Petrel. ***\n\n"
    + "The tapes that remember it otherwise will soon be reused. Stay as long as you like, or quit."

pub fn has_telegram(world: World) -> Bool { telegram_day <= world.day() <= storm_day }

pub fn describe(place: Place, world: World) -> Text {
  scene: Text = match place {
    :vault => "A cold room under the hill, with a bunk, a tape drive and a rack of five reels."
    :lighthouse => lighthouse(world)
    :harbour => harbour(world)
    :beach => beach(world)
    :sluice => sluice(world)
    :lagoon => lagoon(world)
  }

  "{place.title}. {scene}"
}

fn lighthouse(world: World) -> Text {
  lamp = if world.has(:lamp_lit) {
    "The bulb blazes in the great lens, and the beam goes round."
  } else {
    "The great lens turns around an empty socket."
  }

  keeper = if world.has(:ferry_wrecked) {
    "Maud, the keeper, sits with her back to the sea. She might talk."
  } else {
    "Maud, the keeper, is polishing the brass, and glad of someone to talk to."
  }

  "{lamp} {keeper}"
}

fn harbour(world: World) -> Str {
  if world.has(:ferry_wrecked) {
    return "The storm took the harbour office, notice board and all. Nine lanterns stand on the quay."
  }

  if world.is_after_storm() {
    return "The storm took the harbour office, but the Petrel rides at the quay, streaked with salt."
  }

  if has_telegram(world) {
    "Boats nod at their ropes. On the office's notice board there's a telegram that you could read."
  } else {
    "Boats nod at their ropes. The office's notice board is bare. No news of the ferry yet."
  }
}

fn beach(world: World) -> Str {
  if not world.is_after_storm() {
    return "Smooth, deep sand. They say that everything Skerrow ever lost is somewhere under it."
  }

  if world.has(:crank_taken) {
    return "The storm has stripped the sand down to the shingle."
  }

  "The storm has stripped the sand down to the shingle, and uncovered an iron crank."
}

table gate(is_open: Bool, is_after_storm: Bool) -> Str {
  false | false => "is shut. Its gears are sound, but the crank was lost on the beach years ago."
  true  | false => "stands open, and lets the lagoon out on every ebb."
  false | true  => "is shut for good. The storm sheared its gears: it had to be opened before then."
  true  | true  => "stands open. The storm sheared its gears, but the lagoon still runs out by it."
}

fn sluice(world: World) -> Text {
  "The gate that drains the lagoon {gate(world.has(:sluice_open), world.is_after_storm())}"
}

table water(depth: u8) -> Str {
  0    => "Shining mud, and a few surprised crabs."
  1    => "A fathom of brown water, over mud that would swallow you."
  2    => "Two fathoms of still water, behind the sea wall."
  else => "Three fathoms of water, brim-full from the storm."
}

fn lagoon(world: World) -> Text {
  if not world.has(:ferry_wrecked) { return water(world.water()) }
  wreck = if world.water() > 0 {
    "The Petrel's mast stands out of it. Her cabin is out of reach until the lagoon is dry."
  } else if not world.has(:box_open) {
    "The Petrel lies on her side. In her cabin is a strongbox, which four digits would open."
  } else if not world.has(:bulb_taken) {
    "The Petrel lies on her side. In the open strongbox, packed in straw, is the bulb."
  } else {
    "The Petrel lies on her side, with an empty strongbox in her cabin."
  }

  "{water(world.water())} {wreck}"
}

pub fn maud(world: World) -> Text {
  if world.has(:ferry_wrecked) and world.has(:lamp_lit) {
    return "\"It's a lovely light,\" says Maud. \"It's too late. Take it back, if it's any use to you.\""
  }

  if world.has(:ferry_wrecked) {
    return "\"One bulb,\" says Maud. \"That's all I needed, and it was on the Petrel. My Ewan had it in "
      + "his strongbox. He even wired the combination to the harbour. Now it's all at the bottom of "
      + "the lagoon, and the sluice won't shift.\""
  }

  if world.is_after_storm() {
    return "\"Ewan's asleep upstairs,\" says Maud. \"Mind the creaky step.\""
  }

  if world.has(:lamp_lit) {
    return "\"I won't ask where you got it,\" says Maud. \"Get some sleep. I'll keep it burning.\""
  }

  "\"Dark since winter,\" says Maud, \"but my Ewan's bringing a new bulb on the Petrel.\" You beg her "
    + "to stop the ferry. \"With what? Our wireless only listens. Don't fret, the glass is steady.\""
}

// Describes the morning that follows a night's sleep.
pub fn dawn(world: World) -> Text {
  day = world.day()
  if day == storm_day + 1 and world.is_ferry_safe() { return ending }
  if day == storm_day + 1 {
    return "The storm comes at midnight. You hear the Petrel's horn, twice, and then only wind. "
      + "Day {day} breaks on flattened pines."
  }

  if day == storm_day {
    return "Day {day} breaks yellow and windless. The storm comes tonight."
  }

  "Day {day} breaks {skies[day % u64(skies.size)]}."
}

const skies: List<Text> = [
  "clear and cold",
  "with a thin rain",
  "to a quarrel of gulls",
  "in a sea fog",
  "with the wind in the west",
  "on a flat, bright sea",
  "under hurrying clouds",
]
