// Turns a line that the player typed into a command.
import ./rotation { Slot }

pub type Command = tapes | sleep | travel(Slot) | travel_to_day(u64) | help | quit

pub const help = """
    tapes           list the days that survive on tape
    travel E        restore a tape, by its letter or its day
    sleep           back up today, and wake tomorrow
    help, quit
  """

// These can be left out, so that "travel to day 16" means the same as "travel 16".
const filler_words: List<Text> = ["to", "the", "day", "tape"]

pub fn parse(line: Str) -> Command? {
  lowered = line.lower_ascii()
  words = lowered.words().filter(word => not filler_words.any(filler => filler == word))
  match words {
    ["tapes" | "t"] => :tapes
    ["sleep" | "wait" | "z"] => :sleep
    ["travel" | "restore", where_to] => if where_to.to_u64() is some(day) {
      :travel_to_day(day)
    } else {
      :travel(try Slot.from_name(where_to))
    }
    ["help" | "?"] => :help
    ["quit" | "exit" | "q"] => :quit
    else => none
  }
}

test parse {
  "  SLEEP "         => :sleep
  "travel to tape E" => :travel(:e)
  "travel to day 16" => :travel_to_day(16)
  "travel f"         => none
  "travel -1"        => none
  "travel"           => none
  ""                 => none
}
