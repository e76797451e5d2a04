// Turns a line that the player typed into a command.
import ./rotation { Slot }
import ./traveller { Item, Place }

pub const max_nights = 100
pub type Nights = Int where 1 <= it <= max_nights

pub type Command =
  | look
  | go(Place)
  | talk
  | read_board
  | pick_up(Item)
  | use(Item)
  | open_box(u64?)
  | bag
  | map
  | tapes
  | sleep(Nights)
  | sleep_out_of_range
  | travel(Slot)
  | travel_to_day(u64)
  | hint
  | help
  | quit

pub const help = """
    go PLACE        vault, lighthouse, harbour, beach, sluice or lagoon
    look, talk      see where you are, or speak to whoever is there
    take THING      put something in your bag
    use THING       put it to work where you are
    read, open 1234 read a notice, or try a combination
    bag, map        see what you carry, or the whole island
    tapes           list the days that survive on tape
    travel E        restore a tape, by its letter or its day
    sleep           back up today, and wake tomorrow
    sleep 8         sleep several nights in a row, up to {max_nights}
    hint, help, quit
  """

// These can be left out, so that "travel to day 16" means the same as "travel 16".
const filler_words: List<Text> = ["to", "the", "with", "day", "tape", "iron", "box", "strongbox"]

// A line that the player typed, and what it means, if anything.
pub type Line { pub readonly text: Text, pub readonly order: Command? }

pub fn Line.new(take text: Text) -> Line {
  order = parse(text)
  Line { text, order }
}

// All of the line's words, even the filler, with no regard to capitals or spacing.
pub fn Line.words(self) -> Text { @text.lower_ascii().words().list().join(" ") }

fn parse(line: Str) -> Command? {
  lowered = line.lower_ascii()
  words = lowered.words().filter(word => not filler_words.any(filler => filler == word))
  match words {
    ["look" | "l" | "examine" | "x", ..] => :look
    ["go" | "walk", name] => :go(try place_named(name))
    ["talk" | "ask", ..] => :talk
    ["read", ..] => :read_board
    ["take" | "get", name] | ["pick", "up", name] => :pick_up(try Item.from_name(name))
    ["use" | "turn" | "fit", name, ..] => :use(try Item.from_name(name))
    ["open", "sluice" | "gate", ..] => :use(:crank)
    ["light", ..] => :use(:bulb)
    ["open"] => :open_box(none)
    ["open", code] => :open_box(try code.to_u64())
    ["bag" | "inventory" | "i"] => :bag
    ["map" | "m"] => :map
    ["tapes" | "t"] => :tapes
    ["sleep" | "wait" | "z"] => :sleep(1)
    // This allows no filler, since "sleep to day 25" doesn't mean 25 nights.
    ["sleep" | "wait" | "z", count] if is_number(count) and lowered.words().count() == 2 =>
      sleep_for(count)
    ["travel" | "restore", where_to] => if where_to.to_u64() is some(day) {
      :travel_to_day(day)
    } else {
      :travel(try Slot.from_name(where_to))
    }
    ["hint"] => :hint
    ["help" | "?"] => :help
    ["quit" | "exit" | "q"] => :quit
    [name] => :go(try place_named(name))
    else => none
  }
}

fn is_number(word: Str) -> Bool { word.bytes.all(byte => byte.is_digit()) }

fn sleep_for(digits: Str) -> Command {
  nights = digits.parse_digits_max(10, max_nights) else return :sleep_out_of_range
  if nights == 0 { :sleep_out_of_range } else { :sleep(nights) }
}

fn place_named(name: Str) -> Place? {
  if name == "harbor" { :harbour } else { Place.from_name(name) }
}

test parse {
  "  SLEEP "            => :sleep(1)
  "travel to tape E"    => :travel(:e)
  "travel to day 16"    => :travel_to_day(16)
  "go to the beach"     => :go(:beach)
  "harbor"              => :go(:harbour)
  "go home"             => none
  "talk to Maud"        => :talk
  "take the iron crank" => :pick_up(:crank)
  "use crank on gate"   => :use(:crank)
  "open the strongbox"  => :open_box(none)
  "open box with 1234"  => :open_box(1234)
  "open sesame"         => none
  "travel f"            => none
  "travel -1"           => none
  "travel"              => none
  ""                    => none
}
