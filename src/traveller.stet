// All that goes with the player through a jump. None of it is ever on a tape.

pub table Place | title: Str {
  vault         | "The vault"
  lighthouse    | "The lighthouse"
  harbour       | "The harbour"
  beach         | "The beach"
  sluice        | "The sluice"
  lagoon        | "The lagoon"
}

pub table Item | description: Str {
  crank        | "an iron crank, furred with barnacles"
  bulb         | "a lighthouse bulb, as big as a melon"
}

pub data Traveller {
  place: Place = :vault,
  bag: Set<Item> = Set(),
  noted_code: u64? = none,
  has_saved_ferry: Bool = false,
}

pub fn Traveller.inventory(self) -> Text {
  var lines = @bag.map(item => "  {item.description}")
  if @noted_code is some(code) {
    lines.push("  a note in your own writing: strongbox, {code}")
  }

  if lines.is_empty() {
    return "Your bag is empty. Whatever you put in it will travel with you."
  }

  "In your bag:\n{lines.join("\n")}"
}
