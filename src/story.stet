// Where and when each step of the puzzle works, and all that it changes. This is only for claims.
// It names the days itself, and leaves out puzzle.stet's rules, so that a slip there can't change
// the claims too.
import ./command { Command }
import ./puzzle
import ./traveller { Traveller }
import ./world { World }

// A traveller, and the world that they stand in.
pub spec data Scene { traveller: Traveller, world: World }

type Step = read_telegram | take_crank | open_sluice | open_box | take_bulb | fit_bulb | unfit_bulb

spec fn Scene.is_at_dry_wreck(self) -> Bool {
  @traveller.place == :lagoon and @world.has(:ferry_wrecked) and @world.water() == 0
}

// The step that this command takes, if the place and the time are right.
spec fn Scene.step_for(self, order: Command) -> Step? {
  (place, bag, day) = (@traveller.place, @traveller.bag, @world.day())
  match order {
    :read_board if place == :harbour and 15 <= day <= 20 => :read_telegram
    :pick_up(item) if bag.has(item) => none
    :pick_up(:crank) if place == :beach and day > 20 and not @world.has(:crank_taken) => :take_crank
    :use(:crank) if place == :sluice and day <= 20 and bag.has(:crank) => :open_sluice
    :open_box(code)
      if @is_at_dry_wreck() and (code else @traveller.noted_code) == puzzle.combination(@world) =>
        :open_box
    :pick_up(:bulb)
      if @is_at_dry_wreck() and @world.has(:box_open) and not @world.has(:bulb_taken) => :take_bulb
    :use(:bulb) if place == :lighthouse and bag.has(:bulb) and not @world.has(:lamp_lit) =>
      :fit_bulb
    :pick_up(:bulb) if place == :lighthouse and @world.has(:lamp_lit) => :unfit_bulb
    else => none
  }
}

// Whether the puzzle has moved on by just the step that this command takes, if there is one.
pub spec fn Scene.follows(self, before: Scene, order: Command) -> Bool {
  step = before.step_for(order)
  (was, had) = (before.world, before.traveller.bag)
  @world.has(:crank_taken) == (was.has(:crank_taken) or step == :take_crank)
    and @world.has(:sluice_open) == (was.has(:sluice_open) or step == :open_sluice)
    and @world.has(:box_open) == (was.has(:box_open) or step == :open_box)
    and @world.has(:bulb_taken) == (was.has(:bulb_taken) or step == :take_bulb)
    and @world.has(:lamp_lit) == (was.has(:lamp_lit) and step != :unfit_bulb or step == :fit_bulb)
    and @world.has(:ferry_wrecked) == was.has(:ferry_wrecked)
    and @world.water() == was.water()
    and @traveller.bag.has(:crank) == (had.has(:crank) or step == :take_crank)
    and @traveller.bag.has(:bulb)
      == (had.has(:bulb) and step != :fit_bulb or step is some(:take_bulb | :unfit_bulb))
    and @traveller.noted_code
      == if step == :read_telegram { puzzle.combination(was) } else { before.traveller.noted_code }
}
