// Everything that's backed up. The world is nothing but its image, so no part of it can be left off
// a tape, and restoring one needs no decoding. The image's first block has the story's state and a
// survey of the land, at the offsets below, and the rest is the land.
import splitmix
import ./land { band_size }
import ./rotation { Slot }
import ./tape { Refusal, block_size }
import ./terrain
import ./vault { Vault }

const day_at = 0        // 8 bytes
const seed_at = 8       // 8 bytes
const water_at = 16     // 1 byte
const facts_at = 17     // 1 byte for each Fact
const survey_at = 2048  // 8 bytes for each band, with a bit for each tile where something grows
const land_at = block_size

// The land's width and height in cells. Tests use a small one.
pub type Side = Int where 64 <= it <= 1024 and it % 64 == 0
pub const full_side = 1024

// The storm comes in the night that follows this day.
pub const storm_day = 20

pub type Fact = crank_taken | sluice_open | box_open | bulb_taken | lamp_lit | ferry_wrecked

pub type World { pub readonly side: Side, pub readonly image: List<u8> }
  where image.size == land_at + side * side

// The harm to avoid: some part of the world that a backup leaves out.
pub proof fn image_is_whole_world(saved: World, restored: World) {
  require saved.image == restored.image
  claim identical(saved, restored)
}

// Returns the world on day 1.
pub fn World.new(seed: u64, side: Side) -> World {
  claim result.day() == 1

  var image = List.filled(land_at + side * side, u8(0))
  image.store_le64(day_at, 1)
  image.store_le64(seed_at, seed)
  image[water_at] = land.lagoon_depth - 1
  terrain.generate(edit image[land_at..], side, seed)
  for band in 0..side * side / band_size {
    tiles = land.growing_tiles(image[land_at..].chunk(band, band_size))
    image.store_le64(survey_at + band * 8, tiles)
  }

  World { side, image }
}

// Returns the world whose image this is, if it's the right size.
pub fn World.of(side: Side, take image: List<u8>) -> World? {
  if image.size == land_at + side * side { World { side, image } } else { none }
}

pub fn World.blocks(self) -> Size { @image.size / block_size }

pub fn World.day(self) -> u64 { @image.load_le64(day_at) }

pub fn day_in(image: [u8]) -> u64? { image.le64(day_at) }

pub fn World.seed(self) -> u64 { @image.load_le64(seed_at) }

// The depth of the water in the lagoon.
pub fn World.water(self) -> u8 { @image[water_at] }

pub fn World.cell(self, column: Size, row: Size) -> u8 {
  require column < @side, row < @side

  @image[land_at + land.offset_of(row * @side + column)]
}

pub fn World.has(self, fact: Fact) -> Bool { @image[facts_at + Int(fact)] != 0 }

pub fn World.set(edit self, fact: Fact, is_so: Bool = true) {
  claim @day() == old @day()

  @image[facts_at + Int(fact)] = u8(Int(is_so))
}

pub fn World.is_after_storm(self) -> Bool { @day() > storm_day }

pub fn World.is_ferry_safe(self) -> Bool { @is_after_storm() and not @has(:ferry_wrecked) }

// Makes tonight's backup, of which the first `written` bytes reach the tape, and moves on to the
// next day. That depends only on the image, so a day that's lived again in the same way leads to
// the same morning.
pub fn World.back_up_and_pass_night(edit self, edit vault: Vault, written: Size) {
  claim @day() == old @day() + 1
  claim if old @day() == storm_day { @is_ferry_safe() == old @has(:lamp_lit) }

  (day, is_lit) = (@day(), @has(:lamp_lit))
  salt = u32.wrap(splitmix.mix(@seed() ^ splitmix.mix(day)))
  survey = copy @image[survey_at..land_at]
  vault.back_up(day, edit @image[..], written, (index, edit block, saved) => {
    band = index - land_at / block_size
    if band >= 0 {
      land.grow(edit block, band * band_size, survey.load_le64(band * 8), salt, saved)
    }
  })

  if day == storm_day {
    land.fell_tall_pines(edit @image[land_at..])
    @image[water_at] = land.lagoon_depth
    @set(:ferry_wrecked, not is_lit)
  } else if @has(:sluice_open) and @water() > 0 {
    @image[water_at] -= 1
  }

  @image.store_le64(day_at, day + 1)
}

pub fn World.restore(edit self, vault: Vault, slot: Slot) fails Refusal {
  vault.restore(slot, edit @image[..])
}
