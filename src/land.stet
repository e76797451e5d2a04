// The island, as a square of one-byte cells. A cell's low three bits are its ground, which never
// changes, and the other five are its stage: the swell of a wave, the age of a plant or the height
// of the lagoon's bed.
//
// Cells are numbered row after row, and stored in bands of 4,096, which are four rows of the full
// island. A band is stored as 64 tiles of 16 by 4 cells. A tile fills one vector, and is compact
// enough that about a sixth of them have nothing that grows, and can be passed over.
import masks

// `pace` is a cell's chance, out of 256, of moving on a stage in one night.
pub table Ground | pace: u8 {
  sea            | 240
  heather        | 160
  pines          | 48
  sand           | 0
  rock           | 0
  lagoon         | 0
}

pub const stages = 32
pub type Stage = Int where 0 <= it < stages

// Pines of this stage or later are tall enough for a gale to bring down.
pub const tall_pine = 10

// The lagoon's bed is everywhere lower than this.
pub const lagoon_depth = 3

pub const band_size = 4096
const tile_size = 64
pub const tile_width = 16
const tiles_in_band = band_size / tile_size
const band_width = tiles_in_band * tile_width

// What a cell gains by moving on a stage. After the last one it wraps round to the first.
const one_stage = 8

pub inline fn cell_of(ground: Ground, stage: Stage) -> u8 { u8(stage * one_stage + Int(ground)) }

pub fn ground_of(cell: u8) -> Ground { Ground.all[Int(cell) % one_stage] }

pub fn stage_of(cell: u8) -> Stage { Int(cell) / one_stage }

// Where the cell with this number is stored.
pub fn offset_of(number: Size) -> Size {
  (row, column) = (number % band_size / band_width, number % band_width)
  tile = number / band_size * tiles_in_band + column / tile_width
  tile * tile_size + row * tile_width + column % tile_width
}

// The pace for each value of a cell's low bits.
fn pace_table<n>() -> [u8; n] {
  var by_bits = [u8(0); n]
  for bits in 0..n {
    if Ground.all.get(bits % one_stage) is some(ground) { by_bits[bits] = ground.pace }
  }

  by_bits
}

const paces = pace_table<64>()
const first_paces = pace_table<16>()

// One instruction looks up six bits with AVX-512, which saves a mask, but only four without it.
inline fn pace_of(cell: u8) -> u8 {
  claim result == paces[Int(cell) % one_stage]
  claim never panics
  claim terminates

  if has_avx512() { paces[Int(cell & 63)] } else { first_paces[Int(cell & 15)] }
}

// Returns a bit for each of the band's tiles, which is set if anything grows there.
pub simd fn growing_tiles(band: [u8]) -> u64 {
  require band.size == band_size

  var tiles = u64(0)
  for tile in 0..tiles_in_band {
    growing = masks.bitmask_x64(lane => pace_of(band[tile * tile_size + lane]) != 0)
    tiles |= u64(Int(growing != 0)) << tile
  }

  tiles
}

const scatter: u32 = 0x9e37_79b1

// A cell's luck, out of 256, is `luck((number ^ salt) *% scatter)`.
inline fn luck(scattered: u32) -> u32 { ((scattered ^ (scattered >> 15)) *% 0x85eb_ca6b) >> 24 }

// Lets a night pass over these tiles of the band whose first cell is number `first`. After its last
// stage a cell starts again, as a wave breaks or a plant dies and seeds.
//
// This is the program's hot loop. Some bits of a cell's number choose its tile, and the others its
// lane in the tile. So each part is salted and scattered once, and a cell only has to add the two.
// The arithmetic leaves the memory idle, so the loop also prefetches what the backup needs next,
// which follows this band and its `saved` copy on the tape.
pub simd fn grow(edit band: [u8], first: Size, tiles: u64, salt: u32, saved: [u8]) {
  require band.size == band_size, first % band_size == 0

  var by_tile = [u32(0); tiles_in_band], by_lane = [[u32(0); 16]; 4]
  for tile in 0..tiles_in_band {
    by_tile[tile] = ((u32.wrap(first) | u32(tile * tile_width)) ^ (salt & ~lane_bits)) *% scatter
  }

  for byte in 0..4 {
    for word in 0..16 {
      by_lane[byte][word] = (lane_number(word * 4 + byte) ^ (salt & lane_bits)) *% scatter
    }
  }

  var left = tiles
  while left != 0 {
    tile = masks.first_set_bit(left)
    left = masks.clear_first_set_bit(left)
    saved.prefetch(band_size + tile * tile_size)
    band.prefetch(band_size + tile * tile_size)
    grow_tile(edit band.chunk(tile, tile_size), by_tile[tile], by_lane)
  }
}

// How far a lane's cell is numbered after its tile's first.
inline fn lane_number(lane: Size) -> u32 { u32(lane / tile_width * band_width + lane % tile_width) }

const lane_bits = lane_number(tile_size - 1)

inline fn grow_tile(edit tile: [u8], by_tile: u32, by_lane: [[u32; 16]; 4]) {
  require tile.size == tile_size

  // Shifting four cells' luck into each word is cheaper than narrowing words to bytes.
  var words = [u32(0); 16]
  for done in 0..4 {
    for word in 0..16 {
      words[word] = (words[word] <<% 8) | luck(by_tile +% by_lane[3 - done][word])
    }
  }

  var lucks = [u8(0); tile_size], cells = [u8(0); tile_size]
  for word in 0..16 { lucks.store_le32(word * 4, words[word]) }
  for lane in 0..tile_size { cells[lane] = tile[lane] }
  for lane in 0..tile_size {
    cell = cells[lane]
    cells[lane] = if lucks[lane] < pace_of(cell) { cell +% one_stage } else { cell }
  }

  for lane in 0..tile_size { tile[lane] = cells[lane] }
}

pub simd fn fell_tall_pines(edit cells: [u8]) {
  (fallen, tall) = (cell_of(:pines, 0), cell_of(:pines, tall_pine))
  for edit cell in cells {
    cell = if (cell % one_stage == fallen) & (cell >= tall) { fallen } else { cell }
  }
}
