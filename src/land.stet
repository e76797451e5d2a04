// The island, as a square of one-byte cells. A cell's low three bits are its ground, which never
// changes, and the other five are its stage: the swell of a wave, the age of a plant or the height
// of the lagoon's bed.
//
// Cells are numbered row after row, and stored in bands of 4,096, which are four rows of the full
// island. A band is stored as 64 tiles of 16 by 4 cells. A tile fills one vector, and is compact
// enough that about a sixth of them have nothing that grows, and can be passed over.
import masks

// `pace` is a cell's chance, out of 256, of moving on a stage in one night.
pub table Ground | pace: u8 {
  sea            | 240
  heather        | 160
  pines          | 48
  sand           | 0
  rock           | 0
  lagoon         | 0
}

pub const stages = 32
pub type Stage = Int where 0 <= it < stages

// Pines of this stage or later are tall enough for a gale to bring down.
pub const tall_pine = 10

// The lagoon's bed is everywhere lower than this.
pub const lagoon_depth = 3

pub const band_size = 4096
const tile_size = 64
pub const tile_width = 16
const tiles_in_band = band_size / tile_size
const band_width = tiles_in_band * tile_width

// What a cell gains by moving on a stage. After the last one it wraps round to the first.
const one_stage = 8

pub inline fn cell_of(ground: Ground, stage: Stage) -> u8 { u8(stage * one_stage + Int(ground)) }

pub fn ground_of(cell: u8) -> Ground { Ground.all[Int(cell) % one_stage] }

pub fn stage_of(cell: u8) -> Stage { Int(cell) / one_stage }

// Where the cell with this number is stored.
pub fn offset_of(number: Size) -> Size {
  (row, column) = (number % band_size / band_width, number % band_width)
  tile = number / band_size * tiles_in_band + column / tile_width
  tile * tile_size + row * tile_width + column % tile_width
}

// The pace for each value of a cell's low bits.
fn pace_table<n>() -> [u8; n] {
  var by_bits = [u8(0); n]
  for bits in 0..n {
    if Ground.all.get(bits % one_stage) is some(ground) { by_bits[bits] = ground.pace }
  }

  by_bits
}

const paces = pace_table<64>()
const first_paces = pace_table<16>()

// One instruction looks up six bits with AVX-512, which saves a mask, but only four without it.
inline fn pace_of(cell: u8) -> u8 {
  claim result == paces[Int(cell) % one_stage]
  claim never panics
  claim terminates

  if has_avx512() { paces[Int(cell & 63)] } else { first_paces[Int(cell & 15)] }
}

spec fn is_barren(cell: u8) -> Bool { paces[Int(cell) % one_stage] == 0 }

// Returns a bit for each of the band's tiles, which is set if anything grows there.
pub simd fn growing_tiles(band: [u8]) -> u64 {
  require band.size == band_size
  claim every at in 0..band_size { has_bit(result, at / tile_size) or is_barren(band[at]) }

  var tiles = u64(0)
  for tile in 0..tiles_in_band {
    invariant every at in 0..tile * tile_size {
      has_bit(tiles, at / tile_size) or is_barren(band[at])
    }

    growing = masks.bitmask_x64(lane => pace_of(band[tile * tile_size + lane]) != 0)
    tiles |= u64(Int(growing != 0)) << tile
  }

  tiles
}

const scatter: u32 = 0x9e37_79b1

// A cell's luck, out of 256, is `luck((number ^ salt) *% scatter)`.
inline fn luck(scattered: u32) -> u32 { ((scattered ^ (scattered >> 15)) *% 0x85eb_ca6b) >> 24 }

// What a night makes of one cell.
spec fn grown(cell: u8, scattered: u32) -> u8 {
  if luck(scattered) < paces[Int(cell) % one_stage] { cell +% one_stage } else { cell }
}

// The number of the cell that's stored this far into the band whose first cell is number `first`.
spec fn number_at(first: Int, at: Int) -> Int {
  first + at / tile_size * tile_width + at % tile_size / tile_width * band_width + at % tile_width
}

// Lets a night pass over these tiles of the band whose first cell is number `first`. After its last
// stage a cell starts again, as a wave breaks or a plant dies and seeds.
//
// This is the program's hot loop. Some bits of a cell's number choose its tile, and the others its
// lane in the tile. So each part is salted and scattered once, and a cell only has to add the two.
// The arithmetic leaves the memory idle, so the loop also prefetches what the backup needs next,
// which follows this band and its `saved` copy on the tape.
pub simd fn grow(edit band: [u8], first: Size, tiles: u64, salt: u32, saved: [u8]) {
  require band.size == band_size, first % band_size == 0
  claim every at in 0..band_size {
    band[at]
      == if has_bit(tiles, at / tile_size) {
        grown(old band[at], (u32.wrap(number_at(first, at)) ^ salt) *% scatter)
      } else {
        old band[at]
      }
  }

  var by_tile = [u32(0); tiles_in_band], by_lane = [[u32(0); 16]; 4]
  for tile in 0..tiles_in_band { by_tile[tile] = tile_part(first, tile, salt) }

  for byte in 0..4 {
    for word in 0..16 {
      invariant every b in 0..byte {
        every w in 0..16 { by_lane[b][w] == lane_part(w * 4 + b, salt) }
      }

      invariant every w in 0..word { by_lane[byte][w] == lane_part(w * 4 + byte, salt) }

      by_lane[byte][word] = lane_part(word * 4 + byte, salt)
    }
  }

  var left = tiles
  prove every at in 0..band_size {
    by_tile[at / tile_size] +% by_lane[at % 4][at % tile_size / 4]
      == (u32.wrap(number_at(first, at)) ^ salt) *% scatter
  } by {
    parts_add_up(first, at, salt)
  }

  while left != 0 {
    invariant every k in 0..64 {
      if has_bit(left, k) { has_bit(tiles, k) }
    }

    invariant every at in 0..band_size {
      band[at]
        == if has_bit(tiles, at / tile_size) and not has_bit(left, at / tile_size) {
          grown(old band[at], by_tile[at / tile_size] +% by_lane[at % 4][at % tile_size / 4])
        } else {
          old band[at]
        }
    }

    tile = masks.first_set_bit(left)
    left = masks.clear_first_set_bit(left)
    saved.prefetch(band_size + tile * tile_size)
    band.prefetch(band_size + tile * tile_size)
    grow_tile(edit band.chunk(tile, tile_size), by_tile[tile], by_lane)
  }
}

inline fn tile_part(first: Size, tile: Size, salt: u32) -> u32 {
  ((u32.wrap(first) | u32(tile * tile_width)) ^ (salt & ~lane_bits)) *% scatter
}

inline fn lane_part(lane: Size, salt: u32) -> u32 {
  (lane_number(lane) ^ (salt & lane_bits)) *% scatter
}

// A cell's tile and its lane use different bits of its number, so they can be scattered apart.
proof fn parts_add_up(first: Size, at: Size, salt: u32) {
  require first % band_size == 0, at < band_size

  spec high = (u32.wrap(first) | u32(at / tile_size * tile_width)) ^ (salt & ~lane_bits)
  spec low = lane_number(at % tile_size) ^ (salt & lane_bits)
  claim tile_part(first, at / tile_size, salt) +% lane_part(at % tile_size, salt)
    == (u32.wrap(number_at(first, at)) ^ salt) *% scatter

  prove high + low == (u32.wrap(number_at(first, at)) ^ salt) by bits
}

// How far a lane's cell is numbered after its tile's first.
inline fn lane_number(lane: Size) -> u32 { u32(lane / tile_width * band_width + lane % tile_width) }

const lane_bits = lane_number(tile_size - 1)

inline fn grow_tile(edit tile: [u8], by_tile: u32, by_lane: [[u32; 16]; 4]) {
  require tile.size == tile_size
  claim every lane in 0..tile_size {
    tile[lane] == grown(old tile[lane], by_tile +% by_lane[lane % 4][lane / 4])
  }

  lucks = tile_lucks(by_tile, by_lane)
  var cells = [u8(0); tile_size]
  for lane in 0..tile_size { cells[lane] = tile[lane] }
  for lane in 0..tile_size {
    cell = cells[lane]
    cells[lane] = if lucks[lane] < pace_of(cell) { cell +% one_stage } else { cell }
  }

  for lane in 0..tile_size { tile[lane] = cells[lane] }
}

// Shifting four cells' luck into each word is cheaper than narrowing words to bytes.
inline fn tile_lucks(by_tile: u32, by_lane: [[u32; 16]; 4]) -> [u8; tile_size] {
  claim every lane in 0..tile_size { result[lane] == luck(by_tile +% by_lane[lane % 4][lane / 4]) }

  var words = [u32(0); 16]
  for done in 0..4 {
    for word in 0..16 {
      // The words so far have one more cell's luck in them than the rest.
      invariant every w in 0..word { words[w] == packed(by_tile, by_lane, w, done + 1) }
      invariant every w in word..16 { words[w] == packed(by_tile, by_lane, w, done) }

      proof shift_in(words[word], luck(by_tile +% by_lane[3 - done][word]))
      words[word] = (words[word] <<% 8) | luck(by_tile +% by_lane[3 - done][word])
    }
  }

  var lucks = [u8(0); tile_size]
  for word in 0..16 {
    invariant every lane in 0..word * 4 {
      lucks[lane] == luck(by_tile +% by_lane[lane % 4][lane / 4])
    }

    lucks.store_le32(word * 4, words[word])
  }

  lucks
}

// A word of `tile_lucks`, once this many cells' luck has been shifted into it.
spec fn packed(by_tile: u32, by_lane: [[u32; 16]; 4], word: Int, count: Int) -> Int {
  require 0 <= word < 16

  one = Int(luck(by_tile +% by_lane[3][word]))
  two = one * 256 + luck(by_tile +% by_lane[2][word])
  three = two * 256 + luck(by_tile +% by_lane[1][word])
  match count {
    0 => 0
    1 => one
    2 => two
    3 => three
    else => three * 256 + luck(by_tile +% by_lane[0][word])
  }
}

proof fn shift_in(word: u32, byte: u32) {
  claim if word < 1 << 24 and byte < 256 { ((word <<% 8) | byte) == word * 256 + byte } by bits
}

pub simd fn fell_tall_pines(edit cells: [u8]) {
  claim every at, cell in old cells {
    is_felled = Int(cell) % one_stage == Int(Ground.pines) and stage_of(cell) >= tall_pine
    cells[at] == if is_felled { cell_of(:pines, 0) } else { cell }
  }

  (fallen, tall) = (cell_of(:pines, 0), cell_of(:pines, tall_pine))
  for edit cell in cells {
    cell = if (cell % one_stage == fallen) & (cell >= tall) { fallen } else { cell }
  }
}
