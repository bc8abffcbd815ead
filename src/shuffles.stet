// Shuffles every taster's sheets for a batch of samples at once, one sample in each vector lane.
//
// The orders are the ones that `sampling.shuffle` gets from the library's generator, so a seed
// keeps its samples. That generator is xoshiro256**, and the library promises not to change it.
import masks
import random

pub const lanes = 64

// A byte for each sample of a batch.
pub type Bytes = [u8; lanes]

// A table lookup in a vector can choose among this many sheets.
pub const max_recipes = 64
pub type RecipeCount = Int where 2 <= it <= max_recipes

// The states of this many generators fit in the registers.
const half = lanes / 2

pub type Shuffles {
  recipe_count: RecipeCount,
  choices: List<u8>,   // for each draw of a sample, how many places it chooses among
  moves: List<Bytes>,  // for each draw, how many places back its sheet goes
}

pub fn Shuffles.new(taster_count: Size, recipe_count: RecipeCount) -> Shuffles {
  choices = List.filled_by(recipe_count - 1, draw => u8(draw + 2)).repeat(taster_count)
  Shuffles { recipe_count, moves: List.filled(choices.size, [u8(0); lanes]), choices }
}

// Draws the samples numbered from `first`. Returns a bit for each lane whose draws may be wrong,
// which the caller must not use. That happens about once in twenty million draws.
pub fn Shuffles.draw(edit self, seed: Int, first: Int) -> u64 {
  low = draw_half(seed, first, 0, @choices, edit @moves)
  high = draw_half(seed, first, half, @choices, edit @moves)
  u64(low) | u64(high) << half
}

// The library scrambles the state's word `b` into `rotate_left(5 * b, 7) * 9`, and scales that to
// the number of choices. Its top 32 bits are `45 * (b >> 25)`, and less than this much more.
const max_carry = 46

pub proof fn carry_is_small(b: u64) {
  spec scrambled = (b *% 5).rotate_left(7) *% 9
  claim u32.wrap(scrambled >> 32) -% u32.wrap(b >> 25) *% 45 < max_carry
}

simd fn draw_half(seed: Int, first: Int, from: Size, choices: [u8], edit moves: [Bytes]) -> u32 {
  require from <= half, moves.size == choices.size

  var a = [u64(0); half], b = [u64(0); half], c = [u64(0); half], d = [u64(0); half]
  for k in 0..half {
    // Only a lane past the last sample can wrap.
    (a[k], b[k], c[k], d[k]) = random.stream(seed, first +% (from + k)).stand_in()
  }

  var margin = [u32.max_value(); half]
  for i, edit move in moves {
    // Negating the draw counts places from the end. It also means that a carry could only change
    // the choice, and the library could only reject the draw, if what's left over is small.
    var scaled = [u64(0); half]
    for k in 0..half {
      negated = u64(u32.wrap(b[k] >> 25)) * ((1 << 32) - 45)
      scaled[k] = u64(u32.wrap(negated)) * u64(choices[i])
    }

    for k in 0..half { margin[k] = min(margin[k], u32.wrap(scaled[k])) }
    for k in 0..half { move[from + k] = u8.wrap(scaled[k] >> 32) }
    for k in 0..half {
      mixed = d[k] ^ b[k]
      (b[k], c[k]) = (b[k] ^ c[k] ^ a[k], c[k] ^ a[k] ^ (b[k] <<% 17))
      (a[k], d[k]) = (a[k] ^ mixed, mixed.rotate_left(45))
    }
  }

  limit = max_carry * u32(choices.last() else 0)
  masks.bitmask_x32(k => margin[k] <= limit)
}

// Writes which of the taster's sheets each recipe gets, as the sheet's number times `unit`.
pub inline fn Shuffles.write_order(self, taster: Size, unit: u8, edit order: [Bytes]) {
  require order.size == @recipe_count

  order[0] = [0; lanes]
  for i, move in @moves.chunk(taster, @recipe_count - 1) {
    sheet = u8(i + 1) * unit
    var last = [sheet; lanes], back = u8(i + 1)
    for edit earlier in order[..i + 1] {
      held = copy earlier
      for k in 0..lanes {
        last[k] = if move[k] == back { held[k] } else { last[k] }
      }

      for k in 0..lanes {
        earlier[k] = if move[k] == back { sheet } else { held[k] }
      }

      back -%= 1
    }

    order[i + 1] = last
  }
}
