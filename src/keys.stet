// Turns strengths into *keys*, which are quick to compare, but only nearly right.
//
// An arrangement's totals for an attribute become a point, whose squared distance from the origin
// is its strength times a unit that all the attributes share. Different tasters' points simply add.
// So for three groups of tasters,
//
//     |a + b + c|^2 = (|c|^2 + 2 a.c) + (2 b.c) + |a + b|^2
//
// and each of the three terms leaves one group out, and can be worked out ahead. A key is their sum
// plus `bias`, in 16 bits. The terms are rounded down and may wrap, but the sum always fits.
import ./cutoffs
import ./study { Study }
import ./totals { Totals }

// Keeps a key above 0, whatever its terms lost by rounding.
pub const bias = 4

const max_square = 65_000.0

// One attribute's real strength, as it and the weaker attributes are compared with it.
pub data Level {
  square: F64,        // the squared distance that just reaches it
  maybe: u16,         // a lower key misses it
  sure: u16,          // a key that's at least this reaches it
  maybe_square: F32,  // the same two, for a squared distance that's worked out in F32s
  sure_square: F32,
} where maybe <= sure

pub type Keys {
  pub readonly levels: List<Level>,  // by attribute
  pub readonly axis_count: Size,
  pub readonly error: F64,  // the most that F32s can move a squared distance
  units: List<F64>,         // by attribute and then axis
}

pub fn Keys.new(study: Study) -> Keys {
  unit = unit_of(study)

  // Every sum is below 2^18, so each axis of each term is off by less than 1/100.
  error = 0.03 * F64(study.recipe_count + 4)

  levels = cutoffs.find_gaps(study).map(gaps => {
    Level.new(gaps.family.highest_miss * unit, gaps.family.lowest_hit * unit, error)
  })

  axis_count = study.recipe_count - 1
  units = study.attributes.flat_map(attribute => List.filled_by(axis_count, axis => {
    weight = unit * F64(study.recipe_count) / F64(attribute.observed.divisor)
    (weight / F64((axis + 1) * (axis + 2))).sqrt()
  }))

  Keys { levels, axis_count, error, units }
}

// The squared distance that a strength of 1 has.
pub fn unit_of(study: Study) -> F64 {
  // Strengths average 1, unless no taster saw any difference.
  var highest = 1.0
  for attribute in 0..study.attributes.size {
    limit = strength_limit(study, attribute)
    if limit > highest { highest = limit }
  }

  max_square / highest
}

// No squared distance lies between `miss` and `hit`. If they're far enough apart, nothing is left
// in doubt.
fn Level.new(miss: F64, hit: F64, error: F64) -> Level {
  require miss.abs() <= 1e7, 0.0 <= hit <= 65_001.0, miss <= 65_001.0, 0.01 <= error < 1.0
  claim identical(result.square, hit)

  // A key that's as close as it should be never drops a tie, and never makes a miss sure.
  claim every key: u16 {
    every square: F64 {
      if is_key_for(key, square, error) and square >= hit { key >= result.maybe }
    }
  }

  claim every key: u16 {
    every square: F64 {
      if is_key_for(key, square, error) and square <= miss { key < result.sure }
    }
  }

  // Nor does a squared distance in F32s.
  claim every rounded: F32 {
    every square: F64 {
      if is_near(rounded, square, error) {
        (if square >= hit { rounded >= result.maybe_square })
          and if square <= miss { rounded < result.sure_square }
      }
    }
  }

  maybe = lowest_key_above(hit - error + F64(bias - 3))
  Level {
    square: hit,
    maybe,
    sure: max(maybe, lowest_key_above(miss + error + F64(bias))),
    maybe_square: F32(hit - error),
    sure_square: F32(if miss + error > hit - error { miss + error } else { hit - error }),
  }
}

// The thousandth leaves room for the F64s' own rounding.
pub fn is_key_for(key: u16, square: F64, error: F64) -> Bool {
  0.0 <= square <= 65_001.0
    and square + F64(bias - 3) - error + 0.001 <= F64(key) <= square + F64(bias) + error - 0.001
}

// The hundredth leaves room to round a level to an F32.
pub fn is_near(rounded: F32, square: F64, error: F64) -> Bool {
  0.0 <= square <= 65_001.0 and square - error + 0.01 <= F64(rounded) <= square + error - 0.01
}

fn lowest_key_above(value: F64) -> u16 {
  claim F64(result) > value and (result == 0 or F64(result) <= value + 1.0001)

  if value < 0.0 { 0 } else { u16(1 + (value.to_int() else panic("a strength is finite"))) }
}

// No arrangement is stronger than one in which all the tasters' points lie in one direction.
fn strength_limit(study: Study, attribute: Size) -> F64 {
  var distance = 0.0
  for taster in 0..study.taster_count {
    distance += F64(study.own_spread(taster, attribute)).sqrt()
  }

  distance * distance / F64(study.attributes[attribute].observed.divisor)
}

// Calls `visit` with the attribute, the axis and the position, for each of an arrangement's points.
// The axes are Helmert's, which are at right angles, and ignore what's added to every total.
pub inline fn Keys.each_position(self, totals: Totals, visit: fn(Size, Size, F32)) {
  for attribute in 0..@levels.size {
    var earlier = 0
    for axis, unit in @units.chunk(attribute, @axis_count) {
      earlier += totals.get(axis, attribute)
      position = earlier - (axis + 1) * totals.get(axis + 1, attribute)
      visit(attribute, axis, F32(F64(position) * unit))
    }
  }
}

// What a term's sum starts from, so that it's never negative. It's lost when the term wraps.
pub const offset: F32 = 65_536

// Rounds down a term, which is always within these limits.
pub inline fn term(sum: F32) -> u16 { u16.wrap(sum.to_int_clamped(0, 1 << 18)) }

// The terms may wrap, but their sum loses less than 1 for each, and never gains.
pub proof fn terms_add_up(row: F32, step: F32, line: F32) {
  require 0.0 <= row <= 262_144.0, 0.0 <= step <= 262_144.0, 0.0 <= line <= 262_144.0

  spec sum = F64(row) + F64(step) + F64(line) - 2.0 * F64(offset)

  require 3.001 <= sum <= 65_535.0

  claim sum - 3.0001 <= F64(term(row) +% term(step) +% term(line)) <= sum + 0.0001

  (a, b, c) = (
    row.to_int_clamped(0, 1 << 18),
    step.to_int_clamped(0, 1 << 18),
    line.to_int_clamped(0, 1 << 18),
  )
  prove F64(a) <= F64(row) <= F64(a) + 1.0
  prove F64(b) <= F64(step) <= F64(b) + 1.0
  prove F64(c) <= F64(line) <= F64(c) + 1.0
  prove 0 <= a + b + c - 131_072 <= 65_535
  prove Int(term(row) +% term(step) +% term(line)) == a + b + c - 131_072
}
