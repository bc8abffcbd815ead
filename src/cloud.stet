// Sorts arrangements by their totals for one attribute, so that neighbors have nearly the same
// ones.
//
// Totals are a point in space, with an axis for each recipe. An arrangement's spread rises with its
// point's distance from the origin, and the points of different tasters simply add.
import ./arrangement
import ./study { Study }
import ./walk

// Consecutive arrangements of some tasters, for a study that has one attribute. A cloud is the
// product of two.
type Factor {
  totals: List<i32>,  // by arrangement and then recipe, less their rounded mean
  length: F64,        // the distance of the farthest point
}

fn Factor.new(study: Study, from: Size, to: Size, start: Int, end: Int) -> Factor {
  var totals = List<i32>(), most = 0
  walk.each_totals(study, from, to, start, end, (_, each) => {
    mean = (each.sum(0) + study.recipe_count / 2) / study.recipe_count
    var squares = 0
    for recipe in 0..study.recipe_count {
      total = each.get(recipe, 0) - mean
      totals.push(i32(total))
      squares += total * total
    }

    most = max(most, squares)
  })

  Factor { totals, length: F64(most).sqrt() }
}

// Every arrangement of one factor with every one of another. Only their numbers are stored.
pub type Cloud {
  pub readonly recipe_count: Size,
  pub readonly points: List<Point>,
  low: Factor,
  high: Factor,
  low_bits: LowBits,
  repeats: Repeats?,  // with these, one point stands for all that have its totals
}

// Has the low factor's arrangement in its low bits, and the high factor's above them.
pub type Point = u16
type LowBits = Int where 0 <= it <= 8

fn low_bits_for(low_count: Int) -> LowBits { (low_count - 1).bit_width() }

inline fn split(point: Point, low_bits: LowBits) -> (Size, Size) {
  (Int(point) & ((1 << low_bits) - 1), Int(point) >> low_bits)
}

// The most arrangements that a cloud may have.
pub type Capacity = Int where 1 <= it < 1 << 16

// Calls `visit` with clouds that together have each arrangement of the tasters `from..to` once.
// In each, every run of `leaf_size` points is close together.
pub inline fn each_cloud(
  study: Study,
  from: Size,
  to: Size,
  capacity: Capacity,
  leaf_size: Size,
  visit: fn(Cloud),
) {
  require study.attributes.size == 1

  middle = from + arrangement.tasters_within(capacity.isqrt(), to - from, study.recipe_count)
  low_count = arrangement.count_of_few(middle - from, study.recipe_count)
  high_count = arrangement.count_of_few(to - middle, study.recipe_count)
  step = min(capacity / low_count, 1 << (16 - low_bits_for(low_count)))
  for start in 0..high_count by step {
    low = Factor.new(study, from, middle, 0, low_count)
    high = Factor.new(study, middle, to, start, min(start + step, high_count))
    visit(Cloud.new(study.recipe_count, low, high, leaf_size))
  }
}

fn Cloud.new(recipe_count: Size, take low: Factor, take high: Factor, leaf_size: Size) -> Cloud {
  (low_count, high_count) = (low.totals.size / recipe_count, high.totals.size / recipe_count)
  low_bits = low_bits_for(low_count)
  var repeats = Repeats.new(recipe_count, low, high), points = List<Point>()
  if repeats is none { points.reserve(low_count * high_count) }
  for h in 0..high_count {
    for l in 0..low_count {
      if edit repeats is some(seen) {
        edit weight = seen.weights[seen.lows[l] + seen.highs[h]]
        weight += 1
        if weight > 1 { continue }
      }

      points.push(Point((h << low_bits) | l))
    }
  }

  // Each axis cuts the runs that the one before it left into the same number of slices.
  leaf_count = points.size.ceil_div(leaf_size)
  var scratch = copy points, run_leaves = leaf_count
  for axis in 1..recipe_count {
    if run_leaves == 1 { break }
    (lows, highs) = (low.positions(recipe_count, axis), high.positions(recipe_count, axis))
    along = Axis { highest: highest_of(lows) + highest_of(highs), lows, highs, low_bits }
    size = run_leaves * leaf_size
    for run in 0..points.size.ceil_div(size) {
      along.sort_roughly(points.chunk_up_to(run, size), edit scratch.chunk_up_to(run, size))
    }

    swap(edit points, edit scratch)
    slices =
      F64(run_leaves).pow(1.0 / F64(recipe_count - axis)).round().to_int_clamped(1, run_leaves)
    run_leaves = run_leaves.ceil_div(slices)
  }

  Cloud { recipe_count, points, low, high, low_bits, repeats }
}

// Coarse scores give the same totals again and again. This numbers the possible totals, with a
// digit for each recipe but the one that the others fix, so a point's number is the sum of one
// from each factor.
data Repeats {
  lows: List<Int>,
  highs: List<Int>,
  weights: List<u16>,  // by number: how many arrangements have those totals
}

// Looking for repeats pays if there are no more than this many numbers for each arrangement.
const max_sparseness = 4

// Its weights start at 0.
fn Repeats.new(recipe_count: Size, low: Factor, high: Factor) -> Repeats? {
  var lows = List.filled(low.totals.size / recipe_count, 0)
  var highs = List.filled(high.totals.size / recipe_count, 0), size = 1
  for recipe in 1..recipe_count {
    size *= 1 + low.add_digits(recipe, size, edit lows) + high.add_digits(recipe, size, edit highs)
    if size > max_sparseness * lows.size * highs.size { return none }
  }

  Repeats { lows, highs, weights: List.filled(size, u16(0)) }
}

// Adds each arrangement's total for the recipe, from 0 up, times `unit`. Returns the highest.
fn Factor.add_digits(self, recipe: Size, unit: Int, edit numbers: [Int]) -> Int {
  totals = @totals.chunks(@totals.size / numbers.size).map(each => Int(each[recipe]))
  (lowest, highest) = (lowest_of(totals), highest_of(totals))
  for i, total in totals { numbers[i] += (total - lowest) * unit }
  highest - lowest
}

// Each point's position, from 0 up, along one of Helmert's axes, which are at right angles.
fn Factor.positions(self, recipe_count: Size, axis: Size) -> List<Int> {
  positions = @totals.chunks(recipe_count).map(totals => {
    totals[..axis].sum(total => Int(total)) - axis * totals[axis]
  })

  lowest = lowest_of(positions)
  positions.map(position => position - lowest)
}

fn lowest_of(numbers: [Int]) -> Int { numbers.min() else panic("a factor has an arrangement") }
fn highest_of(numbers: [Int]) -> Int { numbers.max() else panic("a factor has an arrangement") }

// The two factors' positions along one axis.
data Axis { lows: List<Int>, highs: List<Int>, highest: Int, low_bits: LowBits }

inline fn Axis.position(self, point: Point) -> Int {
  (l, h) = split(point, @low_bits)
  @lows[l] + @highs[h]
}

// A counting sort by each position's leading bits. A better order would only be a little faster.
fn Axis.sort_roughly(self, points: [Point], edit sorted: [Point]) {
  shift = max(@highest.bit_width() - (points.size / 2).clamp(16, 2047).bit_width(), 0)
  var starts = List.filled((@highest >> shift) + 2, u32(0))
  for point in points { starts[(@position(point) >> shift) + 1] += 1 }
  for i in 1..starts.size { starts[i] += starts[i - 1] }
  for point in points {
    edit next = starts[@position(point) >> shift]
    sorted[next] = point
    next += 1
  }
}

// No point is farther than this from the origin.
pub fn Cloud.length(self) -> F64 { @low.length + @high.length }

// What each point's totals add up to.
pub fn Cloud.sum(self) -> Int {
  var sum = 0
  for recipe in 0..@recipe_count { sum += Int(@low.totals[recipe]) + @high.totals[recipe] }
  sum
}

// Writes the totals of some points by recipe, with one in each lane, and returns their weights.
// The last point fills any spare lanes, with no weight.
pub inline fn Cloud.write_totals<lanes>(
  self,
  points: [Point],
  edit totals: [[i32; lanes]],
) -> [u16; lanes] {
  require totals.size == @recipe_count, points.size >= 1

  var weights = [u16(0); lanes]
  for k in 0..lanes {
    (l, h) = split(points[min(k, points.size - 1)], @low_bits)
    if k < points.size {
      weights[k] = if @repeats is some(seen) {
        seen.weights[seen.lows[l] + seen.highs[h]]
      } else {
        1
      }
    }

    (low, high) = (@low.totals.chunk(l, totals.size), @high.totals.chunk(h, totals.size))
    for recipe, edit own in totals { own[k] = low[recipe] + high[recipe] }
  }

  weights
}
