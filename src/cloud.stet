// Sorts arrangements by their totals for one attribute, so that neighbors have nearly the same
// ones.
//
// Totals are a point in space, with an axis for each recipe. An arrangement's spread rises with its
// point's distance from the origin, and the points of different tasters simply add.
import ./arrangement
import ./study { Study }
import ./walk

// Consecutive arrangements of some tasters, for a study that has one attribute.
type Part {
  totals: List<i32>,  // by arrangement and then recipe, less their rounded mean
  length: F64,        // the distance of the farthest point
}

fn Part.new(study: Study, from: Size, to: Size, start: Int, end: Int) -> Part {
  var totals = List<i32>(), most = 0
  walk.each_totals(study, from, to, start, end, each => {
    mean = (each.sum(0) + study.recipe_count / 2) / study.recipe_count
    var squares = 0
    for recipe in 0..study.recipe_count {
      total = each.get(recipe, 0) - mean
      totals.push(i32(total))
      squares += total * total
    }

    most = max(most, squares)
  })

  Part { totals, length: F64(most).sqrt() }
}

// Every arrangement of one part with every one of another. Only their numbers are stored.
pub type Cloud {
  pub readonly recipe_count: Size,
  pub readonly points: List<Point>,
  low: Part,
  high: Part,
}

// `weight` arrangements have the same totals as this one.
pub data Point { low: u16, high: u16, weight: u16 }

// The most arrangements that a cloud may have.
pub type Capacity = Int where 1 <= it < 1 << 16

// Calls `visit` with clouds that together have each arrangement of the tasters `from..to` once.
// In each, every run of `leaf_size` points is close together.
pub inline fn each_cloud(
  study: Study,
  from: Size,
  to: Size,
  capacity: Capacity,
  leaf_size: Size,
  visit: fn(Cloud),
) {
  require study.attributes.size == 1

  middle = from + arrangement.tasters_within(capacity.isqrt(), to - from, study.recipe_count)
  low_count = arrangement.count_of_few(middle - from, study.recipe_count)
  high_count = arrangement.count_of_few(to - middle, study.recipe_count)
  step = capacity / low_count
  for start in 0..high_count by step {
    low = Part.new(study, from, middle, 0, low_count)
    high = Part.new(study, middle, to, start, min(start + step, high_count))
    visit(Cloud.new(study.recipe_count, low, high, leaf_size))
  }
}

fn Cloud.new(recipe_count: Size, take low: Part, take high: Part, leaf_size: Size) -> Cloud {
  var points = points_of(recipe_count, low, high)

  // Each axis cuts the runs that the one before it left into the same number of slices.
  leaf_count = points.size.ceil_div(leaf_size)
  var scratch = copy points, run_leaves = leaf_count
  for axis in 1..recipe_count {
    if run_leaves == 1 { break }
    (lows, highs) = (low.positions(recipe_count, axis), high.positions(recipe_count, axis))
    (size, highest) = (run_leaves * leaf_size, highest_of(lows) + highest_of(highs))
    for run in 0..points.size.ceil_div(size) {
      sort_roughly(
        points.chunk_up_to(run, size),
        lows,
        highs,
        highest,
        edit scratch.chunk_up_to(run, size),
      )
    }

    swap(edit points, edit scratch)
    slices =
      F64(run_leaves).pow(1.0 / F64(recipe_count - axis)).round().to_int_clamped(1, run_leaves)
    run_leaves = run_leaves.ceil_div(slices)
  }

  Cloud { recipe_count, points, low, high }
}

// Coarse scores give the same totals again and again. Looking for those pays if there are no more
// than this many possible totals for each arrangement.
const max_sparseness = 4

fn points_of(recipe_count: Size, low: Part, high: Part) -> List<Point> {
  (low_count, high_count) = (low.totals.size / recipe_count, high.totals.size / recipe_count)

  // Numbers the possible totals, with a digit for each recipe but the one that the others fix.
  var lows = List.filled(low_count, 0), highs = List.filled(high_count, 0), size = 1
  for recipe in 1..recipe_count {
    size *= 1 + low.add_digits(recipe, size, edit lows) + high.add_digits(recipe, size, edit highs)
    if size > max_sparseness * low_count * high_count {
      var points = List.filled(low_count * high_count, Point { low: 0, high: 0, weight: 1 })
      for h in 0..high_count {
        for l, edit point in points.chunk(h, low_count) {
          (point.low, point.high) = (u16(l), u16(h))
        }
      }

      return points
    }
  }

  var weights = List.filled(size, u16(0)), points = List<Point>()
  for h, high_number in highs {
    for l, low_number in lows {
      edit weight = weights[low_number + high_number]
      if weight == 0 { points.push(Point { low: u16(l), high: u16(h), weight: 0 }) }
      weight += 1
    }
  }

  for edit point in points { point.weight = weights[lows[point.low] + highs[point.high]] }
  points
}

// Adds each arrangement's total for the recipe, from 0 up, times `unit`. Returns the highest.
fn Part.add_digits(self, recipe: Size, unit: Int, edit numbers: [Int]) -> Int {
  totals = @totals.chunks(@totals.size / numbers.size).map(each => Int(each[recipe]))
  (lowest, highest) = (lowest_of(totals), highest_of(totals))
  for i, total in totals { numbers[i] += (total - lowest) * unit }
  highest - lowest
}

// Each point's position, from 0 up, along one of Helmert's axes, which are at right angles.
fn Part.positions(self, recipe_count: Size, axis: Size) -> List<Int> {
  positions = @totals.chunks(recipe_count).map(totals => {
    totals[..axis].sum(total => Int(total)) - axis * totals[axis]
  })

  lowest = lowest_of(positions)
  positions.map(position => position - lowest)
}

fn lowest_of(numbers: [Int]) -> Int { numbers.min() else panic("a part has an arrangement") }
fn highest_of(numbers: [Int]) -> Int { numbers.max() else panic("a part has an arrangement") }

// A counting sort by each position's leading bits. A better order would only be a little faster.
fn sort_roughly(points: [Point], lows: [Int], highs: [Int], highest: Int, edit sorted: [Point]) {
  shift = max(highest.bit_width() - (points.size / 2).clamp(16, 2047).bit_width(), 0)
  var starts = List.filled((highest >> shift) + 2, u32(0))
  for point in points {
    starts[((lows[point.low] + highs[point.high]) >> shift) + 1] += 1
  }

  for i in 1..starts.size { starts[i] += starts[i - 1] }
  for point in points {
    edit next = starts[(lows[point.low] + highs[point.high]) >> shift]
    sorted[next] = point
    next += 1
  }
}

// No point is farther than this from the origin.
pub fn Cloud.length(self) -> F64 { @low.length + @high.length }

// What each point's totals add up to.
pub fn Cloud.sum(self) -> Int {
  var sum = 0
  for recipe in 0..@recipe_count { sum += Int(@low.totals[recipe]) + @high.totals[recipe] }
  sum
}

// Writes the totals of some points by recipe, with one in each lane, and returns their weights.
// The last point fills any spare lanes, with no weight.
pub inline fn Cloud.write_totals<lanes>(
  self,
  points: [Point],
  edit totals: [[i32; lanes]],
) -> [u16; lanes] {
  require totals.size == @recipe_count, points.size >= 1

  var weights = [u16(0); lanes]
  for k in 0..lanes {
    point = points[min(k, points.size - 1)]
    if k < points.size { weights[k] = point.weight }
    low = @low.totals.chunk(point.low, totals.size)
    high = @high.totals.chunk(point.high, totals.size)
    for recipe, edit own in totals { own[k] = low[recipe] + high[recipe] }
  }

  weights
}
