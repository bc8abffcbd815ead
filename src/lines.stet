// Works out which of a tile's lines need each attribute's keys, and each comparison.
//
// One row and one step make a *line*, which has a cell for each column. The columns can only move
// its point so far, so most comparisons come out the same in all of its cells, and most attributes
// can't change the others.
import masks
import ./edge { Edge, side }
import ./keys { Keys, term }

// A u64 has a bit for each.
pub const line_count = side * side
pub type Line = Int where 0 <= it < line_count

// Lines are sorted into buckets by their term's leading bits. The last bucket has all the rest.
const bucket_count = 64
const bucket_bits = 9

// A level's position among the others, from 1 up. If there are many, neighbors share one.
type Rank = u8
const no_rank: Rank = 255

// Which levels one attribute can reach, from each bucket.
data Reach {
  rank: Rank,                     // its own level's
  always: [Rank; bucket_count],   // every cell reaches the levels up to this rank
  at_most: [Rank; bucket_count],  // no cell reaches a higher one
}

// What one attribute needs in a tile, with a bit for each line.
pub data Needs {
  keys: u64 = 0,       // its keys might decide a comparison
  contested: u64 = 0,  // the cells have to be compared with its level
  all_hit: u64 = 0,    // every cell reaches its level
}

data Bounds { at_most: [Rank; line_count], contested: [Rank; line_count] }

// Each list is by attribute.
pub type Lines {
  pub readonly needs: List<Needs>,
  pub readonly terms: List<[u16; line_count]>,  // what each line adds to its keys
  reaches: List<Reach>,
  bounds: List<Bounds>,
} where terms.size == needs.size, reaches.size == needs.size, bounds.size == needs.size

// `column_squares` has each column's squared distance, by attribute.
pub fn Lines.new<lanes>(scale: Keys, column_squares: [[F32; lanes]]) -> Lines {
  count = scale.levels.size
  reaches = List.filled_by(count, attribute => {
    var most = F32(0)
    for square in column_squares[attribute] {
      most = if square > most { square } else { most }
    }

    Reach.new(scale, attribute, (F64(most) + scale.error).sqrt())
  })

  Lines {
    needs: List.filled(count, Needs {}),
    terms: List.filled(count, [u16(0); line_count]),
    reaches,
    bounds: List.filled(count, Bounds { at_most: [0; line_count], contested: [0; line_count] }),
  }
}

// No column is farther than `radius` from the origin.
fn Reach.new(scale: Keys, attribute: Size, radius: F64) -> Reach {
  levels = scale.levels
  var reach = Reach {
    rank: rank_of(attribute, levels.size),
    always: [0; bucket_count],
    at_most: [0; bucket_count],
  }

  for bucket in 0..bucket_count {
    low = F64((bucket << bucket_bits) - keys.bias) - scale.error
    nearest = if low > radius * radius { low.sqrt() - radius } else { 0.0 }
    missed = levels.partition_point(level => level.square <= nearest * nearest)
    reach.always[bucket] = if missed == levels.size {
      no_rank - 1
    } else {
      rank_of(missed, levels.size) - 1
    }

    farthest = (F64(((bucket + 1) << bucket_bits) - keys.bias) + scale.error).sqrt() + radius
    reached = if bucket == bucket_count - 1 {
      levels.size
    } else {
      levels.partition_point(level => level.square <= farthest * farthest)
    }

    reach.at_most[bucket] = if reached == 0 { 0 } else { rank_of(reached - 1, levels.size) }
  }

  reach
}

fn rank_of(attribute: Size, count: Size) -> Rank { Rank(1 + attribute * (no_rank - 1) / count) }

// Works out `needs` and `terms` for the tile where these cross.
pub simd fn Lines.plan(edit self, rows: Edge<side>, steps: Edge<side>) {
  lines = masks.bitmask_x64(k => k / side < rows.count and k % side < steps.count)
  var always = [Rank(0); line_count], at_most = [Rank(0); line_count]
  for attribute, reach in @reaches {
    var squares = [F32(keys.bias); line_count]
    step_points = steps.points.chunk(attribute, rows.axis_count)
    for axis, row_point in rows.points.chunk(attribute, rows.axis_count) {
      step_point = step_points[axis]
      for k in 0..line_count {
        position = row_point[k / side] + step_point[k % side]
        squares[k] = position.mul_add(position, squares[k])
      }
    }

    var terms = [u16(0); line_count], buckets = [u8(0); line_count], own = [Rank(0); line_count]
    for k in 0..line_count { terms[k] = term(squares[k]) }
    for k in 0..line_count { buckets[k] = u8(terms[k] >> bucket_bits) }
    for k in 0..line_count {
      bucket = Int(min(buckets[k], bucket_count - 1))
      own[k] = reach.at_most[bucket]
      always[k] = max(always[k], reach.always[bucket])
      at_most[k] = max(at_most[k], own[k])
    }

    var contested = [no_rank; line_count]
    for k in 0..line_count {
      if (always[k] < reach.rank) & (at_most[k] >= reach.rank) { contested[k] = reach.rank }
    }

    @terms[attribute] = terms
    @bounds[attribute] = Bounds { at_most: own, contested }
    @needs[attribute].all_hit = lines & masks.bitmask_x64(k => always[k] >= reach.rank)
    @needs[attribute].contested = lines & masks.bitmask_x64(k => contested[k] != no_rank)
  }

  // Levels only rise, so keys matter if they might reach the next one that's contested.
  var next = [no_rank; line_count]
  for attribute, bounds in reverse @bounds {
    for k in 0..line_count { next[k] = min(next[k], bounds.contested[k]) }
    @needs[attribute].keys = lines & masks.bitmask_x64(k => bounds.at_most[k] >= next[k])
  }
}

// Takes the first line out of a mask that has one.
pub inline fn next_line(edit lines: u64) -> Line {
  line = lines.trailing_zeros() & (line_count - 1)
  lines &= lines -% 1
  line
}
