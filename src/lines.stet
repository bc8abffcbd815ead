// Works out which of a tile's lines need each attribute's keys, and each comparison.
//
// One row and one step make a *line*, which has a cell for each column. The columns can only move
// its point so far, so most comparisons come out the same in all of its cells, and most attributes
// can't change the others.
part proofs/lines

import masks
import ./edge { Edge, side }
import ./keys { Keys, Level, term }

// A u64 has a bit for each.
pub const line_count = side * side

// Lines are sorted into buckets by their term's leading bits. The last bucket has all the rest.
const bucket_count = 64
const bucket_bits = 9
type Bucket = Int where 0 <= it < bucket_count

// A level's position among the others, from 1 up. If there are many, neighbors share one.
type Rank = u8
const no_rank: Rank = 255
type LevelRank = Rank where 1 <= it < no_rank
type Ranks = [Rank; line_count]

// Which levels one attribute can reach, from each bucket.
data Reach {
  rank: LevelRank,                // its own level's
  always: [Rank; bucket_count],   // every cell reaches the levels up to this rank
  at_most: [Rank; bucket_count],  // no cell reaches a higher one
}

// What one attribute needs in a tile, with a bit for each line.
pub data Needs {
  keys: u64 = 0,       // its keys might decide a comparison
  contested: u64 = 0,  // the cells have to be compared with its level
  all_hit: u64 = 0,    // every cell reaches its level
}

data Bounds { at_most: Ranks, contested: Ranks }

// Each list is by attribute.
pub type Lines {
  pub readonly needs: List<Needs>,
  pub readonly terms: List<[u16; line_count]>,  // what each line adds to its keys
  reaches: List<Reach>,
  bounds: List<Bounds>,
} where terms.size == needs.size, reaches.size == needs.size, bounds.size == needs.size

// `column_squares` has each column's squared distance, by attribute.
pub fn Lines.new<lanes>(keys: Keys, column_squares: [[F32; lanes]]) -> Lines {
  count = keys.levels.size
  reaches = List.filled_by(count, attribute => {
    Reach.new(keys, attribute, radius_of(column_squares[attribute], keys.error))
  })

  Lines {
    needs: List.filled(count, Needs {}),
    terms: List.filled(count, [u16(0); line_count]),
    reaches,
    bounds: List.filled(count, Bounds { at_most: [0; line_count], contested: [0; line_count] }),
  }
}

fn radius_of(squares: [F32], error: F64) -> F64 {
  var most = F32(0)
  for square in squares {
    most = if square > most { square } else { most }
  }

  (F64(most) + error).sqrt()
}

// No column is farther than `radius` from the origin.
fn Reach.new(keys: Keys, attribute: Size, radius: F64) -> Reach {
  require attribute < keys.levels.size
  claim result.rank == exact_rank(attribute, keys.levels.size)
  claim every bucket in 0..bucket_count {
    is_always(result.always[bucket], keys.levels, nearest_square(bucket, keys.error, radius))
      and is_at_most(
        result.at_most[bucket],
        keys.levels,
        farthest_square(bucket, keys.error, radius),
      )
  }

  levels = keys.levels
  var always = [Rank(0); bucket_count], at_most = [Rank(0); bucket_count]
  for bucket in 0..bucket_count {
    always[bucket] = rank_always(levels, nearest_square(bucket, keys.error, radius))
    at_most[bucket] = rank_at_most(levels, farthest_square(bucket, keys.error, radius))
  }

  Reach { rank: rank_of(attribute, levels.size), always, at_most }
}

// By the triangle inequality, no cell of a bucket's lines has a squared distance beyond these two.
fn nearest_square(bucket: Bucket, error: F64, radius: F64) -> F64 {
  low = F64((bucket << bucket_bits) - keys.bias) - error
  nearest = if low > radius * radius { low.sqrt() - radius } else { 0.0 }
  nearest * nearest
}

fn farthest_square(bucket: Bucket, error: F64, radius: F64) -> F64 {
  if bucket == bucket_count - 1 { return F64.infinity() }
  farthest = (F64(((bucket + 1) << bucket_bits) - keys.bias) + error).sqrt() + radius
  farthest * farthest
}

// Where levels share a rank, these two round toward leaving a line contested.
fn rank_always(levels: [Level], square: F64) -> Rank {
  claim is_always(result, levels, square)

  missed = levels.partition_point(level => level.square <= square)
  if missed == levels.size { return no_rank - 1 }
  rank_of(missed, levels.size) - 1
}

fn rank_at_most(levels: [Level], square: F64) -> Rank {
  claim is_at_most(result, levels, square)

  reached = levels.partition_point(level => level.square <= square)
  if reached == 0 { return 0 }
  rank_of(reached - 1, levels.size)
}

// For each attribute up to this rank, does the square reach its level, or a stronger one's?
spec fn is_always(rank: Int, levels: [Level], square: F64) -> Bool {
  every i in 0..levels.size {
    if exact_rank(i, levels.size) <= rank {
      any j in i..levels.size { levels[j].square <= square }
    }
  }
}

// For each attribute above this rank, does the square miss its level, or a weaker one's?
spec fn is_at_most(rank: Int, levels: [Level], square: F64) -> Bool {
  every i in 0..levels.size {
    if exact_rank(i, levels.size) > rank {
      any j in 0..i + 1 { not levels[j].square <= square }
    }
  }
}

fn rank_of(attribute: Size, count: Size) -> LevelRank {
  require attribute < count
  claim result == exact_rank(attribute, count)

  LevelRank(1 + attribute * (no_rank - 1) / count)
}

// By the bounds, does `own` reach the target's level in all of a line's cells, and might it in any?
pub spec fn Lines.surely(self, line: Int, own: Int, target: Int) -> Bool {
  require 0 <= line < line_count, 0 <= own <= target < @needs.size

  lowest(@reaches[own], @terms[own][line]) >= @reaches[target].rank
}

pub spec fn Lines.possibly(self, line: Int, own: Int, target: Int) -> Bool {
  require 0 <= line < line_count, 0 <= own <= target < @needs.size

  highest(@reaches[own], @terms[own][line]) >= @reaches[target].rank
}

// A comparison is skipped only where the bounds settle it, and keys only where they can't matter.
pub spec fn Lines.is_planned(self, line: Int, target: Int, is_there: Bool) -> Bool {
  require 0 <= line < line_count, 0 <= target < @needs.size

  (all_hit, contested) =
    (has_bit(@needs[target].all_hit, line), has_bit(@needs[target].contested, line))
  if not is_there { return not all_hit and not contested }
  if all_hit {
    return not contested and any own in 0..target + 1 { @surely(line, own, target) }
  }

  every own in 0..target + 1 {
    if @possibly(line, own, target) { contested and has_bit(@needs[own].keys, line) }
  }
}

// Works out `needs` and `terms` for the tile where these cross.
pub simd fn Lines.plan(edit self, rows: Edge<side>, steps: Edge<side>) {
  claim @needs.size == old @needs.size
  claim every a in 0..@needs.size {
    every k in 0..line_count { @is_planned(k, a, has_line(rows, steps, k)) }
  }

  lines = masks.bitmask_x64(k => k / side < rows.count and k % side < steps.count)
  @settle(rows, steps, lines)
  @choose_keys(lines)
}

// Finds the lines that each attribute hits throughout, and those where it's contested.
inline fn Lines.settle(edit self, rows: Edge<side>, steps: Edge<side>, lines: u64) {
  claim @needs.size == old @needs.size
  claim every a in 0..@needs.size {
    every k in 0..line_count {
      is_settled(@needs[a], @bounds[a], @reaches, @terms, a, k, lines)
    }
  }

  var always = [Rank(0); line_count], at_most = [Rank(0); line_count]
  for attribute, reach in @reaches {
    invariant every k in 0..line_count {
      always[k] == 0 or any j in 0..attribute { lowest(@reaches[j], @terms[j][k]) == always[k] }
    }

    invariant every j in 0..attribute {
      every k in 0..line_count { highest(@reaches[j], @terms[j][k]) <= at_most[k] }
    }

    invariant every a in 0..attribute {
      every k in 0..line_count {
        is_settled(@needs[a], @bounds[a], @reaches, @terms, a, k, lines)
      }
    }

    terms = terms_of(rows, steps, attribute)
    own = reach.raise(terms, edit always, edit at_most)
    contested = contest(reach.rank, always, at_most, lines, edit @needs[attribute])
    @terms[attribute] = terms
    @bounds[attribute] = Bounds { at_most: own, contested }
  }
}

inline fn terms_of(rows: Edge<side>, steps: Edge<side>, attribute: Size) -> [u16; line_count] {
  var squares = [F32(keys.bias); line_count]
  step_points = steps.points.chunk(attribute, rows.axis_count)
  for axis, row_point in rows.points.chunk(attribute, rows.axis_count) {
    step_point = step_points[axis]
    for k in 0..line_count {
      position = row_point[k / side] + step_point[k % side]
      squares[k] = position.mul_add(position, squares[k])
    }
  }

  var terms = [u16(0); line_count]
  for k in 0..line_count { terms[k] = term(squares[k]) }
  terms
}

// Brings one attribute's bounds into those of the weaker ones, and returns its own upper bounds.
inline fn Reach.raise(
  self,
  terms: [u16; line_count],
  edit always: Ranks,
  edit at_most: Ranks,
) -> Ranks {
  claim every k in 0..line_count {
    result[k] == highest(self, terms[k])
      and at_most[k] == max((old at_most)[k], result[k])
      and always[k] == max(Int((old always)[k]), lowest(self, terms[k]))
  }

  var buckets = [u8(0); line_count], own = [Rank(0); line_count]
  for k in 0..line_count { buckets[k] = u8(terms[k] >> bucket_bits) }
  for k in 0..line_count {
    bucket = Int(min(buckets[k], bucket_count - 1))
    own[k] = @at_most[bucket]
    always[k] = max(always[k], @always[bucket])
    at_most[k] = max(at_most[k], own[k])
  }

  own
}

// Compares one level with the lines' bounds. Returns its rank for each line where it's contested.
inline fn contest(
  rank: LevelRank,
  always: Ranks,
  at_most: Ranks,
  lines: u64,
  edit needs: Needs,
) -> Ranks {
  claim every k in 0..line_count {
    is_contested = always[k] < rank <= at_most[k]
    result[k] == (if is_contested { rank } else { no_rank })
      and has_bit(needs.all_hit, k) == (has_bit(lines, k) and always[k] >= rank)
      and has_bit(needs.contested, k) == (has_bit(lines, k) and is_contested)
  }

  var contested = [no_rank; line_count]
  for k in 0..line_count {
    if (always[k] < rank) & (at_most[k] >= rank) { contested[k] = rank }
  }

  needs.all_hit = lines & masks.bitmask_x64(k => always[k] >= rank)
  needs.contested = lines & masks.bitmask_x64(k => contested[k] != no_rank)
  contested
}

// Levels only rise, so keys matter if they might reach the next one that's contested.
inline fn Lines.choose_keys(edit self, lines: u64) {
  claim @needs.size == old @needs.size
  claim every a, needs in @needs { needs == Needs { ..(old @needs)[a], keys: needs.keys } }
  claim every a, needs in @needs { has_keys(needs, @bounds, a, lines) }

  var next = [no_rank; line_count]
  for attribute, bounds in reverse @bounds {
    invariant every a in attribute..@needs.size { has_keys(@needs[a], @bounds, a, lines) }
    invariant every a in attribute..@needs.size {
      every k in 0..line_count { next[k] <= @bounds[a].contested[k] }
    }

    for k in 0..line_count { next[k] = min(next[k], bounds.contested[k]) }
    @needs[attribute].keys = lines & masks.bitmask_x64(k => bounds.at_most[k] >= next[k])
  }
}
