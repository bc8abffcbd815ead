// Counts samples a batch at a time, one in each vector lane.
//
// A few neighboring tasters make a *team*, whose points for a recipe are read from one small table,
// a byte at a time. Strengths are compared as floats. The rare sample for which rounding might
// matter is left to sampling.stet, so the counts are always the ones that it would give.
import masks
import ./bits { set_bits }
import ./cutoffs { Gap }
import ./sampling
import ./shuffles { Bytes, RecipeCount, Shuffles, lanes }
import ./study { Study }
import ./tally { Hits, Numbers, Tally }

// Has an entry for each way to pick one sheet from every taster of a team.
const table_size = shuffles.max_recipes
type Table = [u8; table_size]

// What the threads share.
pub type Plan { recipe_count: RecipeCount, team_size: Size, attributes: List<Lookups> }

// How to find one attribute's strength. Totals are measured from their rounded mean.
data Lookups {
  planes: List<Plane>,  // the first has the lowest byte
  mean: i32,
  remainder: i32,  // what the totals add up to, measured that way
  weight: F32,     // turns a spread into a strength
  alone: Cutoff,
  family: Cutoff,
}

// One byte of some neighboring teams' points, whose sum fits in a u16.
data Plane { shift: Shift, runs: List<Run> }
type Shift = Int where 0 <= it < 32

// The tables of some neighboring teams, whose sum fits in a byte.
data Run { first_team: Size, tables: List<Table> }

// A float strength is a miss below `maybe`, and a hit from `sure` up.
data Cutoff { maybe: F32, sure: F32 } where maybe <= sure

pub fn Plan.new(study: Study, recipe_count: RecipeCount) -> Plan {
  require recipe_count == study.recipe_count

  var team_size: Size = 1
  while recipe_count.pow(team_size + 1) <= table_size { team_size += 1 }

  error = error_for(recipe_count)
  gaps = cutoffs.find_gaps(study)
  attributes = List.filled_by(gaps.size, attribute => {
    sum = study.sum(attribute)
    mean = (sum + recipe_count / 2) / recipe_count
    Lookups {
      planes: planes_of(study, attribute, team_size),
      mean: i32(mean),
      remainder: i32(sum - mean * recipe_count),
      weight: F32(1.0 / F64(study.attributes[attribute].observed.divisor)),
      alone: Cutoff.new(gaps[attribute].alone, error),
      family: Cutoff.new(gaps[attribute].family, error),
    }
  })

  Plan { recipe_count, team_size, attributes }
}

// Each recipe's term adds one rounding of a part in 2^24, and the other steps add a few. Taking
// away the remainder's square at most doubles all that.
fn error_for(recipe_count: RecipeCount) -> F64 { F64(recipe_count + 8) / F64(1 << 23) }

fn Cutoff.new(gap: Gap, error: F64) -> Cutoff {
  require 1e-6 <= error <= 1e-5, gap.highest_miss.abs() <= 1e19, 0.0 <= gap.lowest_hit <= 1e19

  // A float that's as close as it should be never drops a tie, and never makes a miss sure.
  claim every rounded: F32 {
    every strength: F64 {
      if is_near(rounded, strength, error) and strength >= gap.lowest_hit {
        rounded >= result.maybe
      }
    }
  }

  claim every rounded: F32 {
    every strength: F64 {
      if is_near(rounded, strength, error) and strength <= gap.highest_miss {
        rounded < result.sure
      }
    }
  }

  maybe = F32(gap.lowest_hit * (1.0 - error))
  above_misses = F32(gap.highest_miss * (1.0 + error) + 1e-30)
  Cutoff { maybe, sure: if above_misses > maybe { above_misses } else { maybe } }
}

// No ratio of two Ints is between 0 and 1e-19. The 1e-7 leaves room to round a cutoff to an F32.
fn is_near(rounded: F32, strength: F64, error: F64) -> Bool {
  if strength == 0.0 { return rounded == 0.0 }
  1e-19 <= strength <= 1e19
    and strength * (1.0 - error + 1e-7) <= F64(rounded) <= strength * (1.0 + error - 1e-7)
}

fn planes_of(study: Study, attribute: Size, team_size: Size) -> List<Plane> {
  var planes: List<Plane> = [Plane { shift: 0, runs: [] }]
  reach = study.attributes[attribute].reach
  for shift in 0..reach.bit_width() by 8 {
    var plane_room = if shift == 0 { 65_535 } else { 0 }, run_room = 0
    for team in 0..study.taster_count.ceil_div(team_size) {
      bytes = table_of(study, attribute, team * team_size, team_size, shift)
      most = Int(bytes.max() else panic("a table has entries"))
      if most == 0 {
        run_room = 0
        continue
      }

      if most > plane_room {
        planes.push(Plane { shift, runs: [] })
        (plane_room, run_room) = (65_535, 0)
      }

      edit runs = planes[planes.size - 1].runs
      if most > run_room {
        runs.push(Run { first_team: team, tables: [] })
        run_room = 255
      }

      runs[runs.size - 1].tables.push(bytes)
      (plane_room, run_room) = (plane_room - most, run_room - most)
    }
  }

  planes
}

// An entry's position has a digit for each taster, lowest first, which is the sheet that's picked.
fn table_of(study: Study, attribute: Size, first: Size, team_size: Size, shift: Shift) -> Table {
  var sums = [0; table_size], size = 1
  for taster in first..min(first + team_size, study.taster_count) {
    for sheet in reverse 0..study.recipe_count {
      points = study.sheet(taster, sheet)[attribute]
      for i in 0..size { sums[sheet * size + i] = sums[i] + points }
    }

    size *= study.recipe_count
  }

  var bytes = [u8(0); table_size]
  for i, sum in sums { bytes[i] = u8.wrap(sum >> shift) }
  bytes
}

// Counts the samples numbered `start..end`, and gives just what `sampling.count` would.
pub simd fn Plan.count(self, study: Study, seed: Int, start: Int, end: Int) -> Tally {
  require start <= end

  // Each sample is counted once, either in its lane or by the integer code.
  claim result.covers(start, end)

  var tally = Tally.new(@attributes.size)
  if start == end { return tally }

  var drawn = Shuffles.new(study.taster_count, @recipe_count)
  var order = List.filled(@recipe_count, [u8(0); lanes])
  var picks = order[1..].repeat(study.taster_count.ceil_div(@team_size))
  var totals = List.filled(@recipe_count - 1, [i32(0); lanes])
  var found = List.filled(@attributes.size, Found { alone: 0, family: 0 })
  var first = start
  while first < end {
    invariant start <= first <= end and tally.covers(start, first)

    size = min(end - first, lanes)
    wanted = bits.lowest(size)
    var doubted = drawn.draw(seed, first)
    @write_picks(drawn, study.taster_count, edit order, edit picks)
    doubted |= @compare(picks, edit totals, edit found)
    add_lanes(edit tally, first, wanted & ~doubted, found)
    add_plainly(edit tally, study, seed, first, wanted & doubted)
    first += size
  }

  tally
}

// Counts what was found in some lanes of the batch that starts with the sample `first`.
inline fn add_lanes(edit tally: Tally, first: Int, counted: u64, found: [Found]) {
  claim tally.visited == old tally.visited + counted.count_ones()
  claim every n: Int {
    tally.times(n) == (old tally).times(n) + Int(has_bit(counted, n - first))
  }

  proof bits.counts_ones(counted)
  tally.visit(counted.count_ones(), proof_only(Numbers { list: set_bits(counted, 64, first) }))
  for i, own in found {
    tally.hits[i].add(Hits {
      alone: (own.alone & counted).count_ones(),
      family: (own.family & counted).count_ones(),
    })
  }
}

// Counts some lanes' samples afresh, in integers.
inline fn add_plainly(edit tally: Tally, study: Study, seed: Int, first: Int, counted: u64) {
  claim tally.visited == old tally.visited + counted.count_ones()
  claim every n: Int {
    tally.times(n) == (old tally).times(n) + Int(has_bit(counted, n - first))
  }

  var left = counted
  while left != 0 {
    invariant tally.visited + left.count_ones() == old tally.visited + counted.count_ones()
    invariant every n: Int {
      tally.times(n) + Int(has_bit(left, n - first))
        == (old tally).times(n) + Int(has_bit(counted, n - first))
    }

    sample = first + masks.first_set_bit(left)
    tally.merge(sampling.count(study, seed, sample, sample + 1))
    proof bits.loses_one(left)
    left = masks.clear_first_set_bit(left)
  }
}

// Writes which entry of its tables each team gives each recipe but the last, which gets whatever
// points are left. They're by team and then recipe.
simd fn Plan.write_picks(
  self,
  drawn: Shuffles,
  taster_count: Size,
  edit order: [Bytes],
  edit picks: [Bytes],
) {
  for team in 0..taster_count.ceil_div(@team_size) {
    edit own = picks.chunk(team, @recipe_count - 1)
    var unit: u8 = 1
    for taster in team * @team_size..min((team + 1) * @team_size, taster_count) {
      drawn.write_order(taster, unit, edit order)
      for recipe, edit pick in own {
        if unit == 1 {
          pick = order[recipe]
        } else {
          for k in 0..lanes { pick[k] +%= order[recipe][k] }
        }
      }

      unit *= u8(@recipe_count)
    }
  }
}

// One attribute's Hits, with a bit for each lane.
data Found { alone: u64, family: u64 }

// Does what `Tally.add` does, in each lane. Returns a bit for each lane that's too close to call.
simd fn Plan.compare(
  self,
  picks: [Bytes],
  edit totals: [[i32; lanes]],
  edit found: [Found],
) -> u64 {
  require found.size == @attributes.size

  var strongest = [F32(0); lanes], doubted: u64 = 0
  for i, lookups in @attributes {
    // The registers hold the sums of five recipes at a time.
    for first in 0..totals.size by 5 {
      match totals.size - first {
        1 => lookups.write_totals<1>(picks, first, edit totals)
        2 => lookups.write_totals<2>(picks, first, edit totals)
        3 => lookups.write_totals<3>(picks, first, edit totals)
        4 => lookups.write_totals<4>(picks, first, edit totals)
        else => lookups.write_totals<5>(picks, first, edit totals)
      }
    }

    found[i] = lookups.judge(lookups.strengths(totals), edit strongest, edit doubted)
  }

  doubted
}

// Returns each lane's rounded strength, given the totals of all the recipes but the last.
inline fn Lookups.strengths(self, totals: [[i32; lanes]]) -> [F32; lanes] {
  var squares = [F32(0); lanes], last = [@remainder; lanes]
  for total in totals {
    for k in 0..lanes { last[k] -%= total[k] }
    for k in 0..lanes {
      squares[k] = F32(total[k]).mul_add(F32(total[k]), squares[k])
    }
  }

  (recipes, excess) = (F32(totals.size + 1), F32(@remainder) * F32(@remainder))
  var strengths = [F32(0); lanes]
  for k in 0..lanes {
    all = F32(last[k]).mul_add(F32(last[k]), squares[k])
    strengths[k] = all.mul_add(recipes, -excess) * @weight
  }

  strengths
}

// Brings an attribute's strengths into the weaker ones' highest, and compares both with its own.
inline fn Lookups.judge(
  self,
  strengths: [F32; lanes],
  edit strongest: [F32; lanes],
  edit doubted: u64,
) -> Found {
  claim every k, own in strengths {
    identical(strongest[k], if own > (old strongest)[k] { own } else { (old strongest)[k] })
  }

  // A lane is left to the integers unless floats are sure of both its answers, and all earlier
  // ones.
  claim every k, own in strengths {
    has_bit(doubted, k)
      or (not has_bit(old doubted, k)
        and @alone.is_sure(own, has_bit(result.alone, k))
        and @family.is_sure(strongest[k], has_bit(result.family, k)))
  }

  for k in 0..lanes {
    strongest[k] = if strengths[k] > strongest[k] { strengths[k] } else { strongest[k] }
  }

  Found {
    alone: @alone.hits(strengths, edit doubted),
    family: @family.hits(strongest, edit doubted),
  }
}

spec fn Cutoff.is_sure(self, strength: F32, is_hit: Bool) -> Bool {
  if is_hit { strength >= @sure } else { not strength >= @maybe }
}

// Writes the totals of the `count` recipes from `first`. Nothing wraps, since runs and planes are
// cut to fit, and a total is between 0 and the attribute's reach.
inline fn Lookups.write_totals<count>(
  self,
  picks: [Bytes],
  first: Size,
  edit totals: [[i32; lanes]],
) {
  stride = totals.size
  edit own = totals[first..][..count]
  for p, plane in @planes {
    var sums = [[u16(0); lanes]; count]
    for run in plane.runs {
      var bytes = [[u8(0); lanes]; count], at = run.first_team * stride + first
      for entries in run.tables {
        picked = picks[at..][..count]
        for r in 0..count {
          for k in 0..lanes {
            bytes[r][k] +%= entries[Int(picked[r][k] & (table_size - 1))]
          }
        }

        at +%= stride
      }

      for r in 0..count {
        for k in 0..lanes { sums[r][k] +%= u16(bytes[r][k]) }
      }
    }

    if p == 0 {
      for r in 0..count {
        for k in 0..lanes { own[r][k] = i32(sums[r][k]) -% @mean }
      }
    } else {
      for r in 0..count {
        for k in 0..lanes { own[r][k] +%= i32(sums[r][k]) <<% plane.shift }
      }
    }
  }
}

inline fn Cutoff.hits(self, strengths: [F32; lanes], edit doubted: u64) -> u64 {
  claim every k, strength in strengths {
    has_bit(doubted, k) or (not has_bit(old doubted, k) and @is_sure(strength, has_bit(result, k)))
  }

  sure = masks.bitmask_x64(k => strengths[k] >= @sure)
  if @maybe < @sure {
    doubted |= sure ^ masks.bitmask_x64(k => strengths[k] >= @maybe)
  }

  sure
}
