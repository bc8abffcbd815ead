// Bounds the spreads of many arrangements at once, by a box around their totals.
//
// A box's sides follow Helmert's axes, on which a point's squared distance from the origin is its
// spread over the number of recipes.
import masks

pub const lanes = 64

// A box's extent along one axis.
pub data Span { middle: F32, reach: F32 }

// Writes the smallest box around some points, whose totals are by recipe and then point.
pub inline fn enclose<points>(totals: [[i32; points]], edit spans: [Span]) {
  require totals.size == spans.size + 1

  var earlier = [F32(0); points]
  for i, edit span in spans {
    axis = F32(i + 1)
    var positions = [F32(0); points]
    for k in 0..points { earlier[k] += F32(totals[i][k]) }
    for k in 0..points { positions[k] = earlier[k] - axis * F32(totals[i + 1][k]) }

    var lowest = positions[0], highest = positions[0]
    for position in positions {
      lowest = if position < lowest { position } else { lowest }
      highest = if position > highest { position } else { highest }
    }

    half = 0.5 / (axis * (axis + 1.0)).sqrt()
    span = Span { middle: (highest + lowest) * half, reach: (highest - lowest) * half }
  }
}

// Boxes in groups, which have one in each vector lane.
pub type Boxes {
  count: Size,
  weights: List<[u32; lanes]>,
  spans: List<Spans>,  // by group and then axis
}

data Spans { middles: [F32; lanes], reaches: [F32; lanes] }

pub fn Boxes.new(count: Size, axis_count: Size) -> Boxes {
  weights = List.filled(count.ceil_div(lanes), [u32(0); lanes])
  blank = Spans { middles: [0; lanes], reaches: [0; lanes] }
  Boxes { count, spans: List.filled(weights.size * axis_count, blank), weights }
}

pub inline fn Boxes.set(edit self, number: Size, spans: [Span], weight: u32) {
  (group, lane) = (number / lanes, number % lanes)
  @weights[group][lane] = weight
  for axis, edit own in @spans.chunk(group, spans.size) {
    (own.middles[lane], own.reaches[lane]) = (spans[axis].middle, spans[axis].reach)
  }
}

// Adds another box to each of these, and returns the weight of those that lie wholly beyond the
// distance `outer`. Sets a bit in `unsettled` for each of the rest that isn't wholly within
// `inner`.
pub simd fn Boxes.settle(
  self,
  other: [Span],
  inner: F32,
  outer: F32,
  edit unsettled: [u64],
) -> Int {
  require unsettled.size == @weights.size

  var beyond = [u32(0); lanes]
  (inner_square, outer_square) = (inner * inner.abs(), outer * outer)
  for group, weights in @weights {
    var nearest = [F32(0); lanes], farthest = [F32(0); lanes]
    for axis, own in @spans.chunk(group, other.size) {
      for k in 0..lanes {
        (near, far) =
          Span { middle: own.middles[k], reach: own.reaches[k] }.extent_with(other[axis])
        nearest[k] = near.mul_add(near, nearest[k])
        farthest[k] = far.mul_add(far, farthest[k])
      }
    }

    unsettled[group] = sort_out(nearest, farthest, inner_square, outer_square, weights, edit beyond)
  }

  unsettled[unsettled.size - 1] &= u64.max_value() >> (unsettled.size * lanes - @count)
  beyond.sum()
}

// How near to 0, and how far from it, a point of this span plus one of the other can be.
inline fn Span.extent_with(self, other: Span) -> (F32, F32) {
  // Rounding narrows that by no more than a millionth of the farther one.
  spec center = (F64(@middle) + F64(other.middle)).abs()
  spec radius = F64(@reach) + F64(other.reach)
  spec slack = 1e-6 * (center + radius) + 1e-30
  claim if @is_modest() and other.is_modest() {
    (result.0 == 0.0 or F64(result.0) <= center - radius + slack)
      and F64(result.1) >= center + radius - slack
  }

  (middle, reach) = ((@middle + other.middle).abs(), @reach + other.reach)
  (if middle - reach > 0.0 { middle - reach } else { 0.0 }, middle + reach)
}

spec fn Span.is_modest(self) -> Bool { @middle.abs() <= 1e12 and 0.0 <= @reach <= 1e12 }

// Adds the weights of the boxes that lie beyond `outer`, and returns those that are unsettled.
inline fn sort_out(
  nearest: [F32; lanes],
  farthest: [F32; lanes],
  inner: F32,
  outer: F32,
  weights: [u32; lanes],
  edit beyond: [u32; lanes],
) -> u64 {
  // No box is counted both here and cell by cell, and none that touches the margin is settled.
  claim every k, before in old beyond {
    if nearest[k] > outer {
      beyond[k] == before +% weights[k] and not has_bit(result, k)
    } else {
      beyond[k] == before
    }
  }

  claim every k in 0..lanes {
    if nearest[k] <= outer and farthest[k] >= inner { has_bit(result, k) }
  }

  for k in 0..lanes {
    beyond[k] = if nearest[k] > outer { beyond[k] +% weights[k] } else { beyond[k] }
  }

  masks.bitmask_x64(k => (nearest[k] <= outer) & (farthest[k] >= inner))
}
