// The arrangements along one edge of a tile, in each form that counting it needs.
import ./keys { Keys }
import ./study { Study }
import ./totals { Totals }

// A tile has up to this many rows, and this many steps.
pub const side = 8

// This many attributes are checked at once, when a key is in doubt.
pub const block = 16

// Up to `lanes` arrangements of some tasters.
pub type Edge<lanes> {
  pub readonly count: Size,
  pub readonly axis_count: Size,
  pub readonly totals: List<Totals>,
  pub readonly points: List<[F32; lanes]>,  // by attribute and then axis, with one in each lane
  blocks: List<[F32; block]>,               // the same by arrangement, block of attributes and axis
  blocks_each: Size,
}

pub fn Edge.new<lanes>(study: Study) -> Edge<lanes> {
  axis_count = study.recipe_count - 1
  blocks_each = study.attributes.size.ceil_div(block) * axis_count
  Edge {
    count: 0,
    axis_count,
    totals: List.filled(lanes, Totals.new(study)),
    points: List.filled(study.attributes.size * axis_count, [F32(0); lanes]),
    blocks: List.filled(lanes * blocks_each, [F32(0); block]),
    blocks_each,
  }
}

// The lanes keep their points, which nothing counts.
pub fn Edge.clear<lanes>(edit self) { @count = 0 }

pub fn Edge.push<lanes>(edit self, scale: Keys, totals: Totals) {
  require @count < lanes

  (lane, axis_count) = (@count, @axis_count)
  edit blocks = @blocks.chunk(lane, @blocks_each)
  edit points = @points
  scale.each_position(totals, (attribute, axis, position) => {
    points[attribute * axis_count + axis][lane] = position
    blocks[attribute / block * axis_count + axis][attribute % block] = position
  })

  @totals[lane].copy_from(totals)
  @count += 1
}

// One arrangement's points, by block of attributes and then axis.
pub inline fn Edge.blocks_of<lanes>(self, number: Size) -> [[F32; block]] {
  @blocks.chunk(number, @blocks_each)
}

// Each arrangement's squared distance from the origin, by attribute.
pub fn Edge.squares<lanes>(self) -> List<[F32; lanes]> {
  @points.chunks(@axis_count).map(axes => {
    var sums = [F32(0); lanes]
    for positions in axes {
      for k in 0..lanes { sums[k] += positions[k] * positions[k] }
    }

    sums
  })
}
