// The arrangements along one edge of a tile, in each form that counting it needs.
import ./keys { Keys }
import ./study { Study }
import ./totals { Totals }
import ./walk { Walker }

// A tile has up to this many rows, and this many steps.
pub const side = 8

// This many attributes are checked at once, when a key is in doubt.
pub const block = 16

// Up to `lanes` consecutive arrangements of some tasters.
pub type Edge<lanes> {
  pub readonly first: Int,  // the first one's number
  pub readonly count: Size,
  pub readonly axis_count: Size,
  pub readonly totals: List<Totals>,
  pub readonly points: List<[F32; lanes]>,  // by attribute and then axis, with one in each lane
  blocks: List<[F32; block]>,               // the same by arrangement, block of attributes and axis
  blocks_each: Size,
}
  claim @count <= lanes and @totals.size == lanes

// Does each lane have the totals of the arrangement that it stands for, of the tasters `from..to`?
pub spec fn Edge.is_of<lanes>(self, study: Study, from: Int, to: Int) -> Bool {
  @first >= 0 and every k, own in @totals {
    own.recipe_count == study.recipe_count
      and own.attribute_count == study.attributes.size
      and (k >= @count or own.are_of(study, from, to, @first + k))
  }
}

pub spec fn Edge.end<lanes>(self) -> Int { @first + @count }

pub fn Edge.new<lanes>(study: Study, first: Int) -> Edge<lanes> {
  claim result.first == first and result.count == 0
  claim every own in result.totals {
    own.recipe_count == study.recipe_count and own.attribute_count == study.attributes.size
  }

  axis_count = study.recipe_count - 1
  blocks_each = study.attributes.size.ceil_div(block) * axis_count
  Edge {
    first,
    count: 0,
    axis_count,
    totals: List.filled(lanes, Totals.new(study)),
    points: List.filled(study.attributes.size * axis_count, [F32(0); lanes]),
    blocks: List.filled(lanes * blocks_each, [F32(0); block]),
    blocks_each,
  }
}

// Moves on to as many of the next arrangements before `end` as fit. Spare lanes keep their points,
// which nothing counts.
pub fn Edge.refill<lanes>(edit self, study: Study, keys: Keys, edit walker: Walker, end: Int) {
  require walker.next < end
  proved require @follows(study, walker.from, walker.to, walker)
  claim @follows(study, old walker.from, old walker.to, walker)
  claim @first == (old self).end() and @end() == min(@first + lanes, end)

  (@first, @count) = (walker.next, 0)
  for filled in 0..min(end - @first, lanes) {
    invariant @count == filled and @first == (old self).end()

    walker.advance(study)
    @push(keys, walker.totals)
  }
}

pub spec fn Edge.follows<lanes>(self, study: Study, from: Int, to: Int, walker: Walker) -> Bool {
  @is_of(study, from, to) and walker.is_of(study, from, to) and walker.next == @end()
}

pub fn Edge.push<lanes>(edit self, keys: Keys, totals: Totals) {
  require @count < lanes
  proved require @totals[@count].recipe_count == totals.recipe_count
  proved require @totals[@count].attribute_count == totals.attribute_count
  claim @first == old @first and @count == old @count + 1
  claim @totals == (old @totals).with_item_at(old @count, totals)

  (lane, axis_count) = (@count, @axis_count)
  edit blocks = @blocks.chunk(lane, @blocks_each)
  edit points = @points
  keys.each_position(totals, (attribute, axis, position) => {
    points[attribute * axis_count + axis][lane] = position
    blocks[attribute / block * axis_count + axis][attribute % block] = position
  })

  @totals[lane].copy_from(totals)
  @count += 1
}

// One arrangement's points, by block of attributes and then axis.
pub inline fn Edge.blocks_of<lanes>(self, number: Size) -> [[F32; block]] {
  claim every at, own in result { identical(own, @block_at(number, at)) }

  @blocks.chunk(number, @blocks_each)
}

pub spec fn Edge.block_at<lanes>(self, number: Int, at: Int) -> [F32; block] {
  opaque

  @blocks.get(number * @blocks_each + at) else [F32(0); block]
}

// Each arrangement's squared distance from the origin, by attribute.
pub fn Edge.squares<lanes>(self) -> List<[F32; lanes]> {
  @points.chunks(@axis_count).map(axes => {
    var sums = [F32(0); lanes]
    for positions in axes {
      for k in 0..lanes { sums[k] += positions[k] * positions[k] }
    }

    sums
  })
}
