part of lines

spec fn exact_rank(attribute: Int, count: Int) -> Int {
  opaque

  require 0 <= attribute < count
  claim result >= 1

  1 + attribute * (no_rank - 1) / count
}

spec fn lowest(reach: Reach, key: u16) -> Int {
  reach.always[min(Int(key) >> bucket_bits, bucket_count - 1)]
}

spec fn highest(reach: Reach, key: u16) -> Int {
  reach.at_most[min(Int(key) >> bucket_bits, bucket_count - 1)]
}

pub spec fn has_line(rows: Edge<side>, steps: Edge<side>, line: Int) -> Bool {
  line / side < rows.count and line % side < steps.count
}

// All that `settle` has done for one attribute and one line.
spec fn is_settled(
  needs: Needs,
  bounds: Bounds,
  reaches: [Reach],
  terms: [[u16; line_count]],
  a: Int,
  k: Int,
  lines: u64,
) -> Bool {
  require 0 <= k < line_count, 0 <= a < reaches.size, terms.size == reaches.size

  rank = reaches[a].rank
  (all_hit, contested) = (has_bit(needs.all_hit, k), has_bit(needs.contested, k))
  if bounds.at_most[k] != highest(reaches[a], terms[a][k]) { return false }
  if not has_bit(lines, k) { return not all_hit and not contested }
  if all_hit {
    return not contested and any j in 0..a + 1 { lowest(reaches[j], terms[j][k]) >= rank }
  }

  if contested {
    bounds.contested[k] == rank
  } else {
    every j in 0..a + 1 { highest(reaches[j], terms[j][k]) < rank }
  }
}

spec fn has_keys(needs: Needs, bounds: [Bounds], a: Int, lines: u64) -> Bool {
  require 0 <= a < bounds.size

  every target in a..bounds.size {
    every k in 0..line_count {
      if has_bit(lines, k) and bounds[a].at_most[k] >= bounds[target].contested[k] {
        has_bit(needs.keys, k)
      }
    }
  }
}
