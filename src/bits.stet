// Masks that have a bit for each of 64 lanes or lines, and the facts that proofs need about them.
import masks

pub type Bit = Int where 0 <= it < 64

// The mask of the first `count` lanes.
pub inline fn lowest(count: Int) -> u64 {
  require 1 <= count <= 64
  claim result.count_ones() == count
  claim every k in 0..64 { has_bit(result, k) == (k < count) }

  u64.max_value() >> (64 - count)
}

// Takes the first set bit out of a mask that has one, and returns its position.
pub inline fn next_bit(edit mask: u64) -> Bit {
  claim if old mask != 0 {
    result == masks.first_set_bit(old mask) and mask == masks.clear_first_set_bit(old mask)
  }

  bit = mask.trailing_zeros() & 63
  mask &= mask -% 1
  bit
}

// How many of the mask's first `size` bits are set.
pub spec fn ones(mask: u64, size: Int) -> Int {
  if size <= 0 { 0 } else { ones(mask, size - 1) + Int(has_bit(mask, size - 1)) }
}

// The positions of those bits, counted from `first`.
pub spec fn set_bits(mask: u64, size: Int, first: Int) -> List<Int> {
  claim result.size == ones(mask, size)
  claim every n: Int {
    result.count_of(n) == Int(n - first < size and has_bit(mask, n - first))
  }

  if size <= 0 { return [] }
  earlier = set_bits(mask, size - 1, first)
  if has_bit(mask, size - 1) { earlier + [first + size - 1] } else { earlier }
}

pub proof fn counts_ones(mask: u64) { claim mask.count_ones() == ones(mask, 64) }

pub proof fn splits(mask: u64, other: u64) {
  claim (mask & other).count_ones() + (mask & ~other).count_ones() == mask.count_ones()
  claim every k in 0..64 {
    has_bit(mask & other, k) == (has_bit(mask, k) and has_bit(other, k))
      and has_bit(mask & ~other, k) == (has_bit(mask, k) and not has_bit(other, k))
  }
}

pub proof fn loses_one(mask: u64) {
  require mask != 0
  claim masks.clear_first_set_bit(mask).count_ones() == mask.count_ones() - 1
}

// The sum of the values whose bits are set.
pub spec fn sum_over(mask: u64, values: [Int]) -> Int {
  claim if mask == 0 { result == 0 }
  claim if every value in values { 0 <= value <= 1 } { 0 <= result <= values.size }

  last = values.last() else return 0
  sum_over(mask, values[..values.size - 1]) + if has_bit(mask, values.size - 1) { last } else { 0 }
}

pub proof fn sum_loses_first(mask: u64, values: [Int]) {
  require mask != 0
  claim sum_over(mask, values)
    == sum_over(masks.clear_first_set_bit(mask), values)
      + (values.get(masks.first_set_bit(mask)) else 0)

  if values.size > 0 { sum_loses_first(mask, values[..values.size - 1]) }
}

pub proof fn sum_splits(mask: u64, other: u64, values: [Int]) {
  claim sum_over(mask, values) == sum_over(mask & other, values) + sum_over(mask & ~other, values)

  if values.size > 0 { sum_splits(mask, other, values[..values.size - 1]) }
}

pub proof fn sum_is_whole(mask: u64, values: [Int]) {
  require every i, value in values { value == 0 or has_bit(mask, i) }
  claim sum_over(mask, values) == values.sum()

  if values.size > 0 { sum_is_whole(mask, values[..values.size - 1]) }
}

// A column's hits are its settled lines, and those of the contested that count, less any misses.
pub proof fn column_adds_up(
  hits: [Int],
  settled: u64,
  contested: u64,
  counted: [Int],
  misses: [Int],
) {
  require counted.size == hits.size, misses.size == hits.size
  require every i, hit in hits {
    hit
      == Int(has_bit(settled, i)) + (if has_bit(contested, i) { counted[i] } else { 0 }) - misses[i]
  }

  claim hits.sum() == ones(settled, hits.size) + sum_over(contested, counted) - misses.sum()

  if hits.size > 0 {
    last = hits.size - 1
    column_adds_up(hits[..last], settled, contested, counted[..last], misses[..last])
  }
}

pub proof fn counts_ones32(mask: u32) { claim mask.count_ones() == ones(mask, 32) }

pub proof fn counts_flags(mask: u64, flags: [Int]) {
  require every k, flag in flags { flag == Int(has_bit(mask, k)) }
  claim flags.sum() == ones(mask, flags.size)

  if flags.size > 0 { counts_flags(mask, flags[..flags.size - 1]) }
}
