// Masks that have a bit for each of 64 lanes or lines, and the facts that proofs need about them.
import masks

// The mask of the first `count` lanes.
pub inline fn lowest(count: Int) -> u64 {
  require 1 <= count <= 64
  claim result.count_ones() == count
  claim every k in 0..64 { has_bit(result, k) == (k < count) }

  u64.max_value() >> (64 - count)
}

// How many of the mask's first `size` bits are set.
pub spec fn ones(mask: u64, size: Int) -> Int {
  if size <= 0 { 0 } else { ones(mask, size - 1) + Int(has_bit(mask, size - 1)) }
}

// The positions of those bits, counted from `first`.
pub spec fn set_bits(mask: u64, size: Int, first: Int) -> List<Int> {
  claim result.size == ones(mask, size)
  claim every n: Int {
    result.count_of(n) == Int(n - first < size and has_bit(mask, n - first))
  }

  if size <= 0 { return [] }
  earlier = set_bits(mask, size - 1, first)
  if has_bit(mask, size - 1) { earlier + [first + size - 1] } else { earlier }
}

pub proof fn counts_ones(mask: u64) {
  claim mask.count_ones() == ones(mask, 64) by { unfold ones(mask, 64) 65 }
}

pub proof fn splits(mask: u64, other: u64) {
  claim (mask & other).count_ones() + (mask & ~other).count_ones() == mask.count_ones()
  claim every k in 0..64 {
    has_bit(mask & other, k) == (has_bit(mask, k) and has_bit(other, k))
      and has_bit(mask & ~other, k) == (has_bit(mask, k) and not has_bit(other, k))
  }
}

pub proof fn loses_one(mask: u64) {
  require mask != 0
  claim masks.clear_first_set_bit(mask).count_ones() == mask.count_ones() - 1
}
