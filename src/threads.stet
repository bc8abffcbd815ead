// Gives each thread its own range of numbers to count. They share nothing that changes.
import parallel
import ./tally { Tally }

// The runtime never starts more.
pub type ThreadCount = Int where 1 <= it <= 256

// Unless the user chooses, each core gets several ranges' worth. Only as many run at once as there
// are cores, so one that's busy with other work takes fewer, and doesn't hold up the rest.
pub fn default_count(core_count: ThreadCount) -> ThreadCount {
  if core_count == 1 { 1 } else { min(16 * core_count, 256) }
}

// Splits `0..total` among the threads, calls `count(start, end)` on each, and adds up the results.
pub inline fn count_in_ranges(
  total: Int,
  threads: ThreadCount,
  count: pure fn(Int, Int) -> Tally,
) -> Tally {
  bounds = boundaries(total, threads)
  parts = parallel.filled_by(threads, thread => count(bounds[thread], bounds[thread + 1]))
  var sum = Tally.new(parts[0].hits.size)
  for part in parts { sum.merge(part) }
  sum
}

// Thread `i` gets the numbers from `result[i]` up to `result[i + 1]`.
pub fn boundaries(total: Int, threads: ThreadCount) -> List<Int> {
  require total >= 0

  // The ranges leave no gap and don't overlap.
  claim result.size == threads + 1 and result[0] == 0 and result[threads] == total
  claim every i in 0..threads { result[i] <= result[i + 1] }

  // No thread gets more than one number over an even share.
  claim every i in 0..threads { result[i + 1] - result[i] <= total / threads + 1 }

  (share, extra) = (total / threads, total % threads)
  List.filled_by(threads + 1, i => i * share + min(i, extra))
}
