// Gives each thread its own range of numbers to count. They share nothing that changes.
import parallel
import ./study { Study }
import ./tally { Tally }
import ./extremes { has_true_hits }

// The runtime never starts more.
pub type ThreadCount = Int where 1 <= it <= 256

// Unless the user chooses, each core gets several ranges' worth. Only as many run at once as there
// are cores, so one that's busy with other work takes fewer, and doesn't hold up the rest.
pub fn default_count(core_count: ThreadCount) -> ThreadCount {
  if core_count == 1 { 1 } else { min(16 * core_count, 256) }
}

// Splits `0..total` among the threads, calls `count(start, end)` on each, and adds up the results.
pub inline fn count_in_ranges(
  total: Int,
  threads: ThreadCount,
  count: pure fn(Int, Int) -> Tally,
) -> Tally {
  add_up(count_parts(total, threads, count))
}

// One thread's range, and what it counted there.
pub data Part { start: Int, end: Int, tally: Tally }

// It has no claims of its own, so that each caller's proof sees what its `count` does.
pub inline fn count_parts(
  total: Int,
  threads: ThreadCount,
  count: pure fn(Int, Int) -> Tally,
) -> List<Part> {
  bounds = boundaries(total, threads)
  parallel.filled_by(threads, thread => {
    (start, end) = (bounds[thread], bounds[thread + 1])
    Part { start, end, tally: count(start, end) }
  })
}

// Do the parts start at 0, and follow each other with no gap or overlap?
pub spec fn are_adjoining(parts: [Part]) -> Bool {
  parts.size > 0
    and every i, part in parts { part.start == end_of(parts, i) and part.start <= part.end }
}

// Where the first `count` parts end.
pub spec fn end_of(parts: [Part], count: Int) -> Int {
  require 0 <= count <= parts.size

  if count == 0 { 0 } else { parts[count - 1].end }
}

pub fn add_up(parts: [Part]) -> Tally {
  proved require are_adjoining(parts)
  claim if every part in parts { part.tally.covers(part.start, part.end) } {
    result.covers(0, end_of(parts, parts.size))
  }

  claim result.visited == parts.sum(part => part.tally.visited)
  claim every n: Int { result.times(n) == times_in(parts, n) }
  claim every study: Study {
    if every part in parts { has_true_hits(part.tally, study, part.start, part.end) } {
      has_true_hits(result, study, 0, end_of(parts, parts.size))
    }
  }

  var sum = Tally.new(parts[0].tally.hits.size)
  for i, next in parts {
    invariant end_of(parts, i) >= 0

    invariant every study: Study {
      if every part in parts { has_true_hits(part.tally, study, part.start, part.end) } {
        has_true_hits(sum, study, 0, end_of(parts, i))
      }
    }

    sum.merge(next.tally)
  }

  sum
}

pub spec fn times_in(parts: [Part], number: Int) -> Int {
  parts.sum(part => part.tally.times(number))
}

// Thread `i` gets the numbers from `result[i]` up to `result[i + 1]`.
pub fn boundaries(total: Int, threads: ThreadCount) -> List<Int> {
  require total >= 0

  // The ranges leave no gap and don't overlap.
  claim result.size == threads + 1 and result[0] == 0 and result[threads] == total
  claim every i in 0..threads { result[i] <= result[i + 1] }

  // No thread gets more than one number over an even share.
  claim every i in 0..threads { result[i + 1] - result[i] <= total / threads + 1 }

  (share, extra) = (total / threads, total % threads)
  List.filled_by(threads + 1, i => i * share + min(i, extra))
}
