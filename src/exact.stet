// Visits every arrangement, by the fastest way that's exact for the study at hand.
import ./cutoffs { Cutoff }
import ./grid
import ./study { Study }
import ./tally { Tally }
import ./walk

pub type Counter = singles(List<Cutoff<F32>>) | doubles(List<Cutoff<F64>>) | integers

pub fn Counter.new(study: Study, arrangements: Int) -> Counter {
  // Finding cutoffs looks at every pair of attributes, which doesn't pay for a short walk.
  if arrangements < 8 * study.attributes.size { return :integers }
  if cutoffs.find<F32>(study, 24) is some(found) { return :singles(found) }
  if cutoffs.find<F64>(study, 53) is some(found) { return :doubles(found) }
  :integers
}

// Counts the arrangements `start..end`. Groups of 256 bytes were the fastest for both floats.
pub fn Counter.count(self, study: Study, start: Int, end: Int) -> Tally {
  match self {
    :singles(found) => grid.count<F32, 64>(study, found, start, end)
    :doubles(found) => grid.count<F64, 32>(study, found, start, end)
    :integers => walk.count(study, start, end)
  }
}
