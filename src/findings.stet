// Turns counts into p-values and verdicts.
import ./tally { Hits }

// The accepted chance of reporting any difference that isn't there.
pub type Fraction = Decimal(9)
pub type Alpha = Fraction where 0 < it < 1, "must be above 0 and below 1"

// The last step of Westfall and Young's method: no attribute may look more convincing than a
// stronger one. Both lists run from the weakest attribute to the strongest.
pub fn adjusted_counts(hits: [Hits]) -> List<Int> {
  var adjusted = hits.map(each => each.family)
  for i in reverse 1..adjusted.size { adjusted[i - 1] = max(adjusted[i - 1], adjusted[i]) }
  adjusted
}

// Never 0, since the real arrangement ties with itself.
pub data PValue { extreme: i128, out_of: i128 } where 1 <= extreme <= out_of <= 1 << 64

pub fn PValue.is_within(self, alpha: Alpha) -> Bool {
  @extreme * Fraction(1).units <= alpha.units * @out_of
}

// Three significant digits. It rounds up, so that a difference never looks surer than it is.
pub fn PValue.text(self) -> Text {
  var places = 0, unit: i128 = 1
  while @extreme * unit < 100 * @out_of { (places, unit) = (places + 1, unit * 10) }
  digits = (@extreme * unit + @out_of - 1) / @out_of
  "{digits / unit}.{Int(digits % unit).zero_pad(places)}"
}
