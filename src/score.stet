// What a score may be: a decimal with at most nine digits on each side of the point.
import decimal

// Scores are exact decimals, so that 0.1 + 0.2 ties with 0.3.
pub type Billionths = Decimal(9)
pub type Score = Billionths where -score_limit < it < score_limit

pub const score_limit: Billionths = 1_000_000_000

// The same rule, in an error's words.
pub const score_form = "a number with at most 9 digits on each side of the point"

// For scores with too many digits. Rounding them would break ties, which can change a verdict.
pub const use_totals = "if the scores are averages, use totals instead"

pub fn read_score(text: Str) -> Score? { Score.of(try Billionths.read(text)) }

// Is it a number with more decimal places than a score may have? Zeros at the end don't count.
pub fn has_too_many_places(text: Str) -> Bool {
  (_, last_place) = (decimal.split(text) else return false).significant()
  last_place < -Billionths.places
}
