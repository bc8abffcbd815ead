// The scale that the tasters scored on. A file doesn't give it, so only the user can.
import decimal { Unbounded }
import ./score { Billionths, Score, has_too_many_places, score_limit }

// An end that isn't given allows any score on that side.
pub data Scale { lowest: Billionths? = none, highest: Billionths? = none }

// The ends are on the scale.
pub spec fn Scale.has(self, score: Score) -> Bool {
  (@lowest else score) <= score <= (@highest else score)
}

pub spec fn Scale.has_all(self, scores: [Score]) -> Bool {
  every score in scores { @has(score) }
}

pub type Side = below | above

// Returns none for a score that's on the scale.
pub fn Scale.side_of(self, score: Score) -> Side? {
  claim (result is none) == @has(score)

  if @lowest is some(lowest) and score < lowest { return :below }
  if @highest is some(highest) and score > highest { return :above }
  none
}

// One end of the scale, as the user gave it: a number of any size, with at most nine places.
pub type End { value: Unbounded }

pub End is Shown {
  fn text(self) -> Text { @value.text() }
}

pub End is FromText {
  misfit = "has to be a number with at most 9 decimal places"

  fn read(text: Str) -> End? {
    if has_too_many_places(text) { return none }
    End { value: try Unbounded.read(text) }
  }
}

pub fn End.is_below(self, other: End) -> Bool { @value.compare(other.value) < 0 }

// An end that's too large to fit is beyond every score, and so is the number that's put for it.
pub fn End.billionths(self) -> Billionths {
  @value.to<Billionths>() else if @value.is_negative { -score_limit } else { score_limit }
}
