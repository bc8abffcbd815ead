// The scale that the tasters scored on. A file doesn't give it, so only the user can.
import decimal { Unbounded }

// One end of the scale, as the user gave it: a number of any size, with at most nine places.
pub type End { value: Unbounded }

pub End is Shown {
  fn text(self) -> Text { @value.text() }
}

pub End is FromText {
  misfit = "has to be a number with at most 9 decimal places"

  fn read(text: Str) -> End? {
    (_, last_place) = (try decimal.split(text)).significant()
    if last_place < -9 { return none }
    End { value: try Unbounded.read(text) }
  }
}

pub fn End.is_below(self, other: End) -> Bool { @value.compare(other.value) < 0 }
