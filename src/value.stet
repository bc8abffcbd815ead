// What's in one cell of a table, and how it's written.
import unicode
import ./findings { PValue, Verdict }
import ./means { Mean }
import ./method { Method }

pub type Value =
  | name(Text)
  | mean(Mean)
  | difference(Mean)
  | count(Int)
  | p(PValue)
  | verdict(Verdict)

// As the report has it, with commas in a count, + on a gain and ~ on an estimate.
pub fn Value.marked(self, method: Method) -> Text {
  // Every estimate is marked, so that it's still labeled when one row is quoted by itself.
  claim if self is :p(p) {
    if method is :sampled(_, _) { result == "~{p.text()}" } else { result == p.text() }
  }

  claim if self is :count(count) { result == decimal_with_commas(count) }
  claim if self is :name(name) { result == name }
  claim if self is :verdict(verdict) { result == verdict.name }

  match self {
    :name(name) => name
    :mean(mean) => mean.text()
    :difference(gain) => gain.with_sign()
    :count(count) => count.with_commas()
    :p(p) => if method is :exact(_) { p.text() } else { "~{p.text()}" }
    :verdict(verdict) => verdict.name
  }
}

// As a spreadsheet needs it.
pub fn Value.bare(self) -> Text {
  // A figure is the one that the report has, without its marks.
  claim every how: Method {
    if @marked(how) returns shown {
      match self {
        :name(_) => true
        :verdict(_) => result == shown
        else => result.bytes == digits_of(shown)
      }
    }
  }

  claim if self is :name(name) { result == spelled(name) }

  match self {
    :name(name) => spelled(name)
    :mean(mean) | :difference(mean) => mean.text()
    :count(count) => {
      proof decimal_without_commas(count)
      "{count}"
    }
    :p(p) => p.text()
    :verdict(verdict) => verdict.name
  }
}

// A figure's digits, with its decimal point and any minus sign.
spec fn digits_of(figure: [u8]) -> List<u8> {
  figure.filter(byte => byte.is_digit() or byte == '.' or byte == '-')
}

// Replaces the control characters in a name that's printed outside the report's tables. Making it a
// table of one cell spells it just as they do.
pub fn spelled(name: Str) -> Text { unicode.format_table([[name]], []).trim_suffix("\n") }
