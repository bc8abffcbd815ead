// Turns counts into p-values and verdicts.
import big { Integer }
import ./arrangement
import ./method { Count, Method }
import ./numbering
import ./study { Study }
import ./tally { Hits, Tally }

// The accepted chance of reporting any difference that isn't there.
pub type Fraction = Decimal(9)
pub type Alpha = Fraction where 0 < it < 1, "must be above 0 and below 1"

// What the test found for the attribute in one of the panel's columns.
pub data Finding { column: Size, count: Int, adjusted: Int, verdict: Verdict }

// The strongest attribute comes first. If the study is one of several tests, they share alpha.
pub fn list(
  study: Study,
  method: Method,
  tally: Tally,
  alpha: Alpha,
  test_count: Count = 1,
) -> List<Finding> {
  require tally.hits.size == study.attributes.size

  // Each attribute has its own counts, and the verdict on its adjusted one.
  claim result.size == study.attributes.size
  claim every a, attribute in study.attributes {
    finding = result[result.size - 1 - a]
    finding.column == attribute.column
      and finding.count == tally.hits[a].alone
      and finding.adjusted == adjusted_counts(tally.hits)[a]
      and finding.verdict == verdict(method, finding.adjusted, alpha, test_count)
  }

  // No difference looks more convincing than it does alone, or than a stronger one does.
  claim every i, finding in result {
    finding.adjusted >= finding.count and every j in 0..i { finding.adjusted >= result[j].adjusted }
  }

  adjusted = adjusted_counts(tally.hits)
  List.filled_by(adjusted.size, i => {
    a = adjusted.size - 1 - i
    Finding {
      column: study.attributes[a].column,
      count: tally.hits[a].alone,
      adjusted: adjusted[a],
      verdict: verdict(method, adjusted[a], alpha, test_count),
    }
  })
}

// The last step of Westfall and Young's method: no attribute may look more convincing than a
// stronger one. Both lists run from the weakest attribute to the strongest.
pub fn adjusted_counts(hits: [Hits]) -> List<Int> {
  // Each is the largest family count among that attribute and the stronger ones.
  claim result.size == hits.size
  claim every i in 0..hits.size {
    every j in i..hits.size { result[i] >= hits[j].family }
  }

  claim every i in 0..hits.size {
    any j in i..hits.size { result[i] == hits[j].family }
  }

  // Allowing for the other attributes never makes one look more convincing than it does alone.
  claim every i in 0..hits.size { result[i] >= hits[i].alone }

  var adjusted = hits.map(each => each.family)
  for i in reverse 1..adjusted.size { adjusted[i - 1] = max(adjusted[i - 1], adjusted[i]) }
  adjusted
}

// Never 0, since the real arrangement ties with itself.
pub data PValue { extreme: i128, out_of: i128 } where 1 <= extreme <= out_of <= 1 << 64

pub fn p_value(method: Method, hits: Int) -> PValue {
  claim if method is :exact(all) { result.extreme == hits and result.out_of == all }

  // An estimate is never 0, and never below the share of its samples that were as extreme.
  claim if method is :sampled(samples, _) and hits >= 0 {
    result.extreme > 0 and result.extreme * samples >= hits * result.out_of
  }

  match method {
    :exact(arrangements) => PValue { extreme: hits, out_of: arrangements }

    // The samples may miss the real arrangement, so it's counted as one more (Phipson and Smyth).
    :sampled(samples, _) => PValue { extreme: i128(hits) + 1, out_of: i128(samples) + 1 }
  }
}

// Allows for all the tests, such as one for each pair, by Bonferroni's method.
pub fn PValue.overall(self, test_count: Count) -> PValue {
  claim result.extreme == min(@extreme * test_count, @out_of) and result.out_of == @out_of

  // That never makes a difference look more convincing.
  claim result.extreme >= @extreme

  PValue { ..self, extreme: min(@extreme * test_count, @out_of) }
}

// Does a difference hold up? It's unclear if another seed might well say otherwise.
pub type Verdict = yes | no | unclear

pub fn verdict(method: Method, adjusted_hits: Int, alpha: Alpha, test_count: Count = 1) -> Verdict {
  // An exact verdict is yes just when the count, times the number of tests, is at most alpha's
  // share of the arrangements.
  claim if method is :exact(all) {
    result
      == if adjusted_hits * test_count * 1_000_000_000 <= alpha.units * all { :yes } else { :no }
  }

  // An estimate never says yes if its overall p-value is above alpha, or no if it isn't.
  claim if method is :sampled(samples, _) and result != :unclear {
    (result == :yes)
      == ((adjusted_hits + 1) * test_count * 1_000_000_000 <= alpha.units * (samples + 1))
  }

  // It's unclear just when it's an estimate that's close to alpha.
  claim (result == :unclear)
    == (method is :sampled(samples, _) and is_in_band(adjusted_hits, samples, alpha, test_count))

  if method is :sampled(samples, _) and is_too_close(adjusted_hits, samples, alpha, test_count) {
    return :unclear
  }

  if p_value(method, adjusted_hits).overall(test_count).is_within(alpha) { :yes } else { :no }
}

// With fewer tasters than this, no scores could get an exact yes. Renaming the recipes for all the
// tasters at once always ties, and if they all agree that every recipe differs, nothing else does.
pub fn fewest_tasters(recipe_count: Size, alpha: Alpha, test_count: Count) -> Int {
  require recipe_count >= 2
  claim result >= 1 and every tasters: Int {
    if tasters >= 1 {
      (tasters < result) == is_too_few(tasters, recipe_count, alpha, test_count)
    }
  }

  // The lowest p-value that there could be is 1 in `odds`.
  renamings = arrangement.renamings(recipe_count)
  var tasters = 1, odds: i128 = 1
  while i128(test_count) * Fraction(1).units > alpha.units * odds {
    invariant tasters >= 1 and odds * renamings == numbering.total(tasters, recipe_count)
    invariant every fewer in 1..tasters { is_too_few(fewer, recipe_count, alpha, test_count) }

    (tasters, odds) = (tasters + 1, odds * renamings)
  }

  prove every more: Int {
    if more >= tasters { not is_too_few(more, recipe_count, alpha, test_count) }
  } by {
    power_grows_with_exponent(renamings, tasters, more)
  }

  tasters
}

// Would the overall p-value be above alpha, even if only the renamings were as extreme?
pub spec fn is_too_few(tasters: Int, recipes: Int, alpha: Alpha, test_count: Int) -> Bool {
  numbering.factorial(recipes) * test_count * 1_000_000_000
    > alpha.units * numbering.total(tasters, recipes)
}

// Is the count within three standard deviations of what a true p-value of alpha would give? One
// more hit is allowed, since with few samples a single one could otherwise decide.
spec fn is_in_band(hits: Int, samples: Int, alpha: Alpha, test_count: Int) -> Bool {
  whole = test_count * 1_000_000_000
  gap = (hits * whole - samples * alpha.units).abs() - whole
  gap <= 0 or gap * gap <= 9 * samples * alpha.units * (whole - alpha.units)
}

fn is_too_close(hits: Int, samples: Count, alpha: Alpha, test_count: Count) -> Bool {
  claim result == is_in_band(hits, samples, alpha, test_count)

  // A test's share of alpha is `share / whole`. A count may be right on the edge, so nothing is
  // rounded, and the squares can outgrow an i128.
  share = Integer.from_int(alpha.units)
  whole = Integer.from_int(Fraction(1).units).mul_int(test_count)
  expected = share.mul_int(samples)
  variance = expected.mul(whole.sub(share))
  gap = whole.mul_int(hits).sub(expected).abs().sub(whole)
  prove gap.value()
    == (hits * (test_count * 1_000_000_000) - samples * alpha.units).abs()
      - test_count * 1_000_000_000
  prove (gap.sign() <= 0) == (gap.value() <= 0)
  gap.sign() <= 0 or gap.mul(gap).compare(variance.mul_int(9)) <= 0
}

fn PValue.is_within(self, alpha: Alpha) -> Bool {
  @extreme * Fraction(1).units <= alpha.units * @out_of
}

pub fn PValue.text(self) -> Text {
  claim every byte in result.bytes { byte is '0'..='9' | '.' }

  Rounded { digits, places, unit } = @rounded()
  "{digits / unit}.{Int(digits % unit).zero_pad(places)}"
}

// The number `digits / unit`.
data Rounded { digits: i128, places: Int, unit: i128 }

fn PValue.rounded(self) -> Rounded {
  // It has three significant digits, and rounds up, so a difference never looks surer than it is.
  claim 100 <= result.digits <= 999 and result.unit == 10.power(result.places)
  claim (result.digits - 1) * @out_of < @extreme * result.unit <= result.digits * @out_of

  // It's the lowest such number, so 0.0995 doesn't become 0.100.
  claim 10 * @extreme * result.unit > 999 * @out_of

  var places = 0, unit: i128 = 1
  while 10 * @extreme * unit <= 999 * @out_of { (places, unit) = (places + 1, unit * 10) }

  Rounded { digits: (@extreme * unit + @out_of - 1) / @out_of, places, unit }
}
