// Lays out the results, with the strongest attribute first.
import unicode
import ./findings { Alpha, Verdict }
import ./method { Method }
import ./panel { Billionths, Panel }
import ./study { Study }
import ./tally { Tally }

pub fn report(panel: Panel, study: Study, method: Method, tally: Tally, alpha: Alpha) -> Text {
  adjusted = findings.adjusted_counts(tally.hits)
  verdicts = adjusted.map(hits => findings.verdict(method, hits, alpha))

  var rows: List<List<Text>> = [
    ["attribute"] + panel.recipes + ["count", "p", "adj. count", "adj. p", "holds up"],
  ]
  for i, attribute in reverse study.attributes {
    var row: List<Text> = [panel.attributes[attribute.column]]
    for recipe in 0..panel.recipes.size { row.push(mean(panel, recipe, attribute.column)) }
    for hits in [tally.hits[i].alone, adjusted[i]] {
      row.append([hits.with_commas(), p_text(method, hits)])
    }

    row.push(verdicts[i].name)
    rows.push(row)
  }

  alignments: List<unicode.Align> = [:left] + List.filled(rows[0].size - 2, unicode.Align.right)
  tasters = study.taster_count.with_noun("taster", "tasters")
  attributes = study.attributes.size.with_noun("attribute", "attributes")
  """
    {tasters}, {study.recipe_count} recipes, {attributes}
    {describe(method, tally.visited)}

    {unicode.format_table(rows, alignments)}
    {conclusion(method, verdicts, alpha)}
    """
}

fn describe(method: Method, visited: Int) -> Text {
  match method {
    :exact(_) => "Exact: all {visited.with_commas()} arrangements were counted."
    :sampled(_, seed) => "Estimate: a sample of {visited.with_commas()} was counted (seed {seed})."
  }
}

// Every estimate is marked, so that it's still labeled when one row is quoted by itself.
fn p_text(method: Method, hits: Int) -> Text {
  text = findings.p_value(method, hits).text()
  if method is :exact(_) { text } else { "~{text}" }
}

fn conclusion(method: Method, verdicts: [Verdict], alpha: Alpha) -> Text {
  holding = verdicts.count(verdict => verdict == :yes)
  unclear = verdicts.count(verdict => verdict == :unclear)
  level = alpha.text().without_trailing_zeros()
  attributes = verdicts.size.with_noun("attribute", "attributes")
  label = if method is :exact(_) { "" } else { " (estimate)" }
  var text = "Differences that hold up at {level}, allowing for {attributes}: {holding}{label}\n"
  if unclear > 0 {
    text.add("Too close to call: {unclear}. More --samples may settle that.\n")
  }

  text
}

// A recipe's mean score, to two more places than the attribute's scores have.
fn mean(panel: Panel, recipe: Size, attribute: Size) -> Text {
  var sum: i128 = 0, step = Billionths(1).units
  for taster in 0..panel.tasters.size {
    sum += panel.score(taster, recipe, attribute).units
    for any_recipe in 0..panel.recipes.size {
      while panel.score(taster, any_recipe, attribute).units % step != 0 { step /= 10 }
    }
  }

  places = Billionths.places - step.ilog10() + 2
  rounded =
    (sum * 100).div_round(i128(panel.tasters.size) * step, :half_up) else panic("there are tasters")
  unit = 10.pow(places)
  sign = if rounded < 0 { "-" } else { "" }
  "{sign}{rounded.abs() / unit}.{Int(rounded.abs() % unit).zero_pad(places)}"
}
