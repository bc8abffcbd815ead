// Lays out the results, with the strongest attribute first.
import unicode
import ./findings { Alpha, PValue }
import ./panel { Billionths, Panel }
import ./study { Study }
import ./tally { Tally }

pub fn report(panel: Panel, study: Study, tally: Tally, alpha: Alpha) -> Text {
  header: List<Text> =
    ["attribute"] + panel.recipes + ["count", "p", "adj. count", "adj. p", "holds up"]
  var rows: List<List<Text>> = [header], holding = 0
  adjusted = findings.adjusted_counts(tally.hits)
  for i, attribute in reverse study.attributes {
    alone = tally.hits[i].alone
    p = PValue { extreme: alone, out_of: tally.visited }
    adjusted_p = PValue { extreme: adjusted[i], out_of: tally.visited }
    holds = adjusted_p.is_within(alpha)
    holding += Int(holds)

    var row: List<Text> = [panel.attributes[attribute.column]]
    for recipe in 0..panel.recipes.size { row.push(mean(panel, recipe, attribute.column)) }
    row.append([alone.with_commas(), p.text(), adjusted[i].with_commas(), adjusted_p.text()])
    row.push(if holds { "yes" } else { "no" })
    rows.push(row)
  }

  alignments: List<unicode.Align> = [:left] + List.filled(header.size - 2, unicode.Align.right)
  attributes = study.attributes.size.with_noun("attribute", "attributes")
  """
    {study.taster_count.with_noun("taster", "tasters")}, {study.recipe_count} recipes, {attributes}
    Exact: all {tally.visited.with_commas()} arrangements were counted.

    {unicode.format_table(rows, alignments)}
    Differences that hold up at {alpha.text().without_trailing_zeros()}, allowing for {attributes}: {holding}

    """
}

// A recipe's mean score, to two more places than the attribute's scores have.
fn mean(panel: Panel, recipe: Size, attribute: Size) -> Text {
  var sum: i128 = 0, step = Billionths(1).units
  for taster in 0..panel.tasters.size {
    sum += panel.score(taster, recipe, attribute).units
    for any_recipe in 0..panel.recipes.size {
      while panel.score(taster, any_recipe, attribute).units % step != 0 { step /= 10 }
    }
  }

  places = Billionths.places - step.ilog10() + 2
  rounded =
    (sum * 100).div_round(i128(panel.tasters.size) * step, :half_up) else panic("there are tasters")
  unit = 10.pow(places)
  sign = if rounded < 0 { "-" } else { "" }
  "{sign}{rounded.abs() / unit}.{Int(rounded.abs() % unit).zero_pad(places)}"
}
