import ./fixtures { one_opinion }

fn pairs_of(count: Size) -> Scope { :pairs(List.filled(count, Pair { first: 0, second: 1 })) }

test "a pair's table has its difference and its overall p-value" {
  finding = Finding { column: 0, count: 3, adjusted: 6, verdict: :yes }
  results = Results {
    scope: pairs_of(3),
    method: :sampled(1500, 1),
    alpha: 0.05,
    found: List.filled(3, [finding]),
  }

  expect marked_table(one_opinion("1", "2", 3), results, 0).map(row => row.join("|")) == [
    "attribute|A|B|difference|count|p|adj. count|adj. p|overall p|holds up",
    "x|0.33|0.67|+0.33|3|~0.00267|6|~0.00467|~0.0140|yes",
  ]
}

fn report_with_a_yes(two: Panel) -> Text {
  finding = Finding { column: 0, count: 0, adjusted: 0, verdict: :yes }
  results = Results {
    scope: pairs_of(1),
    method: :sampled(1000, 1),
    alpha: 0.05,
    found: [[finding]],
  }

  write(two, results)
}

test "a difference that prints as zero still has its direction" {
  expect report_with_a_yes(one_opinion("0", "1", 201)).ends_with("\nB against A: x higher\n")
  expect report_with_a_yes(one_opinion("1", "0", 201)).ends_with("\nB against A: x lower\n")
}

// One taster is too few for a yes, but an estimate doesn't say so.
test "a control character in a name can't break a title or a summary" {
  two = Panel.parse("taster,recipe,x\ty\nt,\"A\nA\",1\nt,B\u{1b},2")
  expect report_with_a_yes(two).replace("\u{fffd}", "?") == """
    1 taster, 2 recipes, 1 attribute, 1 pair
    Estimate: a sample of 1,000 was counted for each pair (seed 1).

    B? against A?A
    attribute   A?A    B?  difference  count         p  adj. count    adj. p  overall p  holds up
    x?y        1.00  2.00       +1.00      0  ~0.00100           0  ~0.00100   ~0.00100  yes

    Differences that hold up at 0.05, allowing for 1 attribute and 1 pair: 1 (estimate)
    B? against A?A: x?y higher

    """
}
