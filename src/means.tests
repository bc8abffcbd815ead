import ./fixtures { one_opinion }

fn mean_of(scores: [Str]) -> Text {
  rows = List.filled_by(scores.size, i => "t{i},A,{scores[i]}\nt{i},B,0\n")
  by_recipe(Panel.parse("taster,recipe,x\n{rows.join("")}"), 0)[0].text()
}

test mean_of {
  ["1", "2", "2"]          => "1.67"
  ["100", "300"]           => "200.00"
  ["7.5", "6"]             => "6.750"
  ["-1", "0", "0"]         => "-0.33"
  ["0.000000001", "0"]     => "0.00000000050"
  ["-999999999.999999999"] => "-999999999.99999999900"
}

test "an attribute's means all have the places of its finest score" {
  scores = Panel.parse("taster,recipe,x,y\nt,A,1,1\nt,B,2,2\nu,A,2,2\nu,B,2.5,2")
  expect by_recipe(scores, 0).map(each => each.text()) == ["1.500", "2.250"]
  expect by_recipe(scores, 1).map(each => each.text()) == ["1.50", "2.00"]
}

fn difference_of(first: Str, second: Str, tasters: Size) -> Text {
  difference(one_opinion(first, second, tasters), 0).with_sign()
}

// The first case's means print as 0.33 and 0.67.
test difference_of {
  "1", "2", 3                                      => "+0.33"
  "0", "1", 8                                      => "+0.13"
  "1", "0", 8                                      => "-0.13"
  "1.5", "1.5", 2                                  => "0.000"
  "0", "1", 200                                    => "+0.01"
  "0", "1", 201                                    => "0.00"
  "1", "0", 201                                    => "0.00"
  "999999999.999999999", "-999999999.999999999", 1 => "-1999999999.99999999800"
}
