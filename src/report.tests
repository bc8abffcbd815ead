fn mean_of(scores: [Str]) -> Text {
  rows = List.filled_by(scores.size, i => "t{i},A,{scores[i]}\nt{i},B,0\n")
  means(Panel.parse("taster,recipe,x\n{rows.join("")}"), 0)[0]
}

test mean_of {
  ["1", "2", "2"]          => "1.67"
  ["100", "300"]           => "200.00"
  ["7.5", "6"]             => "6.750"
  ["-1", "0", "0"]         => "-0.33"
  ["0.000000001", "0"]     => "0.00000000050"
  ["-999999999.999999999"] => "-999999999.99999999900"
}

test "an attribute's means all have the places of its finest score" {
  scores = Panel.parse("taster,recipe,x,y\nt,A,1,1\nt,B,2,2\nu,A,2,2\nu,B,2.5,2")
  expect means(scores, 0) == ["1.500", "2.250"]
  expect means(scores, 1) == ["1.50", "2.00"]
}
