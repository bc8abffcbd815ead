fn mean_of(scores: [Str]) -> Text {
  rows = List.filled_by(scores.size, i => "t{i},A,{scores[i]}\nt{i},B,0\n")
  mean(Panel.parse("taster,recipe,x\n{rows.join("")}"), 0, 0)
}

test mean_of {
  ["1", "2", "2"]          => "1.67"
  ["100", "300"]           => "200.00"
  ["7.5", "6"]             => "6.750"
  ["-1", "0", "0"]         => "-0.33"
  ["0.000000001", "0"]     => "0.00000000050"
  ["-999999999.999999999"] => "-999999999.99999999900"
}
