test bare {
  "2,592,000" => "2592000"
  "+1.00"     => "1.00"
  "-0.0417"   => "-0.0417"
  "~0.00100"  => "0.00100"
}

test escaped {
  "less salt"    => "less salt"
  "hot, dry"     => `"hot, dry"`
  `6" sub`       => `"6"" sub"`
  `new, "smoky"` => `"new, ""smoky"""`
  "\u{feff}old"  => "\u{feff}old"
}

test "names keep the marks that figures lose" {
  expect title_line(["attribute", "+5%", "1,000"], :exact(4096)) == "attribute,+5%,\"1,000\"\n"
  expect row_line(["+5%", "1,000"], ["~1", "+1.00", "1,000", "no"], :exact(4096))
    == "+5%,\"1,000\",~1,1.00,1000,no\n"
}

test "an estimate has a last column that says so" {
  expect title_line(["attribute", "p", "holds up"], :sampled(9, 1))
    == "attribute,p,holds up,method\n"
  expect row_line([], ["x", "~0.100", "unclear"], :sampled(9, 1)) == "x,0.100,unclear,estimate\n"
}
