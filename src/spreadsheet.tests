import ./findings { PValue }
import ./means { Mean }

test escaped {
  "less salt"    => "less salt"
  "hot, dry"     => `"hot, dry"`
  `6" sub`       => `"6"" sub"`
  `new, "smoky"` => `"new, ""smoky"""`
  "\u{feff}old"  => "\u{feff}old"
}

test "names keep the marks that figures lose" {
  expect title_line(["attribute", "+5%", "1,000"], :exact(4096)) == "attribute,+5%,\"1,000\"\n"
  gain = Mean { digits: 100, places: 2 }
  row: List<Value> = [:name("~1"), :difference(gain), :count(1000), :verdict(:no)]
  expect row_line(["+5%", "1,000"], row, :exact(4096)) == "+5%,\"1,000\",~1,1.00,1000,no\n"
}

test "an estimate has a last column that says so" {
  expect title_line(["attribute", "p", "holds up"], :sampled(9, 1))
    == "attribute,p,holds up,method\n"
  row: List<Value> = [:name("x"), :p(PValue { extreme: 1, out_of: 10 }), :verdict(:unclear)]
  expect row_line([], row, :sampled(9, 1)) == "x,0.100,unclear,estimate\n"
}
