fn in_an_estimate(figure: Value) -> (Text, Text) {
  (figure.marked(:sampled(999, 1)), figure.bare())
}

test in_an_estimate {
  :count(2_592_000)                             => ("2,592,000", "2592000")
  :mean(Mean { digits: 100, places: 2 })        => ("1.00", "1.00")
  :difference(Mean { digits: 100, places: 2 })  => ("+1.00", "1.00")
  :difference(Mean { digits: -417, places: 4 }) => ("-0.0417", "-0.0417")
  :p(PValue { extreme: 1, out_of: 1000 })       => ("~0.00100", "0.00100")
}

test spelled {
  "crème"             => "crème"
  "a\r\nb\t"          => "a\u{fffd}\u{fffd}b\u{fffd}"
  "\u{202e}a"         => "\u{fffd}a"
  "\u{200e}"          => ""
  "\u{61c} a \u{61c}" => " a "
}
