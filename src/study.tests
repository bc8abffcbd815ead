fn parse_study(text: Str) -> Study { Study.new(Panel.parse(text)) }

test "scores become points above each taster's lowest" {
  study = parse_study("taster,recipe,x\nt,A,7.5\nt,B,6\nu,A,-1\nu,B,-0.5")
  expect study.points == [3, 0, 0, 1]
  expect study.attributes
    == [Attribute { column: 0, observed: Strength { spread: 4, divisor: 10 }, reach: 4 }]
}

test "attributes run from the weakest to the strongest, whatever their units" {
  study = parse_study("""
    taster,recipe,agreed,flat,mixed,also agreed
    t,A,0.1,5,100,3
    t,B,0.2,5,900,1
    u,A,0.3,7,300,4
    u,B,0.4,7,200,2
    """)
  expect study.attributes.map(attribute => attribute.column) == [1, 2, 3, 0]
  expect study.sheet(0, 1) == [0, 8, 0, 1]
}

test "the widest scores that fit are accepted, and one more point is refused" {
  widest = parse_study("taster,recipe,x\nt,A,0\nt,B,1\nu,A,-73741823\nu,B,999999999\nv,A,0\nv,B,1")
  expect widest.attributes[0].observed.spread == 1 << 60
  expect parse_study("taster,recipe,x\nt,A,0\nt,B,1\nu,A,-73741825\nu,B,999999999") fails BadPanel {
    message: "the scores for x have too many digits to count; if the scores are averages, use totals instead",
  }
}

test "scores at both ends of their range don't overflow" {
  rows = List.filled_by(9, t => "{t},A,-999999999.999999999\n{t},B,999999999.99999999{t}")
  expect parse_study("taster,recipe,x\n{rows.join("\n")}") fails BadPanel { .. }
}
