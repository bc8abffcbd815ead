test "a spread is the sum of the squared differences between pairs" (numbers: List<u16>) {
  var expected = 0
  for i, a in numbers {
    for b in numbers[..i] { expected += (Int(a) - Int(b)).pow(2) }
  }

  expect spread_of(numbers.map(number => Int(number))) == expected
}

test "equal ratios reach each other" {
  third = Strength { spread: 1, divisor: 3 }
  also_third = Strength { spread: 7, divisor: 21 }
  expect third.reaches(also_third) and also_third.reaches(third)
}

test "ratios that no float tells apart are still ordered" {
  large = 1 << 62
  lower = Strength { spread: large - 2, divisor: large - 1 }
  higher = Strength { spread: large - 1, divisor: large }
  expect higher.reaches(lower) and not lower.reaches(higher)
}
