import ./measures { parse_metres }

test "a distance is written with commas, and without needless zeros" {
  expect [0, 5, 50, 105, 400, 1000, 100_050, 123_456_700].map(it => in_metres(it))
    == ["0", "0.05", "0.5", "1.05", "4", "10", "1,000.5", "1,234,567"]
}

test "every distance that can be typed reads back as it was written" {
  for centimetres in 0..=999_99 { expect parse_metres(in_metres(centimetres)) == centimetres }
}

test "feet are written to the nearest tenth, with commas, and without needless zeros" {
  expect [0, 1, 2, 15, 100, 450, 762, 30_480, 99_999, 3_048_000_000].map(it => Unit.feet.number(it))
    == ["0", "0", "0.1", "0.5", "3.3", "14.8", "25", "1,000", "3,280.8", "100,000,000"]
}

test "every distance that can be typed is less than half a tenth from its feet" {
  for centimetres in 0..=999_99 {
    feet = Unit.feet.number(centimetres).replace(",", "").to_float() else panic("a number")
    expect (feet - F64(centimetres) / 30.48).abs() < 0.05
  }
}

test "a stretch whose ends come to the same number is written as a point" {
  neighbors = Neighbors { beneath: none, over: none }
  expect Unit.feet.defect_span(Span { low: 100, high: 101 }, neighbors, 450) == "3.3"
  expect Unit.feet.defect_span(Span { low: 100, high: 103 }, neighbors, 450) == "3.3-3.4"
  expect Unit.metres.defect_span(Span { low: 100, high: 101 }, neighbors, 450) == "1-1.01"
}

test "a missed stretch is rounded outward, but not past its section's printed length" {
  (low, high, length, feet) = each(
    (120, 370, 450, "3.9-12.2"),  // The nearest tenth would stop at 3.688 m.
    (103, 200, 450, "3.3-6.6"),   // It would start at 1.036 m.
    (100, 101, 450, "3.2-3.4"),   // It would be a point.
    (381, 762, 1143, "12.5-25"),  // These are exact.
    (120, 370, 370, "3.9-12.1"),  // The section is said to be 12.1 ft long.
    (369, 370, 370, "12.1"),
  )
  expect Unit.feet.missed_stretch(Span { low, high }, length) == feet
}
