test "a number has one to three digits, and then perhaps a point and one or two more" {
  expect ["0", "4", "4.5", "04.50", "0.05", "007", "999.99"].map(it => parse_metres(it))
    == [0, 400, 450, 450, 5, 700, 99_999]

  bad = each("", ".", "4.", ".5", "1000", "0001", "4.500", "1.2.3", "+4", "-4", "4.-5", "1e2", "٤")
  expect parse_metres(bad) is none
}
