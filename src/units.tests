import server/scenarios
import ./main { expect_diagram }
import ./measures { parse_metres }

test "a distance is written with commas, and without needless zeros" {
  expect [0, 5, 50, 105, 400, 1000, 100_050, 123_456_700].map(it => in_metres(it))
    == ["0", "0.05", "0.5", "1.05", "4", "10", "1,000.5", "1,234,567"]
}

test "every distance that can be typed reads back as it was written" {
  for centimetres in 0..=999_99 { expect parse_metres(in_metres(centimetres)) == centimetres }
}

test "feet are written to the nearest tenth, with commas, and without needless zeros" {
  expect [0, 1, 2, 15, 100, 450, 762, 30_480, 99_999, 3_048_000_000].map(it => Unit.feet.number(it))
    == ["0", "0", "0.1", "0.5", "3.3", "14.8", "25", "1,000", "3,280.8", "100,000,000"]
}

test "every distance that can be typed is less than half a tenth from its feet" {
  for centimetres in 0..=999_99 {
    feet = Unit.feet.number(centimetres).replace(",", "").to_float() else panic("a number")
    expect (feet - F64(centimetres) / 30.48).abs() < 0.05
  }
}

test "--feet prints lengths, positions and totals in feet" with scenarios {
  input = """
    o pot
    s rise =4.5: brick
    j rise > pot
    c rise
    d rise @1.2: nest
    d rise ^0.2-0.5: crack

    """
  stdout = """
    ▲ OUTLET pot
    │
    █ rise  inspected, 14.8 ft          brick
    █         ✗ DEFECT 13.1-14.1 ft up  crack
    █         ✗ DEFECT 3.9 ft up        nest
    1 section, all inspected, 2 defects recorded
    14.8 ft seen of 14.8 ft measured

    """
  expect_diagram(input, stdout, arguments: "--feet")
}

test "feet have commas for thousands, under each outlet" with scenarios {
  input = """
    o mill
    s shaft =999.99
    j shaft > mill
    c shaft
    d shaft @304.8: crack
    o spare
    s old =3.81
    j old > spare

    """
  stdout = """
    ▲ OUTLET mill
    │
    █ shaft  inspected, 3,280.8 ft
    █          ✗ DEFECT 1,000 ft up  crack
    1 section, all inspected, 1 defect recorded
    3,280.8 ft seen of 3,280.8 ft measured

    ▲ OUTLET spare
    │
    ░ old  NOT INSPECTED, 12.5 ft
    1 section, 1 NOT INSPECTED, 0 defects recorded
    0 ft seen of 12.5 ft measured

    """
  expect_diagram(input, stdout, arguments: "--feet")
}

test "--feet leaves texts as they were typed" with scenarios {
  input = """
    o pot: 1 m tall
    s stack hearth
    j hearth > stack > pot
    c stack
    d stack: crack at 2 m

    """
  stdout = """
    ▲ OUTLET pot: 1 m tall
    │
    █ stack   inspected
    █           ✗ DEFECT     crack at 2 m
    ░ hearth  NOT INSPECTED
    2 sections, 1 NOT INSPECTED, 1 defect recorded

    """
  expect_diagram(input, stdout, arguments: "--feet")
}

test "a stretch whose ends come to the same number is written as a point" {
  neighbors = Neighbors { beneath: none, over: none }
  expect Unit.feet.defect_span(Span { low: 100, high: 101 }, neighbors, 450) == "3.3"
  expect Unit.feet.defect_span(Span { low: 100, high: 103 }, neighbors, 450) == "3.3-3.4"
  expect Unit.metres.defect_span(Span { low: 100, high: 101 }, neighbors, 450) == "1-1.01"
}

test "in feet, rows keep their order, and a stretch can become a point" with scenarios {
  input = """
    o pot
    s rise =7.62: 9 m of old liner
    j rise > pot
    c rise
    d rise @1: chip
    d rise @1-1.01: hairline crack
    d rise @0.15: soot
    d rise @0: debris
    d rise: stain at 2 m

    """
  stdout = """
    ▲ OUTLET pot
    │
    █ rise  inspected, 25 ft      9 m of old liner
    █         ✗ DEFECT            stain at 2 m
    █         ✗ DEFECT 3.3 ft up  hairline crack
    █         ✗ DEFECT 3.3 ft up  chip
    █         ✗ DEFECT 0.5 ft up  soot
    █         ✗ DEFECT 0 ft up    debris
    1 section, all inspected, 5 defects recorded
    25 ft seen of 25 ft measured

    """
  expect_diagram(input, stdout, arguments: "--feet")
}

test "a missed stretch is rounded outward, but not past its section's printed length" {
  (low, high, length, feet) = each(
    (120, 370, 450, "3.9-12.2"),  // The nearest tenth would stop at 3.688 m.
    (103, 200, 450, "3.3-6.6"),   // It would start at 1.036 m.
    (100, 101, 450, "3.2-3.4"),   // It would be a point.
    (381, 762, 1143, "12.5-25"),  // These are exact.
    (120, 370, 370, "3.9-12.1"),  // The section is said to be 12.1 ft long.
    (369, 370, 370, "12.1"),
  )
  expect Unit.feet.missed_stretch(Span { low, high }, length) == feet
}

test "in feet, nothing that the camera missed looks inspected" with scenarios {
  input = """
    o pot
    s rise =4.5
    s low =3.7
    j low > rise > pot
    c rise @0-1.2 ^0-0.8
    c low @0-1 @1.01-2
    d rise @3.7: nest

    """
  stdout = """
    ▲ OUTLET pot
    │
    ▒ rise  PARTLY INSPECTED, 14.8 ft
    ▒         ✗ DEFECT 12.2 ft up           nest
    ░         NOT INSPECTED 3.9-12.2 ft up
    ▒ low   PARTLY INSPECTED, 12.1 ft
    ░         NOT INSPECTED 6.5-12.1 ft up
    ░         NOT INSPECTED 3.2-3.4 ft up
    2 sections, 2 PARTLY INSPECTED, 1 defect recorded
    13.1 ft seen of 26.9 ft measured

    """
  expect_diagram(input, stdout, arguments: "--feet")
}

test "in feet, a defect at the edge of what the camera saw stays at that edge" with scenarios {
  input = """
    o pot
    s a =7
    j a > pot
    c a @0-3.8 @5-7
    d a @3.8: nest
    d a @3-3.79: tar
    d a @5-6: crack
    d a @1: chip

    """
  stdout = """
    ▲ OUTLET pot
    │
    ▒ a  PARTLY INSPECTED, 23 ft
    ▒      ✗ DEFECT 16.5-19.7 ft up       crack
    ░      NOT INSPECTED 12.4-16.5 ft up
    ▒      ✗ DEFECT 12.4 ft up            nest
    ▒      ✗ DEFECT 9.8-12.4 ft up        tar
    ▒      ✗ DEFECT 3.3 ft up             chip
    1 section, 1 PARTLY INSPECTED, 4 defects recorded
    19 ft seen of 23 ft measured

    """
  expect_diagram(input, stdout, arguments: "--feet")
}

test "in feet, a defect between stretches that overlap keeps its nearest tenth" with scenarios {
  input = "o pot\ns a =4\nj a > pot\nc a @0-1 @1.99-2 @3-4\nd a @2: crack\nd a @1.99: chip\n"
  stdout = """
    ▲ OUTLET pot
    │
    ▒ a  PARTLY INSPECTED, 13.1 ft
    ░      NOT INSPECTED 6.5-9.9 ft up
    ▒      ✗ DEFECT 6.6 ft up           crack
    ▒      ✗ DEFECT 6.5 ft up           chip
    ░      NOT INSPECTED 3.2-6.6 ft up
    1 section, 1 PARTLY INSPECTED, 2 defects recorded
    6.6 ft seen of 13.1 ft measured

    """
  expect_diagram(input, stdout, arguments: "--feet")
}

test "totals are added up in metres, and then converted" with scenarios {
  input = """
    o pot
    s top mid low =1
    s grate
    j grate > low > mid > top > pot
    c top mid low grate

    """
  stdout = """
    ▲ OUTLET pot
    │
    █ top    inspected, 3.3 ft
    █ mid    inspected, 3.3 ft
    █ low    inspected, 3.3 ft
    █ grate  inspected
    4 sections, all inspected, 0 defects recorded
    9.8 ft seen of 9.8 ft measured, 1 section not measured

    """
  expect_diagram(input, stdout, arguments: "--feet -")
}

test "in feet, the totals differ if any of what was measured was missed" with scenarios {
  input = """
    o pot
    s a =3.06
    j a > pot
    c a @0-2 @2.02-3.06
    o whole
    s b =3.06
    s c
    j c > b > whole
    c b
    o tiny
    s d =0.01
    j d > tiny

    """
  stdout = """
    ▲ OUTLET pot
    │
    ▒ a  PARTLY INSPECTED, 10 ft
    ░      NOT INSPECTED 6.5-6.7 ft up
    1 section, 1 PARTLY INSPECTED, 0 defects recorded
    9.9 ft seen of 10 ft measured

    ▲ OUTLET whole
    │
    █ b  inspected, 10 ft
    ░ c  NOT INSPECTED
    2 sections, 1 NOT INSPECTED, 0 defects recorded
    10 ft seen of 10 ft measured, 1 section not measured

    ▲ OUTLET tiny
    │
    ░ d  NOT INSPECTED, 0 ft
    1 section, 1 NOT INSPECTED, 0 defects recorded
    0 ft seen of 0 ft measured

    """
  expect_diagram(input, stdout, arguments: "--feet")
}
