import server/scenarios
import ./main { expect_diagram }
import ./units { span_in_metres }

fn stretches(ends: [(Int, Int)]) -> List<Stretch> { ends.map(((low, high)) => Span { low, high }) }

test "runs that touch or overlap merge, and a single centimetre between two is missed" {
  coverage = Coverage(450, stretches([(301, 400), (100, 200), (120, 130), (200, 300), (100, 200)]))
  expect coverage.missed == stretches([(0, 100), (300, 301), (400, 450)])
  expect coverage.centimetres_seen() == 299
}

test "a section that the camera saw some of is drawn as partly inspected" with scenarios {
  input = """
    o pot
    s rise =4.5: brick
    j rise > pot
    c rise @0-1.2 ^0-0.8
    d rise @1.2: nest
    d rise ^0.2-0.5: crack

    """
  stdout = """
    ▲ OUTLET pot
    │
    ▒ rise  PARTLY INSPECTED, 4.5 m       brick
    ▒         ✗ DEFECT 4-4.3 m up         crack
    ░         NOT INSPECTED 1.2-3.7 m up
    ▒         ✗ DEFECT 1.2 m up           nest
    1 section, 1 PARTLY INSPECTED, 2 defects recorded
    2 m seen of 4.5 m measured

    """
  expect_diagram(input, stdout)
}

test "runs that cover a section between them make it inspected" with scenarios {
  input = """
    d rise ^1-4: tar
    c rise @0.3-2.30 # second try
    d rise @3.5: crack
    d rise: soot @2
    c rise @0-0.3, ^0-2.2 @1-2
    d rise ^1: loose brick
    d rise @0: debris
    o pot
    s rise =04.50
    j rise > pot

    """
  stdout = """
    ▲ OUTLET pot
    │
    █ rise  inspected, 4.5 m
    █         ✗ DEFECT               soot @2
    █         ✗ DEFECT 3.5 m up      crack
    █         ✗ DEFECT 3.5 m up      loose brick
    █         ✗ DEFECT 0.5-3.5 m up  tar
    █         ✗ DEFECT 0 m up        debris
    1 section, all inspected, 5 defects recorded
    4.5 m seen of 4.5 m measured

    """
  expect_diagram(input, stdout)
}

test "a cam line with no stretch covers the whole section" with scenarios {
  input = """
    o pot
    s top =999.99
    s low =0.51
    j low > top > pot
    c top @5-6
    c top
    d top ^0: no cowl

    """
  stdout = """
    ▲ OUTLET pot
    │
    █ top  inspected, 999.99 m
    █        ✗ DEFECT 999.99 m up  no cowl
    ░ low  NOT INSPECTED, 0.51 m
    2 sections, 1 NOT INSPECTED, 1 defect recorded
    999.99 m seen of 1,000.5 m measured

    """
  expect_diagram(input, stdout)
}

test "the camera saw the ends of a run, but not an end of the section that it didn't reach" {
  coverage = Coverage(450, stretches([(100, 200)]))
  points = [0, 99, 100, 200, 201, 450].map(at => Span { low: at, high: at })
  expect points.map(point => coverage.first_in_the_way(point).map(span => span_in_metres(span)))
    == ["0-1", "0-1", none, none, "2-4.5", "2-4.5"]
}

// The model looks at every half centimetre, so it sees a miss between two runs that nearly touch.
fn halves_in(span: Span) -> List<Int> {
  List.filled_by(2 * (span.high - span.low) + 1, at => 2 * span.low + at)
}

test "every three runs in a short section agree with a look at each half centimetre" {
  length = 6
  var spans = List<Span>()
  for high in 0..=length {
    for low in 0..=high { spans.push(Span { low, high }) }
  }

  choices = spans.filter_map(span => Stretch.of(span))
  for first in choices {
    for second in choices {
      for third in choices {
        runs = [first, second, third]
        seen = Set.of(runs.flat_map(run => halves_in(run)))
        unseen = halves_in(Span { low: 0, high: length })
          .split_where(half => seen.has(half))
          .filter(halves => not halves.is_empty())
          .map(halves => copy halves)
        missed = stretches(unseen.map(halves => (halves[0] / 2, (halves[halves.size - 1] + 1) / 2)))

        coverage = Coverage(length, runs)
        expect coverage.missed == missed
        expect coverage.centimetres_seen() == seen.count(half => half % 2 == 1)
        for span in spans {
          lowest = unseen.find_where(halves => halves_in(span).any(half => halves.has(half)))
          expect coverage.first_in_the_way(span) == lowest.map(at => missed[at])
        }
      }
    }
  }
}
