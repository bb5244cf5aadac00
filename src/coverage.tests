import ./units { span_in_metres }

fn stretches(ends: [(Int, Int)]) -> List<Stretch> { ends.map(((low, high)) => Span { low, high }) }

test "runs that touch or overlap merge, and a single centimetre between two is missed" {
  coverage = Coverage(450, stretches([(301, 400), (100, 200), (120, 130), (200, 300), (100, 200)]))
  expect coverage.missed == stretches([(0, 100), (300, 301), (400, 450)])
  expect coverage.centimetres_seen() == 299
}

test "the camera saw the ends of a run, but not an end of the section that it didn't reach" {
  coverage = Coverage(450, stretches([(100, 200)]))
  points = [0, 99, 100, 200, 201, 450].map(at => Span { low: at, high: at })
  expect points.map(point => coverage.first_in_the_way(point).map(span => span_in_metres(span)))
    == ["0-1", "0-1", none, none, "2-4.5", "2-4.5"]
}

// The model looks at every half centimetre, so it sees a miss between two runs that nearly touch.
fn halves_in(span: Span) -> List<Int> {
  List.filled_by(2 * (span.high - span.low) + 1, at => 2 * span.low + at)
}

test "every three runs in a short section agree with a look at each half centimetre" {
  length = 6
  var spans = List<Span>()
  for high in 0..=length {
    for low in 0..=high { spans.push(Span { low, high }) }
  }

  choices = spans.filter_map(span => Stretch.of(span))
  for first in choices {
    for second in choices {
      for third in choices {
        runs = [first, second, third]
        seen = Set.of(runs.flat_map(run => halves_in(run)))
        unseen = halves_in(Span { low: 0, high: length })
          .split_where(half => seen.has(half))
          .filter(halves => not halves.is_empty())
          .map(halves => copy halves)
        missed = stretches(unseen.map(halves => (halves[0] / 2, (halves[halves.size - 1] + 1) / 2)))

        coverage = Coverage(length, runs)
        expect coverage.missed == missed
        expect coverage.centimetres_seen() == seen.count(half => half % 2 == 1)
        for span in spans {
          lowest = unseen.find_where(halves => halves_in(span).any(half => halves.has(half)))
          expect coverage.first_in_the_way(span) == lowest.map(at => missed[at])
        }
      }
    }
  }
}
