// Works out how much of one section the camera saw. Everything is measured from the section's
// bottom, and centimetre n is the one that runs from n to n + 1.
import ./measures { Length, Span, Stretch }

part proofs/coverage

pub type Coverage { pub readonly length: Length, pub readonly missed: List<Stretch> }
  // The missed stretches go from the bottom up, and the camera saw something between any two.
  claim are_apart(@missed) and every stretch in @missed { stretch.high <= @length }

spec fn are_apart(stretches: [Stretch]) -> Bool {
  every at, stretch in stretches {
    every earlier in 0..at { stretches[earlier].high < stretch.low }
  }
}

pub spec fn covers(stretches: [Stretch], centimetre: Int) -> Bool {
  stretches.any(stretch => stretch.low <= centimetre < stretch.high)
}

pub spec fn Coverage.has_seen(self, centimetre: Int) -> Bool {
  0 <= centimetre < @length and not covers(@missed, centimetre)
}

// A run includes its ends, so a point was seen if the centimetre on either side of it was.
pub spec fn Coverage.has_seen_all(self, span: Span) -> Bool {
  if span.low == span.high { return @has_seen(span.low - 1) or @has_seen(span.low) }
  every centimetre in span.low..span.high { @has_seen(centimetre) }
}

// Pools the camera's runs, which may overlap and come in any order.
pub fn Coverage.new(length: Length, runs: [Stretch]) -> Coverage {
  require every run in runs { run.high <= length }
  claim result.length == length
  claim every centimetre in 0..length { result.has_seen(centimetre) == covers(runs, centimetre) }

  var missed = List<Stretch>(), reached = 0
  rising = runs.sorted_by(run => run.low)
  for done, run in rising {
    invariant every it in rising[..done] { it.high <= reached }
    invariant are_apart(missed) and every stretch in missed { stretch.high < reached }

    // No run reaches into a missed stretch, not even a later run, since those start higher up.
    invariant every stretch in missed {
      every it in rising { it.high <= stretch.low or stretch.high <= it.low }
    }

    invariant every centimetre in 0..reached {
      covers(missed, centimetre) or covers(rising, centimetre)
    }

    if reached < run.low { missed.push(Span { low: reached, high: run.low }) }
    reached = max(reached, run.high)
  }

  if reached < length { missed.push(Span { low: reached, high: length }) }
  Coverage { length, missed }
}

pub fn Coverage.centimetres_seen(self) -> Int {
  // Each centimetre counts once.
  claim result == range_list(0, @length).count(centimetre => @has_seen(centimetre))

  proof sum_counts_once(@missed, @length)
  @length - @missed.sum(stretch => stretch.high - stretch.low)
}

// Returns the lowest missed stretch that keeps the span from being wholly within what was seen.
pub fn Coverage.first_in_the_way(self, span: Span) -> Stretch? {
  require span.high <= @length
  claim (result is none) == @has_seen_all(span)
  claim if result is some(stretch) {
    @missed.has(stretch)
      and stretch.low <= span.high
      and span.low <= stretch.high
      and every lower in @missed {
        if lower.low < stretch.low { lower.high <= span.low }
      }
  }

  // The camera saw a missed stretch's ends, unless they're also the section's.
  at = @missed.partition_point(stretch => stretch.high <= span.low and stretch.high < @length)
  stretch = try @missed.get(at)
  prove if span.low < span.high and stretch.low < span.high {
    not @has_seen(max(stretch.low, span.low))
  }

  if stretch.low < span.high or stretch.low == 0 { stretch } else { none }
}

// The missed stretches that are next beneath a defect and next over it.
pub data Neighbors { beneath: Stretch?, over: Stretch? }

pub fn Coverage.neighbors(self, span: Span) -> Neighbors {
  claim result == neighbors_of(self, span)

  Neighbors {
    beneath: @missed[..@missed.partition_point(stretch => stretch.high <= span.low)].last(),
    over: @missed.get(@missed.partition_point(stretch => stretch.low < span.high)),
  }
}

pub spec fn neighbors_of(pooled: Coverage, span: Span) -> Neighbors {
  Neighbors {
    beneath: pooled.missed.last_where(stretch => stretch.high <= span.low),
    over: pooled.missed.first_where(stretch => stretch.low >= span.high),
  }
}
