// Rounds each kind of distance, and writes it in metres or feet.
import ./coverage { Neighbors }
import ./measures { Length, Span, Stretch }

part specs/units, proofs/units

// What a diagram's distances are printed in. Notes and errors are always in metres.
pub table Unit | symbol: Str {
  metres       | "m"
  feet         | "ft"
}

// A foot is exactly 0.3048 m, so this many centimetres are a hundred feet.
const hundred_feet = 3048
const tenths_in_hundred_feet = 1000

// Numbers are kept in hundredths of their unit, and feet go up in steps of a tenth.
const feet_step = 10

// Converts to hundredths of the unit. Metres are exact, and feet are rounded to a whole tenth.
fn Unit.hundredths(self, centimetres: Int, rounding: Round) -> Int {
  require centimetres >= 0

  match self {
    :metres => centimetres
    :feet => {
      tenths = centimetres.mul_div(tenths_in_hundred_feet, hundred_feet, rounding) else never
      tenths * feet_step
    }
  }
}

// Writes a distance as the nearest number, with no symbol.
pub fn Unit.number(self, centimetres: Int) -> Text {
  require centimetres >= 0
  claim result == number_text(nearest(self, centimetres))

  write_number(@hundredths(centimetres, :half_even))
}

// Writes how much was seen. That's the nearest number, or a tenth less if it would hide a miss.
pub fn Unit.seen_number(self, seen: Int, measured: Int) -> Text {
  require seen >= 0 and measured >= 0
  claim result == number_text(seen_total(self, seen, measured))

  number = @hundredths(seen, :half_even)
  hides_a_miss = seen < measured and number == @hundredths(measured, :half_even)
  write_number(if hides_a_miss and number > 0 { number - feet_step } else { number })
}

// Writes a stretch that the camera missed. Its ends are rounded outward, since the nearest numbers
// could leave some of it looking inspected. But it stops where its section is said to end.
pub fn Unit.missed_stretch(self, stretch: Stretch, length: Length) -> Text {
  require stretch.high <= length
  claim result == ends_text(missed_from(self, stretch), missed_to(self, stretch, length))

  write_ends(@missed_bottom(stretch), @missed_top(stretch, length))
}

fn Unit.missed_bottom(self, stretch: Stretch) -> Int { @hundredths(stretch.low, :floor) }

fn Unit.missed_top(self, stretch: Stretch, length: Length) -> Int {
  min(@hundredths(stretch.high, :ceiling), @hundredths(length, :half_even))
}

// Writes "1.2" or "1.2-3.7". Each end is the nearest number that's between the neighbors as they're
// printed, or just the nearest if they overlap.
pub fn Unit.defect_span(self, span: Span, neighbors: Neighbors, length: Length) -> Text {
  require if neighbors.beneath is some(it) { it.high <= length }
  claim result == ends_text(
    defect_end(self, span.low, neighbors, length),
    defect_end(self, span.high, neighbors, length),
  )

  low = @hundredths(span.low, :half_even)
  high = @hundredths(span.high, :half_even)
  lowest = neighbors.beneath.map(it => @missed_top(it, length)) else 0
  highest = neighbors.over.map(it => @missed_bottom(it)) else Int.max_value()
  if lowest > highest { return write_ends(low, high) }
  write_ends(low.clamp(lowest, highest), high.clamp(lowest, highest))
}

pub fn in_metres(centimetres: Int) -> Text {
  require centimetres >= 0
  claim result == number_text(centimetres)

  Unit.metres.number(centimetres)
}

pub fn span_in_metres(span: Span) -> Text {
  claim result == ends_text(span.low, span.high)

  write_ends(span.low, span.high)
}

// Writes a number with no needless zeros.
fn write_number(hundredths: Int) -> Text {
  require hundredths >= 0
  claim result == number_text(hundredths)

  var text = (hundredths / 100).with_commas()
  if hundredths % 100 != 0 { text += ".{hundredths / 10 % 10}" }
  if hundredths % 10 != 0 { text += "{hundredths % 10}" }
  text
}

fn write_ends(low: Int, high: Int) -> Text {
  require 0 <= low <= high
  claim result == ends_text(low, high)

  if low == high { write_number(low) } else { "{write_number(low)}-{write_number(high)}" }
}
