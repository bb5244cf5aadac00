// Distances along a section. They're kept in whole centimetres, so they add up exactly.

// The notation allows three digits of metres, and two more after the point.
pub type Centimetres = Int where 0 <= it <= 999_99

pub type Length = Centimetres where it > 0

// A stretch, or a point if its ends are equal.
pub data Span { low: Centimetres, high: Centimetres } where low <= high

pub type Stretch = Span where it.low < it.high

// The missed stretches that are next beneath a defect and next over it.
pub data Neighbors { beneath: Stretch?, over: Stretch? }

pub type End = bottom | top

// A point or a stretch as it was typed, measured from one end of a section.
pub data Measure { from: End, span: Span }

// Where the camera went, which is never just a point.
pub type Run = Measure where it.span.low < it.span.high

pub fn Measure.fits(self, length: Length?) -> Bool { length is some(it) and @span.high <= it }

pub fn Measure.above_bottom(self, length: Length) -> Span {
  require @span.high <= length
  claim result.low == lower_end(self, length) and result.high == upper_end(self, length)

  match @from {
    :bottom => @span
    :top => Span { low: length - @span.high, high: length - @span.low }
  }
}

// How far above the bottom of a section a measure starts, and how far above it that ends.
pub spec fn lower_end(measure: Measure, length: Int) -> Int {
  if measure.from == :bottom { measure.span.low } else { length - measure.span.high }
}

pub spec fn upper_end(measure: Measure, length: Int) -> Int {
  lower_end(measure, length) + measure.span.high - measure.span.low
}

// Reads a number of metres, such as "4.5".
pub fn parse_metres(text: Str) -> Centimetres? {
  (whole, after_point) = text.cut('.')
  fraction = after_point else "0"
  if whole.size > 3 or fraction.size > 2 { return none }

  scale = if fraction.size == 1 { 10 } else { 1 }
  (try whole.parse_digits(10)) * 100 + (try fraction.parse_digits(10)) * scale
}

// What a diagram's distances are printed in. Notes and errors are always in metres.
pub table Unit | symbol: Str {
  metres       | "m"
  feet         | "ft"
}

// A foot is exactly 0.3048 m, so this many centimetres are a hundred feet.
const hundred_feet = 3048

// Converts to hundredths of the unit. Metres are exact, and feet are rounded to a whole tenth.
fn Unit.hundredths(self, centimetres: Int, rounding: Round) -> Int {
  require centimetres >= 0

  match self {
    :metres => centimetres
    :feet => 10 * (centimetres.mul_div(1000, hundred_feet, rounding) else never)
  }
}

// Writes a distance as the nearest number, with no symbol.
pub fn Unit.number(self, centimetres: Int) -> Text {
  require centimetres >= 0
  claim result == number_text(nearest(self, centimetres))

  write_number(@hundredths(centimetres, :half_even))
}

// Writes how much was seen. That's the nearest number, or a tenth less if it would hide a miss.
pub fn Unit.seen_number(self, seen: Int, measured: Int) -> Text {
  require seen >= 0 and measured >= 0
  claim result == number_text(seen_total(self, seen, measured))

  number = @hundredths(seen, :half_even)
  hides_a_miss = seen < measured and number == @hundredths(measured, :half_even)
  write_number(if hides_a_miss and number > 0 { number - 10 } else { number })
}

// Writes a stretch that the camera missed. Its ends are rounded outward, since the nearest numbers
// could leave some of it looking inspected. But it stops where its section is said to end.
pub fn Unit.missed_stretch(self, stretch: Stretch, length: Length) -> Text {
  require stretch.high <= length
  claim result == ends_text(missed_from(self, stretch), missed_to(self, stretch, length))

  write_ends(@missed_bottom(stretch), @missed_top(stretch, length))
}

fn Unit.missed_bottom(self, stretch: Stretch) -> Int { @hundredths(stretch.low, :floor) }

fn Unit.missed_top(self, stretch: Stretch, length: Length) -> Int {
  min(@hundredths(stretch.high, :ceiling), @hundredths(length, :half_even))
}

// Writes "1.2" or "1.2-3.7". Each end is the nearest number that's between the neighbors as they're
// printed, or just the nearest if they overlap.
pub fn Unit.defect_span(self, span: Span, neighbors: Neighbors, length: Length) -> Text {
  require if neighbors.beneath is some(it) { it.high <= length }
  claim result == ends_text(
    defect_end(self, span.low, neighbors, length),
    defect_end(self, span.high, neighbors, length),
  )

  low = @hundredths(span.low, :half_even)
  high = @hundredths(span.high, :half_even)
  lowest = neighbors.beneath.map(it => @missed_top(it, length)) else 0
  highest = neighbors.over.map(it => @missed_bottom(it)) else Int.max_value()
  if lowest > highest { return write_ends(low, high) }
  write_ends(low.clamp(lowest, highest), high.clamp(lowest, highest))
}

pub fn in_metres(centimetres: Int) -> Text {
  require centimetres >= 0
  claim result == number_text(centimetres)

  Unit.metres.number(centimetres)
}

pub fn Span.in_metres(self) -> Text {
  claim result == ends_text(@low, @high)

  write_ends(@low, @high)
}

// The number that's printed for a distance, in hundredths of the unit.
pub spec fn nearest(unit: Unit, centimetres: Int) -> Int {
  if unit == :metres { centimetres } else { (centimetres * 1000 + 1524) / 3048 * 10 }
}

// The numbers that are printed for the ends of a missed stretch.
pub spec fn missed_from(unit: Unit, stretch: Stretch) -> Int {
  if unit == :metres { stretch.low } else { stretch.low * 1000 / 3048 * 10 }
}

pub spec fn missed_to(unit: Unit, stretch: Stretch, length: Int) -> Int {
  if unit == :metres { return stretch.high }
  min((stretch.high * 1000 + 3047) / 3048 * 10, nearest(unit, length))
}

// The number that's printed for one end of a defect.
pub spec fn defect_end(unit: Unit, centimetres: Int, neighbors: Neighbors, length: Int) -> Int {
  number = nearest(unit, centimetres)
  if neighbors.beneath is some(lower)
      and neighbors.over is some(upper)
      and missed_from(unit, upper) < missed_to(unit, lower, length) {
    return number
  }

  if neighbors.beneath is some(lower) and number < missed_to(unit, lower, length) {
    return missed_to(unit, lower, length)
  }

  if neighbors.over is some(upper) { min(number, missed_from(unit, upper)) } else { number }
}

// The number that's printed for how much was seen, of all that was measured.
pub spec fn seen_total(unit: Unit, seen: Int, measured: Int) -> Int {
  number = nearest(unit, seen)
  if seen < measured and number == nearest(unit, measured) { max(number - 10, 0) } else { number }
}

// How far above a distance a printed number is, in ten thousandths of a centimetre.
pub spec fn excess(unit: Unit, hundredths: Int, centimetres: Int) -> Int {
  hundredths * (if unit == :feet { 3048 } else { 10_000 }) - centimetres * 10_000
}

// Metres are exact. Feet are a whole tenth, and less than half of one out, which is 1.524 cm.
pub proof fn nearest_is_close(centimetres: Int) {
  require centimetres >= 0
  claim excess(:metres, nearest(:metres, centimetres), centimetres) == 0
  claim nearest(:feet, centimetres) % 10 == 0
  claim -15_240 < excess(:feet, nearest(:feet, centimetres), centimetres) < 15_240
}

// Nothing that the camera missed looks inspected, and no stretch runs past its section's end.
pub proof fn missed_stretch_is_covered(unit: Unit, stretch: Stretch, length: Length) {
  require stretch.high <= length

  spec low = missed_from(unit, stretch)
  spec high = missed_to(unit, stretch, length)
  claim excess(unit, low, stretch.low) <= 0
  claim excess(unit, high, stretch.high) >= 0 or high == nearest(unit, length)
  claim high <= nearest(unit, length)
  claim 0 <= low <= high by {
    prove stretch.low * 1000 / 3048 <= (length * 1000 + 1524) / 3048
  }

  // Each end is exact in metres, and less than a tenth out in feet.
  spec limit = if unit == :feet { 30_480 } else { 1 }
  claim -limit < excess(unit, low, stretch.low)
  claim -limit < excess(unit, high, stretch.high) < limit
}

// Writes a number with no needless zeros.
fn write_number(hundredths: Int) -> Text {
  require hundredths >= 0
  claim result == number_text(hundredths)

  var text = (hundredths / 100).with_commas()
  if hundredths % 100 != 0 { text += ".{hundredths / 10 % 10}" }
  if hundredths % 10 != 0 { text += "{hundredths % 10}" }
  text
}

pub spec fn number_text(hundredths: Int) -> [u8] {
  whole = decimal_with_commas(hundredths / 100)
  tenths = signed_decimal(hundredths / 10 % 10)
  if hundredths % 100 == 0 { return whole }
  if hundredths % 10 == 0 { return whole + "." + tenths }
  whole + "." + tenths + signed_decimal(hundredths % 10)
}

fn write_ends(low: Int, high: Int) -> Text {
  require 0 <= low <= high
  claim result == ends_text(low, high)

  if low == high { write_number(low) } else { "{write_number(low)}-{write_number(high)}" }
}

pub spec fn ends_text(low: Int, high: Int) -> [u8] {
  number_text(low) + if low < high { "-" + number_text(high) } else { "" }
}
