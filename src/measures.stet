// What a typed measure means. Distances are kept in whole centimetres, so they add up exactly.

// The notation allows three digits of metres, and two more after the point.
pub type Centimetres = Int where 0 <= it <= 999_99

pub type Length = Centimetres where it > 0

// A stretch, or a point if its ends are equal.
pub data Span { low: Centimetres, high: Centimetres } where low <= high

pub type Stretch = Span where it.low < it.high

pub type End = bottom | top

// A point or a stretch as it was typed, measured from one end of a section.
pub data Measure { from: End, span: Span }

// Where the camera went, which is never just a point.
pub type Run = Measure where it.span.low < it.span.high

pub fn Measure.fits(self, length: Length?) -> Bool { length is some(it) and @span.high <= it }

pub fn Measure.above_bottom(self, length: Length) -> Span {
  require @span.high <= length
  claim result.low == lower_end(self, length) and result.high == upper_end(self, length)

  match @from {
    :bottom => @span
    :top => Span { low: length - @span.high, high: length - @span.low }
  }
}

// How far above the bottom of a section a measure starts, and how far above it that ends.
pub spec fn lower_end(measure: Measure, length: Int) -> Int {
  if measure.from == :bottom { measure.span.low } else { length - measure.span.high }
}

pub spec fn upper_end(measure: Measure, length: Int) -> Int {
  lower_end(measure, length) + measure.span.high - measure.span.low
}

// Reads a number of metres, such as "4.5".
pub fn parse_metres(text: Str) -> Centimetres? {
  (whole, after_point) = text.cut('.')
  fraction = after_point else "0"
  if whole.size > 3 or fraction.size > 2 { return none }

  scale = if fraction.size == 1 { 10 } else { 1 }
  (try whole.parse_digits(10)) * 100 + (try fraction.parse_digits(10)) * scale
}
