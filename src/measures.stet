// Distances along a section. They're kept in whole centimetres, so they add up exactly.

// The notation allows three digits of metres, and two more after the point.
pub type Centimetres = Int where 0 <= it <= 999_99

pub type Length = Centimetres where it > 0

// A stretch, or a point if its ends are equal.
pub data Span { low: Centimetres, high: Centimetres } where low <= high

pub type Stretch = Span where it.low < it.high

pub type End = bottom | top

// A point or a stretch as it was typed, measured from one end of a section.
pub data Measure { from: End, span: Span }

// Where the camera went, which is never just a point.
pub type Run = Measure where it.span.low < it.span.high

pub fn Measure.fits(self, length: Length?) -> Bool { length is some(it) and @span.high <= it }

pub fn Measure.above_bottom(self, length: Length) -> Span {
  require @span.high <= length
  claim result.low == lower_end(self, length) and result.high == upper_end(self, length)

  match @from {
    :bottom => @span
    :top => Span { low: length - @span.high, high: length - @span.low }
  }
}

// How far above the bottom of a section a measure starts, and how far above it that ends.
pub spec fn lower_end(measure: Measure, length: Int) -> Int {
  if measure.from == :bottom { measure.span.low } else { length - measure.span.high }
}

pub spec fn upper_end(measure: Measure, length: Int) -> Int {
  lower_end(measure, length) + measure.span.high - measure.span.low
}

// Reads a number of metres, such as "4.5".
pub fn parse_metres(text: Str) -> Centimetres? {
  (whole, after_point) = text.cut('.')
  fraction = after_point else "0"
  if whole.size > 3 or fraction.size > 2 { return none }

  scale = if fraction.size == 1 { 10 } else { 1 }
  (try whole.parse_digits(10)) * 100 + (try fraction.parse_digits(10)) * scale
}

// Writes a distance in metres, with no needless zeros and no unit.
pub fn in_metres(centimetres: Int) -> Text {
  require centimetres >= 0
  claim result == metres_text(centimetres)

  var text = (centimetres / 100).with_commas()
  if centimetres % 100 != 0 { text += ".{centimetres / 10 % 10}" }
  if centimetres % 10 != 0 { text += "{centimetres % 10}" }
  text
}

pub spec fn metres_text(centimetres: Int) -> [u8] {
  whole = decimal_with_commas(centimetres / 100)
  tenths = signed_decimal(centimetres / 10 % 10)
  if centimetres % 100 == 0 { return whole }
  if centimetres % 10 == 0 { return whole + "." + tenths }
  whole + "." + tenths + signed_decimal(centimetres % 10)
}

// Writes "1.2" or "1.2-3.7".
pub fn Span.in_metres(self) -> Text {
  claim result == span_text(self)

  if @low == @high { in_metres(@low) } else { "{in_metres(@low)}-{in_metres(@high)}" }
}

pub spec fn span_text(span: Span) -> [u8] {
  metres_text(span.low) + if span.low < span.high { "-" + metres_text(span.high) } else { "" }
}
