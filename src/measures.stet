// Distances along a section. They're kept in whole centimetres, so they add up exactly.

// The notation allows three digits of metres, and two more after the point.
pub type Centimetres = Int where 0 <= it <= 999_99

pub type Length = Centimetres where it > 0

// Reads a number of metres, such as "4.5".
pub fn parse_metres(text: Str) -> Centimetres? {
  (whole, after_point) = text.cut('.')
  fraction = after_point else "0"
  if whole.size > 3 or fraction.size > 2 { return none }

  scale = if fraction.size == 1 { 10 } else { 1 }
  (try whole.parse_digits(10)) * 100 + (try fraction.parse_digits(10)) * scale
}

// Writes a distance in metres, with no needless zeros and no unit.
pub fn in_metres(centimetres: Int) -> Text {
  require centimetres >= 0
  claim result == metres_text(centimetres)

  var text = (centimetres / 100).with_commas()
  if centimetres % 100 != 0 { text += ".{centimetres / 10 % 10}" }
  if centimetres % 10 != 0 { text += "{centimetres % 10}" }
  text
}

pub spec fn metres_text(centimetres: Int) -> [u8] {
  whole = decimal_with_commas(centimetres / 100)
  tenths = signed_decimal(centimetres / 10 % 10)
  if centimetres % 100 == 0 { return whole }
  if centimetres % 10 == 0 { return whole + "." + tenths }
  whole + "." + tenths + signed_decimal(centimetres % 10)
}
