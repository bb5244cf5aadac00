// Which number is printed for each kind of distance, and how it's written. The claims of units and
// diagram are in these terms.
part of units

// The number that's printed for a distance, in hundredths of the unit.
pub spec fn nearest(unit: Unit, centimetres: Int) -> Int {
  if unit == :metres { centimetres } else { (centimetres * 1000 + 1524) / 3048 * 10 }
}

// The numbers that are printed for the ends of a missed stretch.
pub spec fn missed_from(unit: Unit, stretch: Stretch) -> Int {
  if unit == :metres { stretch.low } else { stretch.low * 1000 / 3048 * 10 }
}

pub spec fn missed_to(unit: Unit, stretch: Stretch, length: Int) -> Int {
  if unit == :metres { return stretch.high }
  min((stretch.high * 1000 + 3047) / 3048 * 10, nearest(unit, length))
}

// The number that's printed for one end of a defect.
pub spec fn defect_end(unit: Unit, centimetres: Int, neighbors: Neighbors, length: Int) -> Int {
  number = nearest(unit, centimetres)
  if neighbors.beneath is some(lower)
      and neighbors.over is some(upper)
      and missed_from(unit, upper) < missed_to(unit, lower, length) {
    return number
  }

  if neighbors.beneath is some(lower) and number < missed_to(unit, lower, length) {
    return missed_to(unit, lower, length)
  }

  if neighbors.over is some(upper) { min(number, missed_from(unit, upper)) } else { number }
}

// The number that's printed for how much was seen, of all that was measured.
pub spec fn seen_total(unit: Unit, seen: Int, measured: Int) -> Int {
  number = nearest(unit, seen)
  if seen < measured and number == nearest(unit, measured) { max(number - 10, 0) } else { number }
}

// How far above a distance a printed number is, in ten thousandths of a centimetre.
pub spec fn excess(unit: Unit, hundredths: Int, centimetres: Int) -> Int {
  hundredths * (if unit == :feet { 3048 } else { 10_000 }) - centimetres * 10_000
}

pub spec fn number_text(hundredths: Int) -> [u8] {
  whole = decimal_with_commas(hundredths / 100)
  tenths = signed_decimal(hundredths / 10 % 10)
  if hundredths % 100 == 0 { return whole }
  if hundredths % 10 == 0 { return whole + "." + tenths }
  whole + "." + tenths + signed_decimal(hundredths % 10)
}

pub spec fn ends_text(low: Int, high: Int) -> [u8] {
  number_text(low) + if low < high { "-" + number_text(high) } else { "" }
}
