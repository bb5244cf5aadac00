// Which number is printed for each kind of distance, and how it's written. The claims of units and
// diagram are in these terms.
part of units

// A foot is exactly 0.3048 m, so a tenth of one is 3.048 cm. These are kept apart from the code's
// own constants, so that a slip in either is caught.
const tenth_foot_in_microns = 30_480
const centimetre_in_microns = 10_000
const tenth_in_hundredths = 10

// Rounding counts in ticks, which are thousandths of a centimetre. Proofs about it are far slower
// in microns.
const tick_in_microns = 10
const tenth_foot_in_ticks = tenth_foot_in_microns / tick_in_microns
const centimetre_in_ticks = centimetre_in_microns / tick_in_microns

// A distance in tenths of a foot, rounded down once `ticks` are added to it. Adding half a tenth
// gives the nearest, and adding all but a tick of one rounds it up.
spec fn tenths_after_adding(ticks: Int, centimetres: Int) -> Int {
  (centimetres * centimetre_in_ticks + ticks) / tenth_foot_in_ticks
}

// The number that's printed for a distance, in hundredths of the unit.
pub spec fn nearest(unit: Unit, centimetres: Int) -> Int {
  if unit == :metres { return centimetres }
  tenths_after_adding(tenth_foot_in_ticks / 2, centimetres) * tenth_in_hundredths
}

// The numbers that are printed for the ends of a missed stretch.
pub spec fn missed_from(unit: Unit, stretch: Stretch) -> Int {
  if unit == :metres { return stretch.low }
  tenths_after_adding(0, stretch.low) * tenth_in_hundredths
}

pub spec fn missed_to(unit: Unit, stretch: Stretch, length: Int) -> Int {
  if unit == :metres { return stretch.high }
  rounded_up = tenths_after_adding(tenth_foot_in_ticks - 1, stretch.high) * tenth_in_hundredths
  min(rounded_up, nearest(unit, length))
}

// The number that's printed for one end of a defect.
pub spec fn defect_end(unit: Unit, centimetres: Int, neighbors: Neighbors, length: Int) -> Int {
  number = nearest(unit, centimetres)
  if neighbors.beneath is some(lower)
      and neighbors.over is some(upper)
      and missed_from(unit, upper) < missed_to(unit, lower, length) {
    return number
  }

  if neighbors.beneath is some(lower) and number < missed_to(unit, lower, length) {
    return missed_to(unit, lower, length)
  }

  if neighbors.over is some(upper) { min(number, missed_from(unit, upper)) } else { number }
}

// The number that's printed for how much was seen, of all that was measured.
pub spec fn seen_total(unit: Unit, seen: Int, measured: Int) -> Int {
  number = nearest(unit, seen)
  if seen < measured and number == nearest(unit, measured) {
    max(number - tenth_in_hundredths, 0)
  } else {
    number
  }
}

// How many microns above a distance a printed number is.
spec fn excess(unit: Unit, hundredths: Int, centimetres: Int) -> Int {
  hundredth_foot = tenth_foot_in_microns / tenth_in_hundredths
  printed = hundredths * if unit == :feet { hundredth_foot } else { centimetre_in_microns }
  printed - centimetres * centimetre_in_microns
}

// Whether a printed number is exact in metres, or less than a tenth out in feet.
pub spec fn is_close(unit: Unit, hundredths: Int, centimetres: Int) -> Bool {
  microns = excess(unit, hundredths, centimetres)
  if unit == :feet {
    -tenth_foot_in_microns < microns < tenth_foot_in_microns
  } else {
    microns == 0
  }
}

pub spec fn number_text(hundredths: Int) -> [u8] {
  whole = decimal_with_commas(hundredths / 100)
  tenths = signed_decimal(hundredths / 10 % 10)
  if hundredths % 100 == 0 { return whole }
  if hundredths % 10 == 0 { return whole + "." + tenths }
  whole + "." + tenths + signed_decimal(hundredths % 10)
}

pub spec fn ends_text(low: Int, high: Int) -> [u8] {
  number_text(low) + if low < high { "-" + number_text(high) } else { "" }
}
