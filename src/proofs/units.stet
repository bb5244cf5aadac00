// Why the numbers that are printed are close to the distances that they stand for.
part of units

// Metres are exact. Feet are a whole tenth, and less than half of one out, which is 1.524 cm.
pub proof fn nearest_is_close(centimetres: Int) {
  require centimetres >= 0
  claim excess(:metres, nearest(:metres, centimetres), centimetres) == 0
  claim nearest(:feet, centimetres) % 10 == 0
  claim -15_240 < excess(:feet, nearest(:feet, centimetres), centimetres) < 15_240
}

// Nothing that the camera missed looks inspected, and no stretch runs past its section's end.
pub proof fn missed_stretch_is_covered(unit: Unit, stretch: Stretch, length: Length) {
  require stretch.high <= length

  spec low = missed_from(unit, stretch)
  spec high = missed_to(unit, stretch, length)
  claim excess(unit, low, stretch.low) <= 0
  claim excess(unit, high, stretch.high) >= 0 or high == nearest(unit, length)
  claim high <= nearest(unit, length)
  claim 0 <= low <= high by {
    prove stretch.low * 1000 / 3048 <= (length * 1000 + 1524) / 3048
  }

  // Each end is exact in metres, and less than a tenth out in feet.
  spec limit = if unit == :feet { 30_480 } else { 1 }
  claim -limit < excess(unit, low, stretch.low)
  claim -limit < excess(unit, high, stretch.high) < limit
}
