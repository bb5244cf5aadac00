// Why the numbers that are printed are close to the distances that they stand for.
part of units

// Metres are exact. Feet are a whole tenth, and less than half of one out.
pub proof fn nearest_is_close(centimetres: Int) {
  require centimetres >= 0
  claim excess(:metres, nearest(:metres, centimetres), centimetres) == 0
  claim nearest(:feet, centimetres) % tenth_in_hundredths == 0

  spec half_a_tenth = tenth_foot_in_microns / 2
  claim -half_a_tenth < excess(:feet, nearest(:feet, centimetres), centimetres) < half_a_tenth
}

// Nothing that the camera missed looks inspected, and no stretch runs past its section's end.
pub proof fn missed_stretch_is_covered(unit: Unit, stretch: Stretch, length: Length) {
  require stretch.high <= length

  spec low = missed_from(unit, stretch)
  spec high = missed_to(unit, stretch, length)
  claim excess(unit, low, stretch.low) <= 0
  claim excess(unit, high, stretch.high) >= 0 or high == nearest(unit, length)
  claim high <= nearest(unit, length)
  claim 0 <= low <= high by {
    prove tenths_after_adding(0, stretch.low)
      <= tenths_after_adding(tenth_foot_in_ticks / 2, length)
  }

  // Each end is exact in metres, and less than a tenth out in feet.
  claim is_close(unit, low, stretch.low)
  claim is_close(unit, high, stretch.high)
}
