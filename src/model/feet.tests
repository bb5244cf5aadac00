// Converts a diagram in metres to the one in feet, by README.md's rules and in floating point.
import ./reader { Row, ends_in }

// The ends of a point or a stretch, in tenths of a foot.
data Place { low: F64, high: F64 }

// Only distances change, so the rows are the same in number and in order.
pub fn in_feet(rows: [Row]) -> List<Row> {
  // A section's own row and those that are listed below it make one block. Any other row is alone.
  var blocks = List<List<Row>>()
  for row in rows {
    if row.drawn is not "█" | "▒" | "░" { blocks.push([]) }
    blocks[blocks.size - 1].push(row)
  }

  blocks.flat_map(block => if block[0].is_section() {
    section_in_feet(block[0], block[1..])
  } else {
    block.map(row => Row { ..row, drawn: totals_in_feet(row.drawn) })
  })
}

fn section_in_feet(own: Row, listed: [Row]) -> List<Row> {
  (state, some(length)) = own.label.cut_text(", ") else return [own] + listed
  top = parse_tenths(length.trim_suffix(" m")).round()
  missed = listed.map(row => missed_place(row.label, top))

  var rows: List<Row> = [Row { ..own, label: "{state}, {feet_text(top)} ft" }]
  for at, row in listed {
    label = if missed[at] is some(place) {
      "NOT INSPECTED {place.text()} ft up"
    } else if row.label.starts_with("✗ DEFECT ") {
      over = missed[..at].filter_map(it => it).last()
      beneath = missed[at..].filter_map(it => it).first()
      "✗ DEFECT {defect_place(row.label, beneath, over).text()} ft up"
    } else {
      row.label
    }

    rows.push(Row { ..row, label })
  }

  rows
}

// A missed stretch is rounded outward, but not past `top`, which is its section's printed length.
// No distance in the model's houses is a whole tenth of a foot, except 0, so floats are safe here.
fn missed_place(label: Str, top: F64) -> Place? {
  if not label.starts_with("NOT INSPECTED ") { return none }

  exact = exact_place(label)
  Place { low: exact.low.floor(), high: min(exact.high.ceil(), top) }
}

// A defect has its nearest tenths, moved out of the stretches around it unless those overlap.
fn defect_place(label: Str, beneath: Place?, over: Place?) -> Place {
  exact = exact_place(label)
  nearest = Place { low: exact.low.round(), high: exact.high.round() }
  lowest = beneath?.high else 0.0
  highest = over?.low else F64.infinity()
  if lowest > highest { return nearest }

  Place { low: nearest.low.clamp(lowest, highest), high: nearest.high.clamp(lowest, highest) }
}

// Converts the line of distances, and leaves any other line as it is.
fn totals_in_feet(line: Str) -> Text {
  (seen, some(rest)) = line.cut_text(" m seen of ") else return line
  (measured, some(ending)) = rest.cut_text(" m measured") else panic("it has two distances")
  var first = parse_tenths(seen).round()
  second = parse_tenths(measured).round()

  // Totals that differ in metres have to differ in feet too, unless the first can't be any less.
  if seen != measured and first == second and first > 0.0 { first -= 1.0 }
  "{feet_text(first)} ft seen of {feet_text(second)} ft measured{ending}"
}

fn exact_place(label: Str) -> Place {
  [high, low] = ends_in(label) else panic("it has a position")
  Place { low: tenths(low), high: tenths(high) }
}

fn tenths(metres: F64) -> F64 { metres / 0.3048 * 10.0 }

fn parse_tenths(metres: Str) -> F64 { tenths(metres.to_float() else panic("a number")) }

fn feet_text(in_tenths: F64) -> Text { (in_tenths / 10.0).to_fixed(1).without_trailing_zeros() }

fn Place.text(self) -> Text {
  if @low == @high { feet_text(@low) } else { "{feet_text(@low)}-{feet_text(@high)}" }
}
