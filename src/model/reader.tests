// Reads the program's diagrams and errors back, as a person would.

// A line of a diagram, cut into its columns. `depth` flues run past it on the left.
pub data Row { depth: Int, drawn: Text, label: Text, text: Text }

pub fn rows_of(diagram: Str) -> List<Row> {
  diagram.lines().map(line => {
    var rest = line, depth = 0
    while rest.strip_prefix("│  ") is some(inner) { (rest, depth) = (inner, depth + 1) }

    (drawn, labeled) = next_column(rest)
    (label, text) = next_column(labeled)
    Row { depth, drawn, label, text }
  })
}

// Returns the first column of what's left of a line, and the rest. Two spaces end a column.
fn next_column(text: Str) -> (Str, Str) {
  (column, rest) = text.cut_text("  ")
  (column, (rest else "").trim_start())
}

// A section's own row has its wall and its name.
pub fn Row.is_section(self) -> Bool { @drawn.words().count() == 2 }

// The upper and lower ends in a label such as "✗ DEFECT 1-2.5 m up".
pub fn ends_in(label: Str) -> List<F64> {
  ends = label.split_in(ascii_set(" -")).filter_map(word => word.to_float())
  if ends.is_empty() { [F64.infinity()] } else { [ends[ends.size - 1], ends[0]] }
}

// Follows a diagram's lines, and returns the sentences that House.facts_below has to agree with.
pub fn facts_drawn(rows: [Row], outlet: Int) -> List<Text> {
  // The last part that was drawn at each depth, and its wall.
  var above: List<Text> = ["p{outlet}"], wall = "", facts = List<Text>()
  var previous_ends = ends_in("")
  for row in rows {
    Row { depth, drawn, label, text } = row

    // A section's rows go from the top down, after those that have no position.
    if row.is_section() {
      previous_ends = ends_in("")
    } else if not label.is_empty() {
      expect ends_in(label) <= previous_ends
      previous_ends = ends_in(label)
    }

    match drawn.words().list()[..] {
      ["│"] => above.truncate(depth + 1)
      ["├──┐"] => above.push(above[depth])
      [own_wall, name] => {
        facts.push("{name} feeds {above[depth]}")
        facts.push("{name} is {own_wall} {label}: {text}")
        above[depth] = name
        wall = own_wall
      }
      [same] if same == wall and label == "↑ SPLITS" => {
        facts.push("{above[depth]} splits into {parts_named_in(text).sorted()}")
      }
      [same] if same == wall and label.strip_prefix("✗ DEFECT") is some(place) => {
        facts.push("{above[depth]} has {text}{place}")
      }
      ["░"] if wall == "▒" and text.is_empty() => facts.push("{above[depth]} is {label}")
      else => panic("a line that doesn't belong in a diagram: {row}")
    }
  }

  facts.sorted()
}

pub fn parts_named_in(text: Str) -> List<Int> {
  text.split_in(ascii_set(" ,:")).filter_map(word => (try word.strip_prefix("p")).to_int())
}

pub fn joins_spelled_in(chain: Str) -> List<(Int, Int)> {
  stops = parts_named_in(chain)
  arrows = chain.words().filter(word => word == ">" or word == "<")
  List.filled_by(arrows.size, at => if arrows[at] == ">" {
    (stops[at], stops[at + 1])
  } else {
    (stops[at + 1], stops[at])
  })
}
