// Draws a survey from each outlet down, as it stands in the building.
import graph
import unicode
import ./plan { Plan }
import ./survey { Survey }

table Inspection | wall: Str | label: Str {
  inspected      | "█"       | "inspected"
  not_inspected  | "░"       | "NOT INSPECTED"
}

fn inspection(part: plan.Part) -> Inspection {
  if part.is_traversed { :inspected } else { :not_inspected }
}

// One line of a diagram. Its depth is the number of flues that run past it on the left.
data Row { depth: Size, item: Item }

type Item =
  | section(Size)
  | fork  // A side branch starts here.
  | gap   // A side branch has ended, and the flue on its left carries on.

const passing_flue = "│  "

pub fn draw(survey: Survey) -> Text {
  branches = ordered_branches(survey.plan)
  defects = survey.plan.defects.group_by(defect => defect.section)
  survey.plan.outlets()
    .map(outlet => {
      var rows = List<Row>()
      lay_out(branches, outlet, 0, edit rows)
      heading(survey.plan.parts[outlet]) + draw_rows(survey.plan, defects, rows)
    })
    .join("\n")
}

// Returns each part's feeders, with the one that has the most sections below it last.
fn ordered_branches(draft: Plan) -> List<List<Size>> {
  var branches = draft.feeders(), sizes = List.filled(draft.parts.size, 1)
  bottom_up = graph.Graph
      .of(branches, (edges, feeders) => for it in feeders { edges.add(it) })
      .reverse_toposort() catch _ {
    panic("a Survey has no loops")
  }

  for part in bottom_up {
    edit feeders = branches[part]
    sizes[part] += feeders.sum(feeder => sizes[feeder])
    feeders.sort_by(feeder => sizes[feeder])
  }

  branches
}

// Adds the rows for all that's below `top`. The largest branch carries straight on and the others
// step aside, so the depth, and this recursion, grow only with the logarithm of the survey's size.
fn lay_out(branches: [List<Size>], top: Size, depth: Size, edit rows: List<Row>) {
  var part = top
  while branches[part].last() is some(largest) {
    for side in branches[part][..branches[part].size - 1] {
      rows.push(Row { depth, item: :fork })
      rows.push(Row { depth: depth + 1, item: :section(side) })
      lay_out(branches, side, depth + 1, edit rows)
      rows.push(Row { depth, item: :gap })
    }

    rows.push(Row { depth, item: :section(largest) })
    part = largest
  }
}

fn heading(outlet: plan.Part) -> Text {
  description = if outlet.description.is_empty() { "" } else { ": {outlet.description}" }
  "▲ OUTLET {outlet.name.text}{description}\n"
}

fn draw_rows(draft: Plan, defects: Map<Size, List<plan.Defect>>, rows: [Row]) -> Text {
  var lines: List<List<Text>> = [["│"]]
  for row in rows {
    margin = passing_flue.repeat(row.depth)
    match row.item {
      :fork => lines.push(["{margin}├──┐"])
      :gap => lines.push(["{margin}│"])
      :section(at) => {
        part = draft.parts[at]
        state = inspection(part)
        wall = margin + state.wall
        lines.push(["{wall} {part.name.text}", state.label, part.description])
        for defect in defects.get(at) else [] {
          lines.push([wall, "  ✗ DEFECT", defect.description])
        }
      }
    }
  }

  unicode.format_table(lines, [])
}
