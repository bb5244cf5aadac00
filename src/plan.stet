// Looks up the names in the notes. The result says what the inspector meant, but not yet whether
// that's a survey that can be accepted.
import ./coverage { Coverage, covers }
import ./measures { Length, Measure, Span, Stretch, lower_end, upper_end }
import ./notation { CamNote, Declaration, DefectNote, JoinNote, Kind, Name, Notes }
import ./problems { BadNotes, Problem }
import ./units { in_metres, span_in_metres }

part plan_errors, specs/plan, proofs/plan

// An outlet or a section. Joins and defects refer to a part by its position in the plan.
pub data Part {
  name: Name,
  kind: Kind,
  description: Text,
  is_entered: Bool,     // The camera went through some or all of it.
  coverage: Coverage?,  // This is none if it has no length.
}

pub fn Part.is_partly_inspected(self) -> Bool {
  @is_entered and @coverage is some(it) and not it.missed.is_empty()
}

// Smoke passes from `from` into `to`.
pub data Join { from: Size, to: Size, line: Int }

// The span is measured from the section's bottom.
pub data Defect { section: Size, span: Span?, description: Text, line: Int }

pub data Plan { parts: List<Part>, joins: List<Join>, defects: List<Defect> }

pub fn Plan.names(self, parts: [Size]) -> List<Text> { parts.map(part => @parts[part].name.text) }

pub fn Plan.outlets(self) -> List<Size> {
  claim result == range_list(0, @parts.size).filter(at => @parts.get(at)?.kind == :outlet)

  var outlets = List<Size>()
  for at, part in @parts {
    if part.kind == :outlet { outlets.push(at) }
  }

  outlets
}

// For each part, the parts whose smoke passes straight into it, in the order of their joins.
pub fn Plan.feeders(self) -> List<List<Size>> {
  claim result.size == @parts.size
  claim every join in @joins { join.to < result.size and result[join.to].has(join.from) }
  claim every to, sources in result {
    every from in sources {
      any join in @joins { join.from == from and join.to == to }
    }
  }

  var feeders = List.filled(@parts.size, List<Size>())
  for join in @joins { feeders[join.to].push(join.from) }
  feeders
}

// Fails with a problem for each name that's declared twice, never declared, or of the wrong kind,
// and for each section that a line's measures don't fit.
pub fn resolve(notes: Notes) -> Plan {
  claim succeeds == (has_good_names(notes) and has_good_measures(notes))
  claim if succeeds { is_plan_of(result, notes) }

  positions = first_declarations(notes.declarations)
  proof names_are_good(notes, positions)
  problems = redeclarations(notes.declarations, positions)
    + misused_names(notes, positions)
    + misfit_measures(notes, positions)
  if not problems.is_empty() { fail BadNotes(problems) }

  entered = Set.of(notes.cams.map(cam => cam.section.key))
  runs = pooled_runs(notes, positions)
  Plan {
    parts: List.filled_by(notes.declarations.size, at => {
      it = notes.declarations[at]
      Part {
        name: it.name,
        kind: it.kind,
        description: it.description,
        is_entered: entered.has(it.name.key),
        coverage: it.length.map(length => Coverage(length, runs[at])),
      }
    }),
    joins: distinct_joins(notes.joins, positions),
    defects: notes.defects.map(it => {
      section = position_of(it.section, positions)
      span = it.measure.map(measure => measure.above_bottom(length_of(notes.declarations[section])))
      Defect { section, span, description: it.description, line: it.section.line }
    }),
  }
}

// Returns the position of each key's first declaration.
fn first_declarations(declarations: [Declaration]) -> Map<Text, Size> {
  claim every key, at in result { at < declarations.size and declarations[at].name.key == key }
  claim every declaration in declarations { result.has(declaration.name.key) }

  var positions = Map<Text, Size>()
  for at, declaration in declarations {
    if not positions.has(declaration.name.key) { positions[declaration.name.key] = at }
  }

  positions
}

fn position_of(name: Name, positions: Map<Text, Size>) -> Size {
  positions.get(name.key) else panic("notes with an undeclared name were already refused")
}

fn length_of(section: Declaration) -> Length {
  section.length else panic("a measure in a section with no length was already refused")
}

// For each part that has a length, what its cam lines say that the camera saw.
fn pooled_runs(notes: Notes, positions: Map<Text, Size>) -> List<List<Stretch>> {
  proved require every at, it in notes.declarations { positions.get(it.name.key) == at }
  proved require every key, at in positions { notes.declarations.get(at)?.name.key == key }
  claim result.size == notes.declarations.size
  claim every at, it in notes.declarations { is_pool_of(result[at], notes.cams, it) }

  var runs = List.filled(notes.declarations.size, List<Stretch>())
  for done, cam in notes.cams {
    invariant every at, it in notes.declarations { is_pool_of(runs[at], notes.cams[..done], it) }

    at = position_of(cam.section, positions)
    if notes.declarations[at].length is some(length) { runs[at] += stretches_seen(cam, length) }
  }

  runs
}

fn stretches_seen(cam: CamNote, length: Length) -> List<Stretch> {
  claim every centimetre in 0..length {
    covers(result, centimetre) == shows(cam, length, centimetre)
  }

  if cam.runs.is_empty() { return [Span { low: 0, high: length }] }
  cam.runs.map(run => run.above_bottom(length))
}

// Two routes that are typed out in full repeat the joins that they share. That isn't a loop, so
// only the first mention is kept.
fn distinct_joins(notes: [JoinNote], positions: Map<Text, Size>) -> List<Join> {
  claim every note in notes {
    any join in result { is_lookup(join, note, positions) }
  }

  claim every join in result {
    any note in notes { is_lookup(join, note, positions) }
  }

  claim are_distinct(result)

  var joins = List<Join>(), seen = Set<(Size, Size)>()
  for at, note in notes {
    invariant every done in notes[..at] {
      any join in joins { is_lookup(join, done, positions) }
    }

    invariant every ends in seen {
      any join in joins { join.from == ends.0 and join.to == ends.1 }
    }

    invariant are_distinct(joins) and every join in joins { seen.has((join.from, join.to)) }

    from = position_of(note.from, positions)
    to = position_of(note.to, positions)
    if seen.add((from, to)) { joins.push(Join { from, to, line: note.from.line }) }
  }

  joins
}
