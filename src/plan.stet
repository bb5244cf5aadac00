// Looks up the names in the notes. The result says what the inspector meant, but not yet whether
// that's a survey that can be accepted.
import ./coverage { Coverage, covers }
import ./measures { Length, Measure, Span, Stretch, lower_end, upper_end }
import ./notation { CamNote, Declaration, DefectNote, JoinNote, Kind, Name, Notes }
import ./problems { BadNotes, Problem }
import ./units { in_metres, span_in_metres }

part specs/plan, proofs/plan

// An outlet or a section. Joins and defects refer to a part by its position in the plan.
pub data Part {
  name: Name,
  kind: Kind,
  description: Text,
  is_entered: Bool,     // The camera went through some or all of it.
  coverage: Coverage?,  // This is none if it has no length.
}

pub fn Part.is_partly_inspected(self) -> Bool {
  @is_entered and @coverage is some(it) and not it.missed.is_empty()
}

// Smoke passes from `from` into `to`.
pub data Join { from: Size, to: Size, line: Int }

// The span is measured from the section's bottom.
pub data Defect { section: Size, span: Span?, description: Text, line: Int }

pub data Plan { parts: List<Part>, joins: List<Join>, defects: List<Defect> }

pub fn Plan.names(self, parts: [Size]) -> List<Text> { parts.map(part => @parts[part].name.text) }

pub fn Plan.outlets(self) -> List<Size> {
  claim every part in result { part < @parts.size and @parts[part].kind == :outlet }
  claim every at, part in @parts {
    if part.kind == :outlet { result.has(at) }
  }

  claim result == range_list(0, @parts.size).filter(at => @parts.get(at)?.kind == :outlet)

  var outlets = List<Size>()
  for at, part in @parts {
    if part.kind == :outlet { outlets.push(at) }
  }

  outlets
}

// For each part, the parts whose smoke passes straight into it, in the order of their joins.
pub fn Plan.feeders(self) -> List<List<Size>> {
  claim result.size == @parts.size
  claim every join in @joins { join.to < result.size and result[join.to].has(join.from) }
  claim every to, sources in result {
    every from in sources {
      any join in @joins { join.from == from and join.to == to }
    }
  }

  var feeders = List.filled(@parts.size, List<Size>())
  for join in @joins { feeders[join.to].push(join.from) }
  feeders
}

// Fails with a problem for each name that's declared twice, never declared, or of the wrong kind,
// and for each section that a line's measures don't fit.
pub fn resolve(notes: Notes) -> Plan {
  claim succeeds == (has_good_names(notes) and has_good_measures(notes))
  claim if succeeds { is_plan_of(result, notes) }

  positions = first_declarations(notes.declarations)
  proof names_are_good(notes, positions)
  problems = redeclarations(notes.declarations, positions)
    + misused_names(notes, positions)
    + misfit_measures(notes, positions)
  if not problems.is_empty() { fail BadNotes(problems) }

  entered = Set.of(notes.cams.map(cam => cam.section.key))
  runs = pooled_runs(notes, positions)
  Plan {
    parts: List.filled_by(notes.declarations.size, at => {
      it = notes.declarations[at]
      Part {
        name: it.name,
        kind: it.kind,
        description: it.description,
        is_entered: entered.has(it.name.key),
        coverage: it.length.map(length => Coverage(length, runs[at])),
      }
    }),
    joins: distinct_joins(notes.joins, positions),
    defects: notes.defects.map(it => {
      section = position_of(it.section, positions)
      span = it.measure.map(measure => measure.above_bottom(length_of(notes.declarations[section])))
      Defect { section, span, description: it.description, line: it.section.line }
    }),
  }
}

// Returns the position of each key's first declaration.
fn first_declarations(declarations: [Declaration]) -> Map<Text, Size> {
  claim every key, at in result { at < declarations.size and declarations[at].name.key == key }
  claim every declaration in declarations { result.has(declaration.name.key) }

  var positions = Map<Text, Size>()
  for at, declaration in declarations {
    if not positions.has(declaration.name.key) { positions[declaration.name.key] = at }
  }

  positions
}

fn position_of(name: Name, positions: Map<Text, Size>) -> Size {
  positions.get(name.key) else panic("notes with an undeclared name were already refused")
}

fn length_of(section: Declaration) -> Length {
  section.length else panic("a measure in a section with no length was already refused")
}

// For each part that has a length, what its cam lines say that the camera saw.
fn pooled_runs(notes: Notes, positions: Map<Text, Size>) -> List<List<Stretch>> {
  proved require every at, it in notes.declarations { positions.get(it.name.key) == at }
  proved require every key, at in positions { notes.declarations.get(at)?.name.key == key }
  claim result.size == notes.declarations.size
  claim every at, it in notes.declarations { is_pool_of(result[at], notes.cams, it) }

  var runs = List.filled(notes.declarations.size, List<Stretch>())
  for done, cam in notes.cams {
    invariant every at, it in notes.declarations { is_pool_of(runs[at], notes.cams[..done], it) }

    at = position_of(cam.section, positions)
    if notes.declarations[at].length is some(length) { runs[at] += stretches_seen(cam, length) }
  }

  runs
}

fn stretches_seen(cam: CamNote, length: Length) -> List<Stretch> {
  claim every centimetre in 0..length {
    covers(result, centimetre) == shows(cam, length, centimetre)
  }

  if cam.runs.is_empty() { return [Span { low: 0, high: length }] }
  cam.runs.map(run => run.above_bottom(length))
}

// Two routes that are typed out in full repeat the joins that they share. That isn't a loop, so
// only the first mention is kept.
fn distinct_joins(notes: [JoinNote], positions: Map<Text, Size>) -> List<Join> {
  claim every note in notes {
    any join in result { is_lookup(join, note, positions) }
  }

  claim every join in result {
    any note in notes { is_lookup(join, note, positions) }
  }

  claim are_distinct(result)

  var joins = List<Join>(), seen = Set<(Size, Size)>()
  for at, note in notes {
    invariant every done in notes[..at] {
      any join in joins { is_lookup(join, done, positions) }
    }

    invariant every ends in seen {
      any join in joins { join.from == ends.0 and join.to == ends.1 }
    }

    invariant are_distinct(joins) and every join in joins { seen.has((join.from, join.to)) }

    from = position_of(note.from, positions)
    to = position_of(note.to, positions)
    if seen.add((from, to)) { joins.push(Join { from, to, line: note.from.line }) }
  }

  joins
}

fn redeclarations(declarations: [Declaration], positions: Map<Text, Size>) -> List<Problem> {
  claim result.is_empty()
    == every at, declaration in declarations { positions.get(declaration.name.key) == at }

  var problems = List<Problem>()
  for at, declaration in declarations {
    name = declaration.name
    first = position_of(name, positions)
    if first != at {
      message = "{name.text} is already declared on line {declarations[first].name.line}"
      problems.push(Problem { line: name.line, message })
    }
  }

  problems
}

fn misused_names(notes: Notes, positions: Map<Text, Size>) -> List<Problem> {
  claim result.is_empty() == are_all_fit(notes, positions)

  // A set, since a name in the middle of a chain is part of two joins.
  var problems = Set<Problem>()
  found = mentions(notes)
  for done, (name, role) in found {
    invariant problems.is_empty()
      == every it in found[..done] { is_fit(notes, positions, it.0, it.1) }

    kind = positions.get(name.key).map(at => notes.declarations[at].kind)
    if misuse(kind, role) is some(reason) {
      problems.add(Problem { line: name.line, message: "{name.text} {reason}" })
    }
  }

  problems.keys()
}

type Role = join_source | join_target | entered | defective

fn mentions(notes: Notes) -> List<(Name, Role)> {
  claim every join in notes.joins {
    result.has((join.from, :join_source)) and result.has((join.to, :join_target))
  }

  claim every cam in notes.cams { result.has((cam.section, :entered)) }
  claim every defect in notes.defects { result.has((defect.section, :defective)) }
  claim every it in result { is_mentioned(notes, it.0, it.1) }

  var found = List<(Name, Role)>()
  for join in notes.joins {
    found.push((join.from, :join_source))
    found.push((join.to, :join_target))
  }

  for cam in notes.cams { found.push((cam.section, :entered)) }
  for defect in notes.defects { found.push((defect.section, :defective)) }
  found
}

// Why a name of this kind can't be used in this way. The kind is none if it was never declared.
table misuse(kind: Kind?, role: Role) -> Str? {
  none           | _            => "isn't declared as a section or an outlet"
  some(:section) | _            => none
  some(:outlet)  | :join_target => none
  some(:outlet)  | :join_source => "is an outlet, so arrows can only point toward it"
  some(:outlet)  | :entered     => "is an outlet, and a cam line can only name sections"
  some(:outlet)  | :defective   => "is an outlet, and a defect can only be in a section"
}

fn misfit_measures(notes: Notes, positions: Map<Text, Size>) -> List<Problem> {
  problems = notes.cams.filter_map(it => misfit(it.section, it.runs, notes.declarations, positions))
    + notes.defects.filter_map(
      it => misfit(it.section, [try it.measure], notes.declarations, positions)
    )

  // A line may name a section twice.
  Set.of(problems).keys()
}

// Reports the first of a line's measures that doesn't fit the section with this name. A name that
// isn't a section's has a problem already.
fn misfit(
  name: Name,
  typed: [Measure],
  declarations: [Declaration],
  positions: Map<Text, Size>,
) -> Problem? {
  if typed.is_empty() { return none }  // This saves looking the name up.

  section = declarations[try positions.get(name.key)]
  if section.kind != :section { return none }

  measure = try typed.first_where(it => not it.fits(section.length))
  word = (if measure.from == :bottom { "@" } else { "^" }) + span_in_metres(measure.span)
  reason = if section.length is some(length) {
    "is only {in_metres(length)} m long"
  } else {
    "has no length; give it one on line {section.name.line}, as in \"s rise =4.5\""
  }

  Problem { line: name.line, message: "{word} doesn't fit, since {name.text} {reason}" }
}
