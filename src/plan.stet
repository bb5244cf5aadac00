// Looks up the names in the notes. The result says what the inspector meant, but not yet whether
// that's a survey that can be accepted.
import ./coverage { Coverage, covers }
import ./measures { Length, Measure, Span, Stretch, lower_end, upper_end }
import ./notation { CamNote, Declaration, DefectNote, JoinNote, Kind, Name, Notes }
import ./problems { BadNotes, Problem }
import ./units { in_metres, span_in_metres }

part proofs/plan

// An outlet or a section. Joins and defects refer to a part by its position in the plan.
pub data Part {
  name: Name,
  kind: Kind,
  description: Text,
  is_entered: Bool,     // The camera went through some or all of it.
  coverage: Coverage?,  // This is none if it has no length.
}

pub fn Part.is_partly_inspected(self) -> Bool {
  @is_entered and @coverage is some(it) and not it.missed.is_empty()
}

// Smoke passes from `from` into `to`.
pub data Join { from: Size, to: Size, line: Int }

// The span is measured from the section's bottom.
pub data Defect { section: Size, span: Span?, description: Text, line: Int }

pub data Plan { parts: List<Part>, joins: List<Join>, defects: List<Defect> }

pub fn Plan.names(self, parts: [Size]) -> List<Text> { parts.map(part => @parts[part].name.text) }

pub fn Plan.outlets(self) -> List<Size> {
  claim every part in result { part < @parts.size and @parts[part].kind == :outlet }
  claim every at, part in @parts {
    if part.kind == :outlet { result.has(at) }
  }

  claim result == range_list(0, @parts.size).filter(at => @parts.get(at)?.kind == :outlet)

  var outlets = List<Size>()
  for at, part in @parts {
    if part.kind == :outlet { outlets.push(at) }
  }

  outlets
}

// For each part, the parts whose smoke passes straight into it, in the order of their joins.
pub fn Plan.feeders(self) -> List<List<Size>> {
  claim result.size == @parts.size
  claim every join in @joins { join.to < result.size and result[join.to].has(join.from) }
  claim every to, sources in result {
    every from in sources {
      any join in @joins { join.from == from and join.to == to }
    }
  }

  var feeders = List.filled(@parts.size, List<Size>())
  for join in @joins { feeders[join.to].push(join.from) }
  feeders
}

// Fails with a problem for each name that's declared twice, never declared, or of the wrong kind,
// and for each section that a line's measures don't fit.
pub fn resolve(notes: Notes) -> Plan {
  claim succeeds == (has_good_names(notes) and has_good_measures(notes))
  claim if succeeds { is_plan_of(result, notes) }

  positions = first_declarations(notes.declarations)
  proof names_are_good(notes, positions)
  problems = redeclarations(notes.declarations, positions)
    + misused_names(notes, positions)
    + misfit_measures(notes, positions)
  if not problems.is_empty() { fail BadNotes(problems) }

  entered = Set.of(notes.cams.map(cam => cam.section.key))
  runs = pooled_runs(notes, positions)
  Plan {
    parts: List.filled_by(notes.declarations.size, at => {
      it = notes.declarations[at]
      Part {
        name: it.name,
        kind: it.kind,
        description: it.description,
        is_entered: entered.has(it.name.key),
        coverage: it.length.map(length => Coverage(length, runs[at])),
      }
    }),
    joins: distinct_joins(notes.joins, positions),
    defects: notes.defects.map(it => {
      section = position_of(it.section, positions)
      span = it.measure.map(measure => measure.above_bottom(length_of(notes.declarations[section])))
      Defect { section, span, description: it.description, line: it.section.line }
    }),
  }
}

// Whether each name is declared exactly once, and an outlet is only named at the head of an arrow.
pub spec fn has_good_names(notes: Notes) -> Bool {
  are_declared_once(notes.declarations)
    and notes.joins.all(join => is_declared(notes, join.from, :section))
    and notes.joins.all(
      join => is_declared(notes, join.to, :section) or is_declared(notes, join.to, :outlet)
    )
    and notes.cams.all(cam => is_declared(notes, cam.section, :section))
    and notes.defects.all(defect => is_declared(notes, defect.section, :section))
}

spec fn are_declared_once(declarations: [Declaration]) -> Bool {
  every at, declaration in declarations {
    every earlier in 0..at { declarations[earlier].name.key != declaration.name.key }
  }
}

spec fn is_declared(notes: Notes, name: Name, kind: Kind) -> Bool {
  notes.declarations.any(it => it.name.key == name.key and it.kind == kind)
}

// Whether each point and stretch is in a section that has a length, and stays within that.
pub spec fn has_good_measures(notes: Notes) -> Bool {
  notes.cams.all(cam => cam.runs.all(run => has_room(notes, cam.section, run)))
    and every defect in notes.defects {
      if defect.measure is some(measure) { has_room(notes, defect.section, measure) }
    }
}

spec fn has_room(notes: Notes, name: Name, measure: Measure) -> Bool {
  every it in notes.declarations {
    if it.name.key == name.key { it.length is some(length) and measure.span.high <= length }
  }
}

// Whether the plan says just what the notes say.
pub spec fn is_plan_of(draft: Plan, notes: Notes) -> Bool {
  has_parts_of(draft, notes) and has_defects_of(draft, notes) and has_joins_of(draft, notes)
}

// The parts are the ones that were declared, and a name stands for just one of them. A part counts
// as entered exactly when some cam line names it, wherever that line is.
spec fn has_parts_of(draft: Plan, notes: Notes) -> Bool {
  draft.parts.size == notes.declarations.size and every at, part in draft.parts {
    part.name == notes.declarations[at].name
      and part.kind == notes.declarations[at].kind
      and part.description == notes.declarations[at].description
      and part.coverage?.length == notes.declarations[at].length
      and part.is_entered == notes.cams.any(cam => cam.section.key == part.name.key)
      and has_coverage_of(part, notes)
      and every earlier in 0..at { draft.parts[earlier].name.key != part.name.key }
  }
}

// A centimetre counts as seen exactly when some cam line says that it was.
spec fn has_coverage_of(part: Part, notes: Notes) -> Bool {
  pooled = part.coverage else return true
  every centimetre in 0..pooled.length {
    pooled.has_seen(centimetre) == is_filmed(notes.cams, part.name.key, pooled.length, centimetre)
  }
}

pub spec fn is_filmed(cams: [CamNote], key: [u8], length: Int, centimetre: Int) -> Bool {
  cams.any(cam => cam.section.key == key and shows(cam, length, centimetre))
}

spec fn shows(cam: CamNote, length: Int, centimetre: Int) -> Bool {
  cam.runs.is_empty()
    or cam.runs.any(run => lower_end(run, length) <= centimetre < upper_end(run, length))
}

// No defect is lost, made up, or moved along its section or to one with another name.
spec fn has_defects_of(draft: Plan, notes: Notes) -> Bool {
  draft.defects.size == notes.defects.size and every at, defect in draft.defects {
    defect.description == notes.defects[at].description
      and defect.line == notes.defects[at].section.line
      and is_named(draft.parts, defect.section, notes.defects[at].section)
      and is_placed(
        defect.span,
        notes.defects[at].measure,
        draft.parts[defect.section].coverage?.length,
      )
  }
}

spec fn is_placed(span: Span?, measure: Measure?, length: Length?) -> Bool {
  typed = measure else return span is none
  span is some(placed)
    and length is some(it)
    and placed.low == lower_end(typed, it)
    and placed.high == upper_end(typed, it)
}

// No join is lost, made up or turned around. One that was typed twice is there only once.
spec fn has_joins_of(draft: Plan, notes: Notes) -> Bool {
  notes.joins.all(note => draft.joins.any(join => is_noted(draft.parts, join, note)))
    and draft.joins.all(join => notes.joins.any(note => is_noted(draft.parts, join, note)))
    and are_distinct(draft.joins)
}

spec fn are_distinct(joins: [Join]) -> Bool {
  every at, join in joins {
    every earlier in joins[..at] { earlier.from != join.from or earlier.to != join.to }
  }
}

spec fn is_named(parts: [Part], position: Int, name: Name) -> Bool {
  0 <= position < parts.size and parts[position].name.key == name.key
}

spec fn is_noted(parts: [Part], join: Join, note: JoinNote) -> Bool {
  is_named(parts, join.from, note.from) and is_named(parts, join.to, note.to)
}

// Returns the position of each key's first declaration.
fn first_declarations(declarations: [Declaration]) -> Map<Text, Size> {
  claim every key, at in result { at < declarations.size and declarations[at].name.key == key }
  claim every declaration in declarations { result.has(declaration.name.key) }

  var positions = Map<Text, Size>()
  for at, declaration in declarations {
    if not positions.has(declaration.name.key) { positions[declaration.name.key] = at }
  }

  positions
}

fn position_of(name: Name, positions: Map<Text, Size>) -> Size {
  positions.get(name.key) else panic("notes with an undeclared name were already refused")
}

fn length_of(section: Declaration) -> Length {
  section.length else panic("a measure in a section with no length was already refused")
}

// For each part that has a length, what its cam lines say that the camera saw.
fn pooled_runs(notes: Notes, positions: Map<Text, Size>) -> List<List<Stretch>> {
  proved require every at, it in notes.declarations { positions.get(it.name.key) == at }
  proved require every key, at in positions { notes.declarations.get(at)?.name.key == key }
  claim result.size == notes.declarations.size
  claim every at, it in notes.declarations { is_pool_of(result[at], notes.cams, it) }

  var runs = List.filled(notes.declarations.size, List<Stretch>())
  for done, cam in notes.cams {
    invariant every at, it in notes.declarations { is_pool_of(runs[at], notes.cams[..done], it) }

    at = position_of(cam.section, positions)
    if notes.declarations[at].length is some(length) { runs[at] += stretches_seen(cam, length) }
  }

  runs
}

fn stretches_seen(cam: CamNote, length: Length) -> List<Stretch> {
  claim every centimetre in 0..length {
    covers(result, centimetre) == shows(cam, length, centimetre)
  }

  if cam.runs.is_empty() { return [Span { low: 0, high: length }] }
  cam.runs.map(run => run.above_bottom(length))
}

// Two routes that are typed out in full repeat the joins that they share. That isn't a loop, so
// only the first mention is kept.
fn distinct_joins(notes: [JoinNote], positions: Map<Text, Size>) -> List<Join> {
  claim every note in notes {
    any join in result { is_lookup(join, note, positions) }
  }

  claim every join in result {
    any note in notes { is_lookup(join, note, positions) }
  }

  claim are_distinct(result)

  var joins = List<Join>(), seen = Set<(Size, Size)>()
  for at, note in notes {
    invariant every done in notes[..at] {
      any join in joins { is_lookup(join, done, positions) }
    }

    invariant every ends in seen {
      any join in joins { join.from == ends.0 and join.to == ends.1 }
    }

    invariant are_distinct(joins) and every join in joins { seen.has((join.from, join.to)) }

    from = position_of(note.from, positions)
    to = position_of(note.to, positions)
    if seen.add((from, to)) { joins.push(Join { from, to, line: note.from.line }) }
  }

  joins
}

spec fn is_lookup(join: Join, note: JoinNote, positions: Map<Text, Size>) -> Bool {
  positions.get(note.from.key) == join.from and positions.get(note.to.key) == join.to
}

fn redeclarations(declarations: [Declaration], positions: Map<Text, Size>) -> List<Problem> {
  claim result.is_empty()
    == every at, declaration in declarations { positions.get(declaration.name.key) == at }

  var problems = List<Problem>()
  for at, declaration in declarations {
    name = declaration.name
    first = position_of(name, positions)
    if first != at {
      message = "{name.text} is already declared on line {declarations[first].name.line}"
      problems.push(Problem { line: name.line, message })
    }
  }

  problems
}

fn misused_names(notes: Notes, positions: Map<Text, Size>) -> List<Problem> {
  claim result.is_empty() == are_all_fit(notes, positions)

  // A set, since a name in the middle of a chain is part of two joins.
  var problems = Set<Problem>()
  found = mentions(notes)
  for done, (name, role) in found {
    invariant problems.is_empty()
      == every it in found[..done] { is_fit(notes, positions, it.0, it.1) }

    kind = positions.get(name.key).map(at => notes.declarations[at].kind)
    if misuse(kind, role) is some(reason) {
      problems.add(Problem { line: name.line, message: "{name.text} {reason}" })
    }
  }

  problems.keys()
}

type Role = join_source | join_target | entered | defective

fn mentions(notes: Notes) -> List<(Name, Role)> {
  claim every join in notes.joins {
    result.has((join.from, :join_source)) and result.has((join.to, :join_target))
  }

  claim every cam in notes.cams { result.has((cam.section, :entered)) }
  claim every defect in notes.defects { result.has((defect.section, :defective)) }
  claim every it in result { is_mentioned(notes, it.0, it.1) }

  var found = List<(Name, Role)>()
  for join in notes.joins {
    found.push((join.from, :join_source))
    found.push((join.to, :join_target))
  }

  for cam in notes.cams { found.push((cam.section, :entered)) }
  for defect in notes.defects { found.push((defect.section, :defective)) }
  found
}

// Why a name of this kind can't be used in this way. The kind is none if it was never declared.
table misuse(kind: Kind?, role: Role) -> Str? {
  none           | _            => "isn't declared as a section or an outlet"
  some(:section) | _            => none
  some(:outlet)  | :join_target => none
  some(:outlet)  | :join_source => "is an outlet, so arrows can only point toward it"
  some(:outlet)  | :entered     => "is an outlet, and a cam line can only name sections"
  some(:outlet)  | :defective   => "is an outlet, and a defect can only be in a section"
}

fn misfit_measures(notes: Notes, positions: Map<Text, Size>) -> List<Problem> {
  problems = notes.cams.filter_map(it => misfit(it.section, it.runs, notes.declarations, positions))
    + notes.defects.filter_map(
      it => misfit(it.section, [try it.measure], notes.declarations, positions)
    )

  // A line may name a section twice.
  Set.of(problems).keys()
}

// Reports the first of a line's measures that doesn't fit the section with this name. A name that
// isn't a section's has a problem already.
fn misfit(
  name: Name,
  typed: [Measure],
  declarations: [Declaration],
  positions: Map<Text, Size>,
) -> Problem? {
  if typed.is_empty() { return none }  // This saves looking the name up.

  section = declarations[try positions.get(name.key)]
  if section.kind != :section { return none }

  measure = try typed.first_where(it => not it.fits(section.length))
  word = (if measure.from == :bottom { "@" } else { "^" }) + span_in_metres(measure.span)
  reason = if section.length is some(length) {
    "is only {in_metres(length)} m long"
  } else {
    "has no length; give it one on line {section.name.line}, as in \"s rise =4.5\""
  }

  Problem { line: name.line, message: "{word} doesn't fit, since {name.text} {reason}" }
}
