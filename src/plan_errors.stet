// Finds the names and measures that keep notes from having a plan, and words their errors.
part of plan

fn redeclarations(declarations: [Declaration], positions: Map<Text, Size>) -> List<Problem> {
  claim result.is_empty()
    == every at, declaration in declarations { positions.get(declaration.name.key) == at }

  var problems = List<Problem>()
  for at, declaration in declarations {
    name = declaration.name
    first = position_of(name, positions)
    if first != at {
      message = "{name.text} is already declared on line {declarations[first].name.line}"
      problems.push(Problem { line: name.line, message })
    }
  }

  problems
}

fn misused_names(notes: Notes, positions: Map<Text, Size>) -> List<Problem> {
  claim result.is_empty() == are_all_fit(notes, positions)

  // A line may have a name twice, and one in the middle of a chain is part of two joins. The set
  // drops those repeats only because notation.spell_as_first has given them the same spelling.
  var problems = Set<Problem>()
  found = mentions(notes)
  for done, (name, role) in found {
    invariant problems.is_empty()
      == every it in found[..done] { is_fit(notes, positions, it.0, it.1) }

    kind = positions.get(name.key).map(at => notes.declarations[at].kind)
    if misuse(kind, role) is some(reason) {
      problems.add(Problem { line: name.line, message: "{name.text} {reason}" })
    }
  }

  problems.keys()
}

type Role = join_source | join_target | entered | defective

fn mentions(notes: Notes) -> List<(Name, Role)> {
  claim every join in notes.joins {
    result.has((join.from, :join_source)) and result.has((join.to, :join_target))
  }

  claim every cam in notes.cams { result.has((cam.section, :entered)) }
  claim every defect in notes.defects { result.has((defect.section, :defective)) }
  claim every it in result { is_mentioned(notes, it.0, it.1) }

  var found = List<(Name, Role)>()
  for join in notes.joins {
    found.push((join.from, :join_source))
    found.push((join.to, :join_target))
  }

  for cam in notes.cams { found.push((cam.section, :entered)) }
  for defect in notes.defects { found.push((defect.section, :defective)) }
  found
}

// Why a name of this kind can't be used in this way. The kind is none if it was never declared.
table misuse(kind: Kind?, role: Role) -> Str? {
  none           | _            => "isn't declared as a section or an outlet"
  some(:section) | _            => none
  some(:outlet)  | :join_target => none
  some(:outlet)  | :join_source => "is an outlet, so arrows can only point toward it"
  some(:outlet)  | :entered     => "is an outlet, and a cam line can only name sections"
  some(:outlet)  | :defective   => "is an outlet, and a defect can only be in a section"
}

fn misfit_measures(notes: Notes, positions: Map<Text, Size>) -> List<Problem> {
  problems = notes.cams.filter_map(it => misfit(it.section, it.runs, notes.declarations, positions))
    + notes.defects.filter_map(
      it => misfit(it.section, [try it.measure], notes.declarations, positions)
    )

  // A line may name a section twice. The set drops the repeat only because notation.spell_as_first
  // has given both the same spelling.
  Set.of(problems).keys()
}

// Reports the first of a line's measures that doesn't fit the section with this name. A name that
// isn't a section's has a problem already.
fn misfit(
  name: Name,
  typed: [Measure],
  declarations: [Declaration],
  positions: Map<Text, Size>,
) -> Problem? {
  if typed.is_empty() { return none }  // This saves looking the name up.

  section = declarations[try positions.get(name.key)]
  if section.kind != :section { return none }

  measure = try typed.first_where(it => not it.fits(section.length))
  word = (if measure.from == :bottom { "@" } else { "^" }) + span_in_metres(measure.span)
  reason = if section.length is some(length) {
    "is only {in_metres(length)} m long"
  } else {
    "has no length; give it one on line {section.name.line}, as in \"s rise =4.5\""
  }

  Problem { line: name.line, message: "{word} doesn't fit, since {name.text} {reason}" }
}
