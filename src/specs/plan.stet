// Which notes have a plan, and what it has to say. The claims of resolve are in these terms.
part of plan

// Whether each name is declared exactly once, and an outlet is only named at the head of an arrow.
pub spec fn has_good_names(notes: Notes) -> Bool {
  are_declared_once(notes.declarations)
    and notes.joins.all(join => is_declared(notes, join.from, :section))
    and notes.joins.all(
      join => is_declared(notes, join.to, :section) or is_declared(notes, join.to, :outlet)
    )
    and notes.cams.all(cam => is_declared(notes, cam.section, :section))
    and notes.defects.all(defect => is_declared(notes, defect.section, :section))
}

spec fn are_declared_once(declarations: [Declaration]) -> Bool {
  every at, declaration in declarations {
    every earlier in 0..at { declarations[earlier].name.key != declaration.name.key }
  }
}

spec fn is_declared(notes: Notes, name: Name, kind: Kind) -> Bool {
  notes.declarations.any(it => it.name.key == name.key and it.kind == kind)
}

// Whether each point and stretch is in a section that has a length, and stays within that.
pub spec fn has_good_measures(notes: Notes) -> Bool {
  notes.cams.all(cam => cam.runs.all(run => has_room(notes, cam.section, run)))
    and every defect in notes.defects {
      if defect.measure is some(measure) { has_room(notes, defect.section, measure) }
    }
}

spec fn has_room(notes: Notes, name: Name, measure: Measure) -> Bool {
  every it in notes.declarations {
    if it.name.key == name.key { it.length is some(length) and measure.span.high <= length }
  }
}

// Whether the plan says just what the notes say.
pub spec fn is_plan_of(draft: Plan, notes: Notes) -> Bool {
  has_parts_of(draft, notes) and has_defects_of(draft, notes) and has_joins_of(draft, notes)
}

// The parts are the ones that were declared, and a name stands for just one of them. A part counts
// as entered exactly when some cam line names it, wherever that line is.
spec fn has_parts_of(draft: Plan, notes: Notes) -> Bool {
  draft.parts.size == notes.declarations.size and every at, part in draft.parts {
    part.name == notes.declarations[at].name
      and part.kind == notes.declarations[at].kind
      and part.description == notes.declarations[at].description
      and part.coverage?.length == notes.declarations[at].length
      and part.is_entered == notes.cams.any(cam => cam.section.key == part.name.key)
      and has_coverage_of(part, notes)
      and every earlier in 0..at { draft.parts[earlier].name.key != part.name.key }
  }
}

// A centimetre counts as seen exactly when some cam line says that it was.
spec fn has_coverage_of(part: Part, notes: Notes) -> Bool {
  pooled = part.coverage else return true
  every centimetre in 0..pooled.length {
    pooled.has_seen(centimetre) == is_filmed(notes.cams, part.name.key, pooled.length, centimetre)
  }
}

pub spec fn is_filmed(cams: [CamNote], key: [u8], length: Int, centimetre: Int) -> Bool {
  cams.any(cam => cam.section.key == key and shows(cam, length, centimetre))
}

spec fn shows(cam: CamNote, length: Int, centimetre: Int) -> Bool {
  cam.runs.is_empty()
    or cam.runs.any(run => lower_end(run, length) <= centimetre < upper_end(run, length))
}

// No defect is lost, made up, or moved along its section or to one with another name.
spec fn has_defects_of(draft: Plan, notes: Notes) -> Bool {
  draft.defects.size == notes.defects.size and every at, defect in draft.defects {
    defect.description == notes.defects[at].description
      and defect.line == notes.defects[at].section.line
      and is_named(draft.parts, defect.section, notes.defects[at].section)
      and is_placed(
        defect.span,
        notes.defects[at].measure,
        draft.parts[defect.section].coverage?.length,
      )
  }
}

spec fn is_placed(span: Span?, measure: Measure?, length: Length?) -> Bool {
  typed = measure else return span is none
  span is some(placed)
    and length is some(it)
    and placed.low == lower_end(typed, it)
    and placed.high == upper_end(typed, it)
}

// No join is lost, made up or turned around. One that was typed twice is there only once.
spec fn has_joins_of(draft: Plan, notes: Notes) -> Bool {
  notes.joins.all(note => draft.joins.any(join => is_noted(draft.parts, join, note)))
    and draft.joins.all(join => notes.joins.any(note => is_noted(draft.parts, join, note)))
    and are_distinct(draft.joins)
}

spec fn are_distinct(joins: [Join]) -> Bool {
  every at, join in joins {
    every earlier in joins[..at] { earlier.from != join.from or earlier.to != join.to }
  }
}

spec fn is_named(parts: [Part], position: Int, name: Name) -> Bool {
  0 <= position < parts.size and parts[position].name.key == name.key
}

spec fn is_noted(parts: [Part], join: Join, note: JoinNote) -> Bool {
  is_named(parts, join.from, note.from) and is_named(parts, join.to, note.to)
}
