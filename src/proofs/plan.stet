// Why looking each name up by its first declaration refuses exactly the notes with a bad name, and
// the terms of the claims on resolve's helpers.
part of plan

spec fn is_mentioned(notes: Notes, name: Name, role: Role) -> Bool {
  match role {
    :join_source => notes.joins.any(join => join.from == name)
    :join_target => notes.joins.any(join => join.to == name)
    :entered => notes.cams.any(cam => cam.section == name)
    :defective => notes.defects.any(defect => defect.section == name)
  }
}

spec fn are_all_fit(notes: Notes, positions: Map<Text, Size>) -> Bool {
  notes.joins.all(join => is_fit(notes, positions, join.from, :join_source))
    and notes.joins.all(join => is_fit(notes, positions, join.to, :join_target))
    and notes.cams.all(cam => is_fit(notes, positions, cam.section, :entered))
    and notes.defects.all(defect => is_fit(notes, positions, defect.section, :defective))
}

spec fn is_fit(notes: Notes, positions: Map<Text, Size>, name: Name, role: Role) -> Bool {
  positions.get(name.key) is some(at)
    and notes.declarations.get(at) is some(declaration)
    and (declaration.kind == :section or role == :join_target)
}

proof fn names_are_good(notes: Notes, positions: Map<Text, Size>) {
  require every key, at in positions {
    notes.declarations.get(at) is some(declaration) and declaration.name.key == key
  }

  require every declaration in notes.declarations { positions.has(declaration.name.key) }
  claim are_declared_once(notes.declarations)
    == every at, declaration in notes.declarations { positions.get(declaration.name.key) == at }
  claim if are_declared_once(notes.declarations) {
    are_all_fit(notes, positions) == has_good_names(notes)
  }
}

spec fn is_pool_of(runs: [Stretch], cams: [CamNote], section: Declaration) -> Bool {
  length = section.length else return true
  every centimetre in 0..length {
    covers(runs, centimetre) == is_filmed(cams, section.name.key, length, centimetre)
  }
}

spec fn is_lookup(join: Join, note: JoinNote, positions: Map<Text, Size>) -> Bool {
  positions.get(note.from.key) == join.from and positions.get(note.to.key) == join.to
}
