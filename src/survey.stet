// Decides whether notes are accepted. Only this module can make a Survey.
import ./loops
import ./notation
import ./plan { Plan }
import ./problems { BadNotes, Problem }
import ./routes

pub type Survey { pub readonly plan: Plan }
  // Every defect is in a section that the camera went through.
  claim every defect in @plan.defects {
    @plan.parts.get(defect.section) is some(part) and part.kind == :section and part.is_traversed
  }
  // Every section leads to an outlet.
  claim every part in 0..@plan.parts.size { routes.leads_to_outlet(@plan, part) }
  // No joins form a loop.
  claim loops.has_no_loop(@plan.joins)

// Mistakes in the notation are reported before mistakes in names, and those before the rest, since
// one mistyped line would otherwise cause a string of misleading errors.
pub fn Survey.from_notes(input: [u8]) -> Survey {
  // Good notes are never refused, and bad ones always are.
  claim if notation.parse(input) returns notes {
    succeeds
      == (plan.has_good_names(notes)
        and plan.has_good_measures(notes)
        and plan.resolve(notes) returns draft
        and is_sound(draft))
  }

  // A refusal always comes with a reason.
  claim if fails BadNotes { problems } { not problems.is_empty() }

  // The survey says just what the notes say.
  claim if succeeds {
    notation.parse(input) returns notes and plan.is_plan_of(result.plan, notes)
  }

  // Nobody is told of a defect in a section that no cam line names.
  claim if succeeds and notation.parse(input) returns notes {
    every defect in notes.defects { notes.traversals.any(name => name.key == defect.section.key) }
  }

  accept(plan.resolve(notation.parse(input)))
}

// Whether the plan has something in it, and breaks none of the spec's three rules.
spec fn is_sound(draft: Plan) -> Bool {
  not draft.parts.is_empty()
    and loops.has_no_loop(draft.joins)
    and (every part in 0..draft.parts.size { routes.leads_to_outlet(draft, part) })
    and every defect in draft.defects {
      draft.parts.get(defect.section) is some(part) and part.kind == :section and part.is_traversed
    }
}

fn accept(take draft: Plan) -> Survey {
  claim succeeds == is_sound(old draft)
  claim if succeeds { result.plan == old draft }

  // Empty notes break no rule, but an empty diagram could pass for a survey that found nothing.
  if draft.parts.is_empty() {
    fail BadNotes([Problem { line: 1, message: "the notes declare no outlet and no section" }])
  }

  problems = loops.closed_loops(draft) + routes.stranded_sections(draft) + unseen_defects(draft)
  if not problems.is_empty() { fail BadNotes(problems) }
  Survey { plan: draft }
}

fn unseen_defects(draft: Plan) -> List<Problem> {
  draft.defects.filter(defect => not can_have_defects(draft.parts[defect.section])).map(defect => {
    name = draft.parts[defect.section].name.text
    Problem {
      line: defect.line,
      message: "{name} has a defect, but no cam line says that the camera went through it",
    }
  })
}

fn can_have_defects(part: plan.Part) -> Bool { part.kind == :section and part.is_traversed }
