// Decides whether notes are accepted. Only this module can make a Survey.
import ./loops
import ./measures { Length, Span, lower_end, upper_end }
import ./notation
import ./plan { Plan }
import ./problems { BadNotes, Problem }
import ./routes
import ./units { span_in_metres }

pub type Survey { pub readonly plan: Plan }
  // Every defect is in a section that the camera went through, at a spot that it saw.
  claim every defect in @plan.defects {
    @plan.parts.get(defect.section) is some(part) and is_in_view(part, defect.span)
  }
  // Every section leads to an outlet.
  claim every part in 0..@plan.parts.size { routes.leads_to_outlet(@plan, part) }
  // No joins form a loop.
  claim loops.has_no_loop(@plan.joins)

// Mistakes in the notation are reported before mistakes in names, and those before the rest, since
// one mistyped line would otherwise cause a string of misleading errors.
pub fn Survey.from_notes(input: [u8]) -> Survey {
  // Good notes are never refused, and bad ones always are.
  claim if notation.parse(input) returns notes {
    succeeds
      == (plan.has_good_names(notes)
        and plan.has_good_measures(notes)
        and plan.resolve(notes) returns draft
        and is_sound(draft))
  }

  // A refusal always comes with a reason.
  claim if fails BadNotes { problems } { not problems.is_empty() }

  // The survey says just what the notes say.
  claim if succeeds {
    notation.parse(input) returns notes and plan.is_plan_of(result.plan, notes)
  }

  // Nobody is told of a defect in a section that no cam line names.
  claim if succeeds and notation.parse(input) returns notes {
    every defect in notes.defects { notes.cams.any(cam => cam.section.key == defect.section.key) }
  }

  // Nor of one at a spot that no cam line covers.
  claim if succeeds and notation.parse(input) returns notes {
    every defect in notes.defects {
      every section in notes.declarations {
        if section.name.key == defect.section.key { is_on_film(defect, section.length, notes) }
      }
    }
  }

  accept(plan.resolve(notation.parse(input)))
}

// Whether cam lines cover a centimetre beside the defect's point, or each centimetre of its
// stretch, or each of its section's if it has no position.
spec fn is_on_film(
  defect: notation.DefectNote,
  section_length: Length?,
  notes: notation.Notes,
) -> Bool {
  length = section_length else return defect.measure is none
  low = if defect.measure is some(it) { lower_end(it, length) } else { 0 }
  high = if defect.measure is some(it) { upper_end(it, length) } else { length }
  key = defect.section.key
  if low < 0 or high > length { return false }
  if low == high {
    return plan.is_filmed(notes.cams, key, length, low - 1)
      or plan.is_filmed(notes.cams, key, length, low)
  }

  every centimetre in low..high { plan.is_filmed(notes.cams, key, length, centimetre) }
}

// Whether the plan has something in it, and breaks none of the spec's three rules.
spec fn is_sound(draft: Plan) -> Bool {
  not draft.parts.is_empty()
    and loops.has_no_loop(draft.joins)
    and (every part in 0..draft.parts.size { routes.leads_to_outlet(draft, part) })
    and every defect in draft.defects {
      draft.parts.get(defect.section) is some(part) and is_in_view(part, defect.span)
    }
}

// A defect with no position could be anywhere, so the camera has to have seen the whole section.
spec fn is_in_view(part: plan.Part, span: Span?) -> Bool {
  if part.kind != :section or not part.is_entered { return false }

  pooled = part.coverage else return true
  pooled.has_seen_all(span else Span { low: 0, high: pooled.length })
}

fn accept(take draft: Plan) -> Survey {
  claim succeeds == is_sound(old draft)
  claim if succeeds { result.plan == old draft }

  // Empty notes break no rule, but an empty diagram could pass for a survey that found nothing.
  if draft.parts.is_empty() {
    fail BadNotes([Problem { line: 1, message: "the notes declare no outlet and no section" }])
  }

  problems = loops.closed_loops(draft) + routes.stranded_sections(draft) + unseen_defects(draft)
  if not problems.is_empty() { fail BadNotes(problems) }
  Survey { plan: draft }
}

fn unseen_defects(draft: Plan) -> List<Problem> {
  draft.defects.filter_map(defect => {
    part = draft.parts[defect.section]
    reason = try why_unseen(part, defect.span)
    Problem { line: defect.line, message: "{part.name.text} has a defect{reason}" }
  })
}

// Returns the end of a sentence about the defect, or none if the camera saw where it is.
fn why_unseen(part: plan.Part, span: Span?) -> Text? {
  claim (result is none) == is_in_view(part, span)

  if part.kind != :section or not part.is_entered {
    return ", but no cam line says that the camera went through it"
  }

  pooled = try part.coverage
  missed = try pooled.first_in_the_way(span else Span { low: 0, high: pooled.length })
  place = if span is some(it) { "{span_in_metres(it)} m up" } else { "with no position" }
  " {place}, but the camera missed {span_in_metres(missed)} m up"
}
