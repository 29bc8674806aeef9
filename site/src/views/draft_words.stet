// How a draft is put into words.
import ../desk
import ../rules/draft { Draft }
import ../rules/fleet { Fleet, fleets_top_down }
import ./words { days }

pub const covers_corrections_label = "Deadlines cover corrections"

pub fn clause_text(draft: Draft, fleet: Fleet) -> Text {
  match draft.clause(fleet) {
    :general => "General"
    :own(limit) => days(limit)
    :exempt => "Exempt"
  }
}

pub fn covers_text(draft: Draft) -> Text {
  if draft.covers_corrections { "Yes" } else { "No" }
}

// Gives a fleet and the deadline that holds for it, such as "Meridian 14 days" or "Skerry exempt".
pub fn deadline_text(draft: Draft, fleet: Fleet) -> Text {
  "{fleet.short} {draft.deadline(fleet).map(it => days(it)) else "exempt"}"
}

// All that a draft says besides its general deadline. Returns none if it says nothing else.
fn fine_print(draft: Draft) -> Text? {
  var sentences = List<Text>()
  if draft.has_exceptions() {
    excepted = fleets_top_down.filter(fleet => draft.clause(fleet) != :general)
    sentences.push("Exceptions: {excepted.map(fleet => deadline_text(draft, fleet)).join(", ")}")
  }

  if draft.covers_corrections { sentences.push(covers_corrections_label) }
  if sentences.is_empty() { none } else { sentences.join(". ") }
}

// This goes beside each replay of the draft that's being edited.
pub view FinePrint() {
  if fine_print(desk.draft) is some(text) { <p class="fine-print">{text}</p> }
}

// A whole draft, such as "Report within 7 days. Exceptions: Skerry exempt".
pub view WholeDraft(draft: Draft) {
  "Report within {days(draft.general)}"
  if fine_print(draft) is some(text) { ". {text}" }
}
