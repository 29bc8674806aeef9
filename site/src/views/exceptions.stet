// A draft's exceptions, and whether it covers corrections: how they're set, and how they're named
// beside a replay.
import ../bookmark { clause_part, read_clause }
import ../desk
import ../rules/draft { Draft, longest_deadline }
import ../rules/fleet { Fleet }
import ./words { days }

// Gives a fleet's terms, such as "Meridian 14 days" or "Skerry exempt".
pub fn fleet_terms(draft: Draft, fleet: Fleet) -> Text {
  "{fleet.short} {draft.deadline(fleet).map(it => days(it)) else "exempt"}"
}

pub const covers_corrections_label = "Deadlines cover corrections"

// All of a draft's terms but its general deadline. Returns none if it has no others.
pub fn other_terms(draft: Draft) -> Text? {
  var terms = List<Text>()
  if draft.has_exceptions() {
    excepted = Fleet.all.reversed().filter(fleet => draft.clause(fleet) != :general)
    terms.push("Exceptions: {excepted.map(fleet => fleet_terms(draft, fleet)).join(", ")}")
  }

  if draft.covers_corrections { terms.push(covers_corrections_label) }
  if terms.is_empty() { none } else { terms.join(". ") }
}

pub view ExceptionsNote() {
  if other_terms(desk.draft) is some(named) { <p class="exceptions">{named}</p> }
}

pub view ExceptionsEditor() {
  <div class="clauses" role="group" aria-label="Each fleet's deadline">
    for fleet in Fleet.all.reversed() { <ClausePicker fleet={fleet}/> }
    // A button that was really disabled would drop the keyboard's focus as soon as it was pressed.
    <button aria-disabled={not desk.draft.has_exceptions()} on.click={desk.clear_exceptions()}>
      "Clear exceptions"
    </button>
  </div>
  <label class="covers">
    <input
      type="checkbox"
      checked={desk.draft.covers_corrections}
      on.change={desk.set_covers_corrections(checked)}
    />
    {covers_corrections_label}
  </label>
}

// Each option's value is what a link would say.
view ClausePicker(fleet: Fleet) {
  live chosen = clause_part(desk.draft.clause(fleet)) else "general"

  <label class="fleet-{fleet.name}" class.excepted={desk.draft.clause(fleet) != :general}>
    <span><i class="swatch fleet"></i>{fleet.short}</span>
    <select
      aria-label="{fleet.short}'s deadline"
      value={@chosen}
      on.change={desk.set_clause(fleet, read_clause(value))}
    >
      <option value="general">"General"</option>
      <option value="exempt">"Exempt"</option>
      <optgroup label="Its own deadline">
        for count in 0..=longest_deadline { <option value="{count}">{days(count)}</option> }
      </optgroup>
    </select>
  </label>
}
