// The controls that edit the draft: its general deadline, its exceptions and the box for
// corrections.
import ../bookmark { clause_part, read_clause }
import ../desk
import ../rules/draft { longest_deadline }
import ../rules/fleet { Fleet, fleets_top_down }
import ./draft_words { covers_corrections_label }
import ./words { days }

pub view DraftEditor() {
  <DeadlineSlider label="Treaty deadline" words="General deadline:"/>
  <div class="clauses" role="group" aria-label="Each fleet's deadline">
    for fleet in fleets_top_down { <ClausePicker fleet={fleet}/> }
    // A button that was really disabled would drop the keyboard's focus as soon as it was pressed.
    <button aria-disabled={not desk.draft.has_exceptions()} on.click={desk.clear_exceptions()}>
      "Clear exceptions"
    </button>
  </div>
  <label class="covers">
    <input
      type="checkbox"
      checked={desk.draft.covers_corrections}
      on.change={desk.set_covers_corrections(checked)}
    />
    {covers_corrections_label}
  </label>
}

pub view DeadlineSlider(label: Str, words: Str = "Report within") {
  <label class="deadline-slider">
    <span>"{words} " <b>{days(desk.draft.general)}</b></span>
    <input
      type="range"
      aria-label={label}
      aria-valuetext={days(desk.draft.general)}
      min={0}
      max={longest_deadline}
      value={desk.draft.general}
      on.input={desk.set_deadline(value)}
    />
  </label>
}

// Each option's value is what a link would say.
view ClausePicker(fleet: Fleet) {
  live chosen = clause_part(desk.draft.clause(fleet)) else "general"

  <label class="fleet-{fleet.name}" class.excepted={desk.draft.clause(fleet) != :general}>
    <span><i class="swatch fleet"></i>{fleet.short}</span>
    <select
      aria-label="{fleet.short}'s deadline"
      value={@chosen}
      on.change={desk.set_clause(fleet, read_clause(value))}
    >
      <option value="general">"General"</option>
      <option value="exempt">"Exempt"</option>
      <optgroup label="Its own deadline">
        for count in 0..=longest_deadline { <option value="{count}">{days(count)}</option> }
      </optgroup>
    </select>
  </label>
}
