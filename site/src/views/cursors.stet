// The two cursors, each as a date to type and a slider that spans the whole record.
import icons { Icon }
import time
import ../desk
import ../rules/calendar { Day, date_of, full_date }
import ../rules/invent { last_season_ends, record_ends, record_opens }

pub view Cursors() {
  <section class="cursors" aria-label="Cursors">
    <button class="primary play" on.click={desk.play_or_pause()}>
      if desk.is_playing {
        <Icon name={icons.pause}/>"Pause"
      } else {
        <Icon name={icons.play}/>"Play"
      }
    </button>
    <Cursor
      class="known"
      name="Date known"
      day={desk.known}
      latest={record_ends}
      on.move={desk.set_known(value)}
    />
    <Cursor
      class="fished"
      name="Date fished"
      day={desk.fished}
      latest={last_season_ends}
      on.move={desk.set_fished(value)}
    />
  </section>
}

view Cursor(name: Str, day: Day, latest: Day, on.move: Day, ...div) {
  // A date that's half typed can be far outside the record, so it waits here until it's inside.
  var typed: time.Date? = date_of(day)

  // Where the cursor stood when the entry began, or none between entries.
  var day_before_entry: Day? = none

  live wanted = @typed?.day_number()
  live is_in_record = @wanted is some(it) and record_opens <= it <= latest

  task follow_cursor {
    restart on day

    // Something else has moved the cursor, such as Play, and that replaces any entry.
    if @wanted != day { @day_before_entry = none }
    @typed = date_of(day)
  }

  fn follow_entry() {
    @day_before_entry = @day_before_entry else day
    if @is_in_record { on.move(@wanted else day) }
  }

  // Typing passes through other dates on the way, so a bad entry goes back to where it began.
  fn end_entry() {
    before = @day_before_entry else day
    @day_before_entry = none
    if @is_in_record { return }
    on.move(before)
    @typed = date_of(before)
  }

  <div class="rail" ...>
    <label>
      <span>{name}</span>
      <input
        type="date"
        min="{date_of(record_opens)}"
        max="{date_of(latest)}"
        value={edit @typed}
        on.input={follow_entry()}
        on.keydown.enter={end_entry()}
        on.blur={end_entry()}
      />
    </label>
    <input
      type="range"
      aria-label="{name} slider"
      aria-valuetext={full_date(day)}
      min={record_opens}
      max={record_ends}
      value={day}
      on.input={on.move(value)}
    />
  </div>
}
