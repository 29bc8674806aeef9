// The last reports and corrections that officials had opened.
import ../desk
import ../rules/calendar { short_date, year_of }
import ../rules/mail { Letter, latest_letters }
import ../rules/season { Season }
import ./words { days, tonnes }

const letters_shown = 12

pub view MailList(season: Season) {
  live letters = latest_letters(season, desk.through, letters_shown)

  <section class="panel mail">
    <hgroup>
      <h2>"Latest to arrive"</h2>
      <p>"About fishing up to {short_date(desk.through)} {season.terms.year}"</p>
    </hgroup>
    if @letters.is_empty() { <p class="remark">"Nothing has come in yet."</p> }
    <ol>
      for at, letter in @letters key at { <Entry letter={letter}/> }
    </ol>
  </section>
}

view Entry(letter: Letter) {
  <li class="fleet-{letter.fleet.name}">
    <span class="received">{short_date(letter.figure.received)}</span>
    <span class="sender"><i class="swatch fleet"></i>{letter.fleet.title}</span>
    <span class="weight">
      if letter.replaces is some(before) { <del>"{before}"</del> " → " }
      <b>{tonnes(letter.figure.tonnes)}</b>
    </span>
    if year_of(letter.figure.received) != year_of(letter.fished) {
      <small class="next-year">"{year_of(letter.figure.received)}"</small>
    }
    <small>
      if letter.replaces is none {
        "Fished {short_date(letter.fished)}, took {days(letter.figure.received - letter.fished)}"
      } else {
        <em>"Corrects"</em> " the figure for {short_date(letter.fished)}"
      }
    </small>
  </li>
}
