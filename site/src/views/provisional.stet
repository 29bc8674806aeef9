// Says which figures may still change, so that nobody quotes them as final.
import ../desk
import ../rules/calendar { full_date }
import ../rules/outlook { final_day, is_provisional, provisional_years }
import ../rules/season { Season }

pub view ProvisionalUntil(season: Season) {
  if is_provisional(season) {
    <p class="provisional">"Provisional until {full_date(final_day(season.terms))}."</p>
  }
}

pub view ProvisionalSeasons() {
  live years = provisional_years(desk.archive).map(year => "{year}")

  if not @years.is_empty() {
    <p class="provisional">
      if @years.size == 1 {
        "The {@years[0]} season is provisional, so its figures may still change."
      } else {
        "The {@years.join(" and ")} seasons are provisional, so their figures may still change."
      }
    </p>
  }
}
