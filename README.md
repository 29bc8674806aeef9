# Catch as It Was Known

Five fleets share a fishing quota, and the fishery closes when the *reported* catch reaches it. This
page invents twenty seasons of landings, reports and corrections, and measures how far late reports
let the quota be overshot. It's for delegates who are arguing over a treaty's reporting deadline,
and it replays the seasons under any draft of that treaty.

## Comparing two deadlines

The page is written in Stet, and runs in the browser with no server of its own. To start it, run
`stet run --watch`, which needs Node 22.15 or later.

1. Open <http://127.0.0.1:8080/?known=2026-12-31&deadline=7>. It shows the 2021 season with every
   report in. The fishery really closed on 24 Jul, and overshot its quota by 5,062 t. With a
   deadline of 7 days it would have closed on 27 Jun, and overshot by 1,650 t.
2. Scroll down to "Which deadline should the treaty set?", and press **Keep the draft as the
   rival**.
3. Press the bar for **30 days**. The table under "A rival" now compares the two over all twenty
   seasons, and has these lines among others.

| Compared | Draft | Rival | Draft less rival |
|-|-|-|-|
| General deadline | 30 days | 7 days | |
| Overshoot that remains | 48,980 t | 22,181 t | +26,799 t |
| Reports hurried | 31% | 55% | |
| Meridian gives up | 7,351 t | 15,356 t | −8,005 t |

So the longer deadline hurries fewer reports, and leaves more than twice the overshoot. To show
someone else the same view, copy the address.

Two cursors set what you see. The **date known** says which reports officials had. Slide it, type
it, drag across the season's chart or press Play, and the hatched band estimates what was still
unreported. The **date fished** picks the season, and how much of it the figures add up. You can
also press a season in the strip to zoom into it.

## The rules

The *catch* is what had been reported by the date known, so it can still change. The *tally* is the
total that officials had on their books on a given day.

### Eight that must always hold

1. The view for any date uses only reports received by then, including when estimating delays.
2. A correction replaces its earlier figure, and is never added on top.
3. Fleet totals add up exactly to the overall catch. Weights are whole tonnes, so none is rounded
   for display.
4. Tightening any fleet's deadline, or ending its exemption, with the rest unchanged, never closes a
   season later or lets more be caught.
5. What the fleets give up adds up exactly to the catch that stays in the sea.
6. The draft and its rival both keep rule 1.
7. A landing counts once in any tally, however often it's corrected.
8. Once a season is no longer provisional, its closing day and overshoot never change, really or
   under any draft.

### Seasons

- A season is a calendar year. It closes at the end of the first day on which the tally reaches the
  quota, and stays closed even if a correction takes the tally back down. If it hasn't closed by 31
  December it's over, though late reports can still take it over the quota.
- Rule 1 covers the overshoot and the replays too, so nothing shows how things turned out. For
  hindsight, move the date known forward.
- "Latest to arrive" lists only the season on show.

### The estimate

- The estimate is of first reports. It doesn't foresee corrections, and it has no range. Each
  fleet's is rounded before they're added.
- A fleet that hasn't been heard from isn't guessed at, and adds nothing to the totals. Its estimate
  and its "Together" read "Unknown".
- Until a fleet has 15 days' worth of reports in 2006, the rest of those days are filled in at an
  even share of the quota.

### Drafts and replays

- A draft has a general deadline. Each fleet follows it, has its own of 0 to 90 days, or is exempt
  and reports as it really did. The last two are exceptions, even if a fleet's own deadline equals
  the general one.
- Every replay follows the draft, and "None" is what really happened. Boats fish as they did until
  the earlier closure. Each fleet that has a deadline meets it with the same first figure, and
  corrections keep their dates, unless the draft covers them.
- **Deadlines cover corrections** is a box that starts unticked. It closes the loophole of a low
  first figure that's corrected months later. From a landing's deadline on, the replay's tally then
  has the newest figure received by the date known. Before the deadline it counts as it really did,
  and so do all of an exempt fleet's. "None", "Unseen at closure", "Reports hurried" and the chart
  of delays don't depend on the box.
- Some corrections go down. So to keep rule 4, a ticked draft closes a season on the first day that
  its own tally, or a looser draft's, reaches the quota. A looser draft is ticked too, and gives
  some fleets longer or exempts them. Ticking the box isn't a tightening, and can close a season
  later.
- The exceptions and the box stay when the general deadline, a date or the history changes, and the
  box stays when the exceptions are cleared. A ticked draft says so wherever its exceptions are
  named.
- The **rival** is a copy of a draft, which editing leaves alone. A difference is draft less rival,
  and the comparison has a line for the box if either is ticked. Before any season has ended, a
  rival can be kept, but only what the two drafts say is compared.

### The treaty's figures

The treaty counts a season from its closing day, or from 31 December if it never closed. Over those
seasons, each fleet has four figures.

- **Unseen at closure** is its catch, less what the tally held for it on the real closing day, or on
  31 December if there was none.
- **Reports hurried** are its first reports that missed its deadline.
- **Gives up** is what it caught after the draft would have closed the fishery. The total can be
  more than the overshoot that's saved, if corrections take a replayed season back under its quota.
- **If exempt** is how much more overshoot would remain if it were exempt, with the rest of the
  draft unchanged. It has no total.

### Figures that may still change

- A season is **provisional** from its opening, and stops being so on 31 December of the next year,
  whatever the estimate and the drafts. Don't quote its figures as final. Its panel says so, with
  that date. The treaty's panel names any provisional seasons that it counts, under its heading and
  above its table of seasons.
- A replay lacks the reports that are still out, and both panels warn of that while the estimate is
  above zero. The treaty's warning covers its totals, each fleet's figures and the comparison.
- If either draft covers corrections, a provisional season's replay also says that corrections still
  to come may move the closure.

### Links

- The address holds the view and both drafts, and is never more than a second behind the page, even
  during Play. It changes no more often than browsers allow, and adds no steps for Back. So Back
  doesn't undo changes, even to the rival.
- A link has parts such as `meridian=14`, `skerry=exempt`, `rival=7` and `rival-meridian=30`. A
  fleet whose part is missing or unreadable follows the general deadline, and without a readable
  `rival` there's no rival. A number out of range becomes the nearest in range, however long it is.
- A draft covers corrections only with `corrections=yes` or `rival-corrections=yes`, and otherwise
  writes no such part.

### Date fields, phones and high contrast

- In a date field, Enter does what leaving the field does, and the focus stays. A good date is kept.
  One that's outside the record, impossible or incomplete puts the field and the page back to where
  they were before that entry.
- On a phone, each season takes two lines of its table, with the replay under what happened, so that
  "Would close" and "Would overshoot" show without scrolling sideways.
- In high contrast (forced colors), light or dark, each key matches what it stands for, and every
  bar, track, cursor and figure is plain to see. The charts keep colors of their own, made stronger
  where need be. A fleet's layer has just its swatch's color, and the tallies and cursors have an
  edge.

## Known limits

- Stet's pages are experimental, and this one has been tried only in Chromium. With both drafts
  ticked, Play was measured at about 20 frames a second, or 5 on a processor four times slower.
- The estimate runs low in the first weeks of 2006, while some fleets are unheard. In any season it
  can be half or twice the truth, though the page warns only about the first.
  `?known=2014-05-19&fished=2014-05-19` estimates 2,387 t when 5,026 t was out.
- A provisional overshoot can still grow after "No more late reports are expected". A replay's
  closing day can move after the warning about reports has gone, as it does a day on from
  `?history=1409&known=2006-11-22&fished=2006-12-31&deadline=90&meridian=4`.
- The treaty's panel has no warning about corrections but the word "provisional". They can move a
  ticked closure there by days, or turn "Never" into a date.
- A ticked draft can close a season while its own tally is short, which only the note at the foot of
  the page explains. In 300 histories that moved about one replay in twenty, by up to 6 days or
  654 t.
- The page doesn't say that ticking the box can make a season worse, or that "Latest to arrive"
  leaves out other seasons.
- Only an earlier link brings back a rival that's replaced or dropped, or the history before.

## What's proved, and what's only tested

### Proved

These hold for any landings unless they say otherwise, whenever the calculation returns. The claims
are in site/src/rules and site/src/bookmark.stet, and they stop there. What the page draws, and which
dates and drafts it hands to the rules, are only tested.

- **Rules 1 and 6.** The archive for a date, which the page works from, has exactly the reports and
  corrections received by then.
- **Rules 2 and 7.** A landing counts once, at the newest figure received, in the catch and in the
  real tally. Under any draft, the tally holds it at just one of its figures or not at all, and that
  figure is the one that "Drafts and replays" gives.
- **Rule 3.** On every day of a season, each fleet's catch is the sum of its own landings, and the
  fleets' catches and estimates add up to the overall ones.
- **Rule 4** holds for any season, draft and fleet, with the box left as it is, and no draft does
  worse than what really happened. For a ticked draft, both rest on its closing when a looser draft
  would.
- **Rule 5.** Over the seasons that the treaty counts, what the fleets give up is exactly the real
  catch less the replayed one. Their four figures are as defined above, and the totals are their
  sums. "Gives up" and "If exempt" are never negative, and an exempt fleet has no reports hurried.
- **Rule 8** holds for every invented history, since a season's last report and correction are in by
  31 December of the next year. A history with slower reports wouldn't keep it.
- The closing day is as defined above, with or without a draft, and is never after the date known.
  The real one is known from the day that it happens, and no later report moves it.
- The overshoot is what was caught by the closing day beyond the quota. That catch splits exactly
  into what was counted by then, the first reports that came later, and the later corrections.
- A replay holds each fleet to the right deadline. Changing the general deadline, or one fleet's,
  leaves the other exceptions and the box alone.
- The treaty's totals add up exactly the seasons that it counts, and its list of provisional seasons
  has just the right ones of those.
- The reports picked for learning a fleet's delays are just its own, from that season and the two
  before, with their true dates. The estimate adds nothing for days after the closure or the date
  known, or for a fleet that has never been heard from.
- "Latest to arrive" lists real reports and corrections, received by the date known, about the
  season's fishing up to the date fished. They come newest first, the list is as full as it can be,
  and none that's left out is newer than one that's shown.
- The reader of a link's numbers gives the nearest in range for one of any length, and nothing for
  any other text.

Two more checks back up rule 1. The compiler keeps the whole history private to site/src/desk.stet,
and package.stet stops a view from inventing or fetching its own. On every call, the estimate checks
that its archive is known on the same day as its season, and panics if it isn't.

### Only tested

- **The whole page keeps rules 1 and 6.** site/src/records.tests gives it histories that agree up to
  a date and then part, and compares all its words, shapes and positions, on a handful of dates and
  drafts.
- **What the page shows matches a slow model.** Tests read back its figures, its tables and each day
  of the season's chart. They also cover seasons that never close, the rival's differences and
  percentages, and the example above.
- **The controls and links work.** That covers setting the right fleet's deadline, the box, the
  rival, dragging, touch, Play, sorting, the date fields, damaged links, each part's range, the
  address's pace, and reading any two drafts back from an address.
- **The warnings show on the right dates,** as does "Too soon to say". A closing day or an overshoot
  that's shown without the word "provisional" is final, for histories, dates and drafts drawn at
  random.
- **The estimate and the usual delay match the model,** and cases worked out by hand. That covers
  all of their arithmetic, and that the estimate uses the reports that were picked. On the closing
  days of three histories, leaving out their first seasons, the estimate's total is within 10% of
  what came in later, and its average miss is under 20%. On every day of the first season, in
  histories drawn at random, it misses by less than a fifth of the quota. Nothing bounds its error
  on other days.
- **The page fits a phone and works by keyboard,** with the focus in sight and its labels clear.
  test/high_contrast.py reads Chromium's pixels in high contrast. The ordinary colors, and how the
  tallies and cursors look over the fleets' layers in high contrast, were only checked by eye.
- **The invented histories** are repeatable and plausible.

## The code

    stet test           # runs the tests, and with --scripts checks high contrast too, by Python 3
    stet prove          # proves the claims
    stet release        # writes the site to site/dist

| In site/src | What it holds |
|-|-|
| rules/ | The rules and their claims, with no vars or views. Read landing, season, draft, tally and closure first. outlook.stet says what can still change. |
| desk.stet, bookmark.stet | The page's state, and its address. |
| records.stet | Where the whole history comes from, and how a test puts its own in that place. |
| views/ | Each part of the page, beside its styles and tests. |
| model.tests | The slow model. Like the spec functions, it's kept apart from the code that it checks, so that one slip can't change both. |
| histories.tests, page_helpers.tests, rules/samples.tests | The tests' histories and links, their ways to read and work the page, and their small seasons. |

The page uses Stet's look, icons and data tables. It leaves out extra/zoomable, which magnifies a
picture, since zooming here redraws one season with its own axes. It leaves out widgets/range_slider,
whose thumbs can't pass each other, as these two cursors have to. A fleet's deadline is the browser's
own select, and not widgets/combobox or widgets/menus, since its options are plain words and a phone
has its own picker for those. On a phone the table of seasons doesn't use the data table's cards, so
that twenty seasons stay short and keep their headings for sorting.
