# Catch as It Was Known

Five fleets share a fishing quota, and the fishery closes when the *reported* catch reaches it. This
page invents twenty seasons of landings, reports and corrections, and measures how far late reports
let the quota be overshot. It's for people who are arguing over reporting deadlines.

It's written in Stet, and runs in the browser with no server. Stet's pages are experimental, and
this one has been tried only in Chromium.

    stet run --watch    # serves it at http://127.0.0.1:8080, and needs Node 22.15 or later
    stet test           # runs the tests, and with --scripts checks high contrast too, by Python 3
    stet prove          # proves the claims
    stet release        # writes the site to site/dist

## Using it

- **Date known** says which reports officials had. Slide it, type it, drag across the season's
  chart, or press Play. The hatched band is an estimate of what was still unreported.
- **Date fished** picks the season, and how much of it the figures add up. You can also press a
  season in the strip to zoom into it.
- **The draft** replays the season as if no first report had missed its fleet's deadline, and shows
  when the fishery would have closed. Set its exceptions in the last panel, which compares deadlines
  over all the seasons that had ended, and shows who hides the catch and who pays.
- **Deadlines cover corrections**, beside the exceptions, closes the loophole of a low first figure
  that's corrected months later.
- **A rival** is a draft that you've kept, to compare with the one that you're editing.
- **Provisional** marks a season whose figures may still change. Don't quote them as final.
- The address follows the view and both drafts, so a link shows someone else the same thing.

## The rules that it keeps

1. The view for any date uses only reports received by then, including when estimating delays.
2. A correction replaces its earlier figure, and is never added on top.
3. Fleet totals add up exactly to the overall catch. Weights are whole tonnes, so none is rounded
   for display.
4. Tightening any fleet's deadline, or ending its exemption, with the rest unchanged, never closes a
   season later or lets more be caught.
5. What the fleets give up adds up exactly to the catch that stays in the sea.
6. The draft and its rival both keep rule 1.
7. A landing counts once in any tally, however often it's corrected.
8. Once a season is no longer provisional, its closing day and overshoot never change, really or
   under any draft.

The owner has settled these.

- A season is **provisional** from its opening, and stops being so on 31 December of the next year,
  whatever the estimate and the drafts. Until then its panel says so, with that date. The treaty's
  panel names the provisional seasons that it counts, under its heading and above its table of
  seasons. With none, it says nothing.
- Rule 4 holds when deadlines cover corrections, by closing when a looser draft would. Some
  corrections go down, so a season can close while the draft's own tally is still a little short.
  Ticking the box isn't a tightening, and can close a season later than leaving it unticked.
- The estimate doesn't foresee corrections. It has no range, though it can be far off in any season.
- Back doesn't undo changes, even to the rival.
- "Latest to arrive" lists only the season on show.
- The treaty counts a season from its closing day. While its reports are still out, a warning covers
  the totals, each fleet's figures and the comparison with the rival.
- A fleet that hasn't been heard from isn't guessed at, and adds nothing to the totals. Its estimate
  and its "Together" read "Unknown".
- A draft has a general deadline. Each fleet follows it, has its own of 0 to 90 days, or is exempt
  and reports as it really did. Those exceptions stay when the general deadline, a date or the
  history changes. Every replay follows the draft, and "None" is what really happened.
- A draft's deadlines can **cover corrections**, which they don't at first. From a landing's deadline
  on, the replay's tally then has its corrected weight, which is the newest figure received by the
  date known. Before the deadline it counts as it really did, and so do all of an exempt fleet's.
  "None", "Unseen at closure", "Reports hurried" and the chart of delays don't depend on this.
  Clearing the exceptions leaves it alone, as does a change of date or history.
- A draft that covers corrections says so wherever its exceptions are named. If either draft does,
  the comparison has a line for it, and a season's replay says that corrections still to come may
  move the closure. That warning is gone on 31 December of the year after the season.
- Over the seasons that the treaty counts, each fleet has four figures. **Unseen at closure** is its
  catch, less what the tally held for it on the real closing day, or on 31 December if there was
  none. **Reports hurried** are its first reports that missed its deadline. It **gives up** what it
  caught after the draft would have closed the fishery. **If exempt** is how much more overshoot
  would remain if it were exempt, with the rest of the draft unchanged, and has no total.
- The rival is a copy of a draft, which editing leaves alone. A difference is draft less rival.
- A link has parts such as `meridian=14`, `skerry=exempt`, `rival=7` and `rival-meridian=30`. A fleet
  whose part is missing or unreadable follows the general deadline, and a number out of range
  becomes the nearest in range, in any part and however long it is. Without a readable `rival`
  there's no rival. A draft covers corrections only with `corrections=yes` or
  `rival-corrections=yes`, and otherwise writes no such part.
- The address is never more than a second behind the page, even during Play. It changes no more
  often than browsers allow, and adds no steps for Back.
- In a date field, Enter does what leaving the field does, and the focus stays. A good date is kept.
  One that's outside the record, impossible or incomplete puts the field and the page back to where
  they were before that entry.
- In high contrast (forced colors), light or dark, each key matches what it stands for, and every
  bar, track, cursor and figure is plain to see.
- On a phone, the table of seasons shows "Would close" and "Would overshoot" without scrolling
  sideways.

The brief left these open, and I decided them.

- A season is a calendar year. It closes at the end of the first day on which the officials' tally
  reaches the quota, and stays closed even if a correction takes the tally back down.
- Rule 1 covers the overshoot and the replay too, so there's no overlay of how things turned out.
  For hindsight, move the date known forward. Until then, a replay lacks the reports that are still
  out. The season's panel and the treaty's both say so, for as long as the estimate is above zero.
- In a replay, boats fish as they did until the earlier closure. Unless the draft covers corrections,
  every fleet that has a deadline meets it with the same first figure, and corrections keep their dates.
- A draft that covers corrections closes a season on the first day that its own tally, or a looser
  draft's, reaches the quota. A looser draft covers them too, and gives some fleets longer or exempts
  them.
- In high contrast the charts keep colors of their own, made stronger where they need to be. A
  fleet's layer then has just its swatch's color, and the tallies and cursors have an edge.
- On a phone, each season takes two lines of its table, with the replay under what happened.
- A fleet's own deadline is an exception even while it equals the general one.
- What stays in the sea can be more than the overshoot that's saved, if corrections take a replayed
  season back under its quota. So "Gives up" needn't total the treaty's headline.
- Before any season has ended, a rival can be kept, but only its terms are compared.
- A season whose tally hasn't reached the quota by 31 December is over, and counts in the treaty's
  totals from then. Late reports can still take it over the quota.
- Each fleet's estimate is rounded before they're added. The estimate runs low in the first weeks of
  2006, while some fleets haven't been heard from. Until a fleet has 15 days' worth of reports in
  that season, the rest of those days are filled in at an even share of the quota.

## What checks each rule

| Rule | Proved | Checked another way |
|-|-|-|
| 1. Only reports received by then | The archive for a date has exactly those | That the page uses nothing else is tested |
| 2. A correction replaces | In the catch and in the tally | What's drawn is tested |
| 3. Fleets add up | For the catch and the estimate, on every day | What's drawn is tested |
| 4. Tightening does no harm | For any season, draft and fleet, with the box left as it is | That the controls set the right fleet's terms is tested |
| 5. What's given up adds up | Over the seasons that the treaty counts | What's shown is tested |
| 6. Both drafts keep rule 1 | As for rule 1 | That the page replays both from that archive is tested |
| 7. A landing counts once | In the tally, under any draft or none | What's drawn is tested |
| 8. Final figures stay | For every invented history, really and under any draft | Where the page says "provisional" is tested |

### Proved

These hold for any landings unless they say otherwise, whenever the calculation returns. The claims
are in site/src/rules and site/src/bookmark.stet, and they stop there: what the page draws, and which
dates and drafts it hands to the rules, are only tested. Below, the *catch* is what had been reported
by the date known, so it can still change. The *tally* is the total that officials had on their books
on a given day.

- The archive for a date, which is what the page works from, has exactly the reports and corrections
  received by then.
- A landing counts once, at the newest figure that had been received, in the catch and in the
  officials' tally.
- Under any draft, the tally holds a landing at just one of its figures, or not at all. A landing
  counts as it really did before its deadline, or if its fleet is exempt. If the draft covers
  corrections, then from the deadline on it counts at the newest figure received by the date known.
- On every day of a season, each fleet's catch is the sum of its own landings. The fleets' catches
  add up to the overall catch, and their estimates add up to the overall estimate.
- The reports that are picked for learning a fleet's delays are just its own, from that season and
  the two before, with their true dates. That the estimate uses those, and all of its arithmetic,
  are only tested.
- The estimate adds nothing for days after the closure or the date known, or for a fleet that has
  never been heard from.
- The closing day is the first on which the tally reaches the quota, with or without a draft. If the
  draft covers corrections, it's the first on which its own tally or any looser draft's does. It's
  never after the date known. The overshoot is what was caught by the closing day beyond the quota.
- The real closure is known from the day that it happens, and no later report moves it. A replayed
  one can still move while its season is provisional.
- In every invented history, a season's last report and correction are in by 31 December of the next
  year. So from that day on its closing day, catch and overshoot are those of the whole record,
  really and under any draft. A history with slower reports wouldn't keep this.
- The list of provisional seasons has just those that the treaty counts, until that day.
- The catch splits exactly into what was counted by closing day, the first reports that came after
  it, and the later corrections.
- A replay holds each fleet to its own deadline, or to the general one, or to none if it's exempt.
  Moving the general deadline leaves the exceptions alone, and so does changing another fleet's.
  Neither changes whether corrections are covered.
- Tightening any fleet's deadline, or ending its exemption, never closes the fishery later, and never
  lets more be caught. No draft does worse than what really happened. For a draft that covers
  corrections, both hold only because it also closes when a looser draft would. Ticking the box
  isn't a tightening, and can close a season later.
- The treaty's totals add up exactly the seasons that had closed or had reached their last day.
- Over those seasons, each fleet's four figures are as they're defined above, and the totals are
  their sums. What the fleets give up is exactly the real catch less the replayed one. "Gives up" and
  "If exempt" are never negative, and an exempt fleet has no reports hurried.
- "Latest to arrive" lists real reports and corrections, received by the date known, about the
  season's fishing up to the date fished. They come newest first, the list is as full as it can be,
  and none that's left out is newer than one that's shown.
- The reader of a link's numbers gives the nearest in range for one of any length, and nothing for
  any other text. That each part uses it, with the right range, is only tested.

### Checked by the compiler, or as it runs

- The whole history is private to site/src/desk.stet, and package.stet stops a view from inventing or
  fetching one of its own.
- On every call, the estimate checks that its archive is known on the same day as its season, and
  panics if it isn't.

### Only tested

- **That the whole page keeps rule 1.** site/src/records.tests gives the page histories that agree up
  to a date and then part, and compares all its words, shapes and positions. It tries six dates,
  two with exceptions and a rival, and one with both drafts covering corrections.
- **What the page shows.** Page tests read back its figures, its tables and each day of the season's
  chart, and compare them with a slow model, site/src/model.tests. They also cover seasons that never
  close, dragging, touch, playing, damaged links, sorting by date and keeping the focus in sight.
- **The rival and the links.** That covers keeping, swapping and dropping a rival, the differences
  and percentages, clearing the exceptions, and that any two drafts are read back from their address.
- **The box for corrections.** That covers ticking it, what leaves it alone, where it's named and
  when the warning about corrections shows. With it unticked, the figures from before it was added
  are still tested.
- **That it fits a phone and works by keyboard,** and that the "Closed" and "Quota" labels are clear.
  The ordinary colors were only checked by eye.
- **High contrast.** test/high_contrast.py reads Chromium's pixels, light and dark. It matches keys
  to what they stand for, and measures each kind of shape and word against its ground. How the
  tallies and cursors look over the fleets' layers was only checked by eye.
- **The date fields and the address.** That covers runs of good and bad entries, and how far behind
  the address gets and how often it changes while the page keeps moving.
- **That both panels say "provisional" on just the right dates,** and that a closing day or an
  overshoot that's shown without the word is final, for histories, dates and drafts drawn at random.
- **The dates of the other warnings.** The one about reports goes by the estimate, so a closing day
  or an overshoot can still change after it has gone.
- **The estimate's size, and the usual delay.** They're compared with that model and with cases
  worked out by hand. On the closing days of three invented histories, leaving out their first
  seasons, the estimate's total is within 10% of what did come in later, and its average miss is
  under 20%. On every day of the first season, in histories drawn at random, it misses by less than
  a fifth of the quota. Nothing bounds its error on other days.
- The invented history itself.

## The code

| In site/src | |
|-|-|
| rules/ | Landings, seasons, drafts, closures, the estimate and what's final, with no vars or views |
| desk.stet, bookmark.stet | The page's state, and its address |
| records.stet | Where the whole history comes from, and how a test puts its own in that place |
| views/ | Each part of the page, with its styles and tests |

It uses Stet's look, icons and data tables. It leaves out extra/zoomable, which magnifies a picture,
since zooming here redraws one season with its own axes. It also leaves out widgets/range_slider,
whose thumbs can't pass each other, as these two cursors have to. A fleet's deadline is the browser's
own select, and not widgets/combobox or widgets/menus, since its options are plain words and a phone
has its own picker for those. On a phone the table of seasons is restyled, and doesn't use the data
table's cards, so that twenty seasons stay short and keep their headings for sorting.
