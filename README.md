# Catch as It Was Known

Five fleets share a fishing quota, and the fishery closes when the *reported* catch reaches it. This
page invents twenty seasons of landings, reports and corrections, and measures how far late reports
let the quota be overshot. It's for people who are arguing over a reporting deadline.

It's written in Stet, and runs in the browser with no server. Stet's pages are experimental, and
this one has been tried only in Chromium.

    stet run --watch    # serves it at http://127.0.0.1:8080, and needs Node 22.15 or later
    stet test           # runs the tests
    stet prove          # proves the claims
    stet release        # writes the site to site/dist

## Using it

- **Date known** says which reports officials had. Slide it, type it, drag across the season's
  chart, or press Play. The hatched band is an estimate of what was still unreported.
- **Date fished** picks the season, and how much of it the figures add up. You can also press a
  season in the strip to zoom into it.
- **The deadline** replays the season as if no first report had taken longer, and shows when the
  fishery would have closed. The last panel compares deadlines over all the seasons that had ended.
- The address follows the view, so a link shows someone else the same thing.

## The rules that it keeps

1. The view for any date uses only reports received by then, including when estimating delays.
2. A correction replaces its earlier figure, and is never added on top.
3. Fleet totals add up exactly to the overall catch. Weights are whole tonnes, so none is rounded
   for display.

The brief left these open, and I decided them.

- A season is a calendar year. It closes at the end of the first day on which the officials' tally
  reaches the quota, and stays closed even if a correction takes the tally back down.
- Rule 1 covers the overshoot and the replay too, so there's no overlay of how things turned out.
  For hindsight, move the date known forward. Until then, a replay lacks the reports that are still
  out, and says so.
- In a replay, every fleet meets the deadline with the same first figure, corrections keep their
  dates, and boats fish as they did until the earlier closure.
- The estimate is of first reports, and doesn't foresee corrections. It has no error bars. In the
  first season it has little to learn from, and it's zero for a fleet that hasn't been heard from.

## What's proved

These hold for any landings, whenever the calculation returns. The claims are in site/src/rules.

- The archive for a date has exactly the reports and corrections received by then, and nothing later.
- A landing counts once, at the newest figure that had been received, in the catch and in the
  officials' tally.
- On every day of a season, the fleets' reported catches add up to the overall catch, and their
  estimates add up to the overall estimate.
- The closing day is the first on which the tally reaches the quota, with or without a deadline. The
  overshoot is what was caught by then beyond the quota.
- What was counted by closing day, the late reports and the later corrections add up to the catch.
- A stricter deadline never closes the fishery later, and never lets more be caught.

## What's only tested

- **That the page is drawn from the archive for the date known.** site/src/desk.stet keeps the whole
  history private and gives the views only that archive, from which delays and estimates are worked
  out too. No claim covers that wiring.
- **What the page shows.** Page tests read back its figures, tables and charts, and compare them with
  a slow model, site/src/model.tests. They also cover dragging, touch, playing and damaged links.
- **The estimate.** It's checked on cases worked out by hand. On the closing days of three invented
  histories, leaving out their first seasons, its total is within 10% of what did come in later, and
  its average miss is under 20%.
- The split between late reports and corrections, the totals over many seasons, the list of latest
  reports, and the invented history itself.

## The code

| In site/src | |
|-|-|
| rules/ | Landings, seasons, closures and the estimate, with no vars or views |
| desk.stet, bookmark.stet | The page's state, and its address |
| views/ | Each part of the page, with its styles and tests |

It uses Stet's look, icons and data tables. It leaves out extra/zoomable, which magnifies a picture,
since zooming here redraws one season with its own axes. It also leaves out widgets/range_slider,
whose thumbs can't pass each other, as these two cursors have to.
