# Reviews

## 9 Jan 2027, at a934efb

One small bug, in reading a link. No figure was found to break README.md's rules.

### What was tried

- The built page in Chromium: the main figures of the ticket's seven cases, typed and impossible
  dates, the sliders' ends, Play, sorting, damaged links, and keeping, replacing, swapping and
  dropping a rival. Nothing scrolls sideways at sixteen widths from 320 to 1,200 pixels.
- 80 random links, over six histories, with and without exceptions and the box. A separate model,
  following README.md's rules, agreed with the table of seasons and with each fleet's reported catch,
  "Unseen at closure", "Gives up" and "If exempt".
- The rules alone, over hundreds of histories, for the worst cases of the gaps that README.md names.
  The examples below were then opened on the page.

### Bugs

1. **Minor: a very long number in a link's `deadline` is taken as 7 days.** Open
   `?deadline=99999999999999999999&rival=99999999999999999999`. README.md says that a number out of
   range becomes the nearest in range, so both should be 90 days, with no difference between them.
   The page gives the rival 90 days and the draft 7, and a difference of −37,364 t.
   `?deadline=-99999999999999999999` also gives 7, and not 0. Likewise `history=99999999999999999999`
   opens history 1, though `history=9007199254740993` opens 9999. Only a hand-made link does this.

### For the owner to decide

1. **A ticked draft can close a season before its own tally reaches the quota.** This is README.md's
   open question, and it can matter more than the one day in the example there. In 300 histories at
   the bars' nine deadlines, it moved 2,588 of 54,000 replays, by up to 6 days or 654 t. Only the
   note at the foot of the page explains it.
   - `?history=52&known=2026-12-31&fished=2014-12-31&deadline=45&corrections=yes` closes on 1 Aug,
     leaving 1,591 t. The ticket's tally reaches the quota on 7 Aug, which would leave 2,035 t.
   - `?history=32&known=2026-12-31&fished=2010-09-11&deadline=0&corrections=yes` closes on 11 Sep,
     when every landing is on the books and only 20,946 t of the 21,000 t has been caught.
2. **The treaty's panel doesn't warn that corrections may move a ticked closure.** The ticket asks
   for that warning only beside the season's replay. Should the table and the totals have it too?
   - `?history=3&known=2024-01-06&fished=2024-01-06&deadline=45&corrections=yes` has no warning in
     that panel, and says that 2023 would close on 9 Sep, leaving 2,407 t. By the end of 2024 that's
     4 Sep and 2,016 t.
   - `?history=371&known=2010-04-13&fished=2010-01-31&deadline=45&corrections=yes` says that 2009
     would "Never" close, again with no warning. By the end of 2010 it would close on 31 Dec.
3. **An overshoot can look final and still grow.** `?history=98&known=2025-11-13&fished=2025-12-31`
   gives 7,549 t and "No more late reports are expected", and corrections then take it to 7,878 t.
   Now and then a first report is still out too: `?history=2&known=2022-11-27&fished=2022-12-31` says
   the same on the day before one of 83 t arrives. That was so in 16 of about 2,000 seasons, and it
   moved no unticked closure.
4. **The estimate can be half or twice the truth in mid-season,** and the page warns only about the
   first season. `?known=2014-05-19&fished=2014-05-19` estimates 2,387 t when 5,026 t was out, so it
   shows 70% of the quota gone, and not 84%. Should it show a range?
5. **Ticking the box can make a season worse,** which README.md says and the page doesn't. Open
   `?known=2026-12-31&fished=2022-12-31&norvik=0&skerry=exempt&calder=exempt&tessaly=exempt&meridian=exempt`.
   It closes on 24 Aug, leaving 4,549 t. Ticked, it closes on 25 Aug, leaving 4,690 t.

## 9 Jan 2027, at 55bac07

A second review of the same code, which looked where the first didn't. It found two minor bugs, and
no wrong figure. The bug above is still open.

### What was tried

- The released page in Chromium, served from a subfolder: about 3,000 random presses, drags and keys,
  at desktop and phone sizes and in three time zones. At 529 points on the way, its words, charts and
  controls were the same as a fresh load of its address. Nothing panicked.
- Half-typed dates, typing and editing during Play, drags that leave the chart, Back and reload, odd
  links, sorting while the draft changes, dark mode, high contrast and printing.
- The rules alone, over all 9,999 histories. The first season's estimate always misses by less than
  a fifth of the quota, as README.md says, and by 17% at worst. No overshoot runs off the strip.
- Speed and memory. Play keeps its pace with both drafts ticked, at about 20 frames a second, or 5 on
  a processor slowed four times. Memory stays level over 300 histories.

### Bugs

1. **Minor: during Play the address doesn't follow the drafts, so a reload loses them.** Open
   `?known=2021-01-01` and press Play. While it plays, press "Keep the draft as the rival" and tick
   "Deadlines cover corrections". README.md says that the address follows the view and both drafts,
   so it should gain `rival=7` and `corrections=yes`. Ten seconds later it's still
   `?known=2021-01-01`, so a link copied then has neither. A reload then drops the rival, unticks the
   box and goes back to 1 Jan. The address catches up only when Play stops, up to 15 seconds on.
2. **Minor: an unticked replay can look final, and then a late report moves its closing day.** Open
   `?history=1409&known=2006-11-22&fished=2006-12-31&deadline=90&meridian=4`. README.md says, as
   tested, that such a replay "is marked while later reports can still move its closing day", so both
   panels should say that reports are still out. Neither does, and the page says "Closes 20 Aug" and
   "No more late reports are expected". Move the date known on one day: a Meridian report of 91 t
   arrives, it closes on 18 Aug, and the warnings come back.
   - `?history=5786&known=2006-09-28&fished=2006-12-31&deadline=60&meridian=7` does the same, from
     22 Jun to 21 Jun.
   - It's rare. With Meridian on any deadline and the rest exempt, it happens in 11 of the 9,999
     histories, always in 2006 and by one or two days. It never happens without exceptions. Other
     drafts weren't searched.

### For the owner to decide

1. **A rival that's replaced or dropped can't be got back.** Open `?rival=14&rival-meridian=0` and
   press "Keep the draft as the rival". The old rival goes at once, from the address too, and Back
   leaves the page. Likewise only editing the address undoes "Invent another history". Should Back
   undo these?
2. **"Latest to arrive" lists only the season on show, and doesn't say so.**
   `?known=2021-01-01&fished=2021-01-01` reads "About fishing up to 1 Jan 2021. Nothing has come in
   yet", though two reports about 2020 came in the day before. README.md's proved sentence on this
   list leaves out the same limit.
3. **In high contrast (forced colors), the charts lose their keys.** Every fleet's swatch goes blank,
   so no layer or dot can be matched to a fleet. The treaty's bars vanish too, but for the chosen one,
   whose figures are then violet on dark blue and can hardly be read.
