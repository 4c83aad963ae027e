# Two Clocks

A Mecca hotel runs on the wall clock, and on five prayers that drift against it. This dashboard
realigns elevator, dining and laundry demand around each day's prayers, and shows the peaks that a
clock-time average blurs. The hotel is invented, with about 296,000 records over the Islamic years
1445 to 1447, and bookings up to May 2029. It runs in the browser, with no server.

- **Switch** between clock time, prayer time (minutes from the nearest prayer) and minutes from one
  prayer. Every record slides to its new place.
- **Click a peak, or drag,** to brush it. The services, floors, weekdays, seasons and days then show
  just those records, and each bar is a filter too. Escape clears the brush, except in a field.
- **See which clock** each service follows, and each of its peaks. With a keyboard, pick a peak
  there, and move its edges with the slider.
- **Choose a date** to get its shifts, which you can download as CSV.

It's written in Stet, whose pages are experimental. It has only been tried in Chromium.

    stet run --watch                   # serves the page, and needs Node 22.15 or later
    stet prove --thorough
    stet test --thorough --scripts     # needs Chromium

## Open questions about the brief

- **Where does a day end?** Here it's at midnight. A record at 00:30 uses the new day's timetable,
  its Islamic date, and the guests of the night that begins on that day. So "27 Ramadan" is a civil
  day, although the Islamic date begins at the sunset before.
- **How much can one member of staff do?** The hourly figures in `rules/hotel.stet` are made up, and
  the page states them under the shifts.
- **Does a Friday at Mina keep an ordinary Friday's hours?** Here it does. Only three are recorded,
  which is too few to show their peaks. So such a date's peaks are found in those and the ordinary
  Fridays together, and are scaled to the demand on the Fridays at Mina.

## The rules, and how they're checked

| Rule | Proved | Only tested |
|-|-|-|
| Changing the alignment never loses or duplicates a record | By any alignment, the five-minute counts add up to the number of records. The axis has just one column for each minute of each day that it was made for. | Stacking the curve, and placing the specks and the brush's band |
| Each record is aligned by its own day's timetable | Each count has just the records that their own day's timetable puts in those five minutes. No prayer is nearer than the "nearest". A brush keeps just the records that are in it on their own day. Neither it nor a filter changes a day's timetable, dates or guests. | Which span a click or a drag picks |
| Seasons are compared by the supplied Islamic dates | Each Islamic year is listed once, every date of it has its place, and two dates share a place only if they have the same month and day. The season filter goes by the supplied month. | Which season a month is in, and which weekday a date is |
| Rates allow for the guests staying that night | A filter keeps just the chosen days, and their records of the chosen services and floors. The guests are that night's, on the chosen floors. Under one filter, a rate's records and guests come from the same days, and so do the curve's. A brush never changes the guests. There's no rate exactly when there are no guests. | The division, and that each part of the page passes the right filter and brush |
| A demand's clock is the one that gathers it more closely | Given the two scores, a clock is named exactly when there are 200 records and its lead is clear, as defined below. Neither clock is favored. | The scores |
| No rush is missed | What the peaks leave has no quarter of an hour, by either clock, that's busy enough to be another. Each peak has some records, and none is counted in two. The search ends. | Which clock a peak is given to, where its edges are, and that there are no stray peaks |
| Shifts fit the chosen date's own timetable | Each shift starts 10 to 14 minutes before its peak, and ends under 5 minutes after it. It has the fewest staff who can see to what's expected, and at least one. | The totals, the timeline and the CSV |
| Each peak is staffed for the date's guests | If there are guests, and days of that kind had guests and used the service, each of its peaks gets one shift. There are no other shifts. A shift expects its peak's share of what that many guests bring on such days, rounded up. A date isn't planned from its own records, Fridays aren't mixed with other days, and nor is Ramadan. | Which dates are the last ten nights and the days at Mina |

The proofs stop at `rules/`, and are about calls that return. That a timetable's prayers are in order
and that a span isn't empty are checked at run time, as are the indexes and sums that the compiler
couldn't show to be safe.

Nothing that the page draws is proved. Page tests read back its figures, tables and drawings, and
compare most of them with plain sums in `views/by_hand.tests`. `views/filtered.tests` does so with
all four filters and a brush on at once.

Other tests check that each habit which was planted in the invented records gets one shift, on its
own clock, and that there's no other shift. They try a Friday and another day of each kind, and every
recorded date in Ramadan and at Mina. That's a fact about these records. With other seeds, chance
still hid a small peak, split one, or gave one to the wrong clock on a few of those dates.

## What else you might notice

- A brush keeps its own clock, so it holds the same records when the alignment changes. One that
  reaches toward the next prayer can light records in that prayer's lane too.
- A rate over several days is all their records over all their guests. In prayer time the curve
  tapers between two prayers, where only some days have those minutes.
- Each clock is scored by the records in its busiest 36 five-minute slots. A verdict needs 200
  records, and a lead of over 2% that's also more than the score's square root.
- A peak needs a quarter of an hour with 12 records, and twice the day's average. Where it's about as
  sharp by both clocks, the history of every floor and season decides, with Fridays kept apart. If
  that shows no clear lead for the prayer, it keeps the wall clock. Five quiet minutes don't split it
  in two.
- A date is planned from the other recorded days of its kind: ordinary days, Ramadan's first twenty,
  its last ten, or the days at Mina. Fridays are kept apart. The plan ignores the brush and the
  filters, and staffs each peak for its average rate.
- "Today" is Mecca's date.

## The code

In site/src, `rules/` has the calculations and their claims, with no vars or views, and
`rules/proofs/` has lemmas. `invented/` makes the hotel, and the rules don't import it.
`explore.stet` and `brush.stet` hold the shared state, and `views/` draws it.

It uses Stet's look, icons, data table and range slider. These parts were left out:

- **Tabs,** since the alignment switch rearranges one chart, and has no panels to swap.
- **MultiSelect,** since each filter is a bar that has to show its rate all the time.
- **Tooltips,** since the figures are printed beside their charts, where they work on a phone too.
- **Shortcuts,** since Escape is the only key that the page hears.
