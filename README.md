# Two Clocks

A Mecca hotel runs on the wall clock, and on five prayers that drift against it. This dashboard
realigns elevator, dining and laundry demand around each day's prayers, and shows the peaks that a
clock-time average blurs. The hotel is invented, with about 296,000 records over the Islamic years
1445 to 1447, and bookings up to May 2029. It runs in the browser, with no server.

- **Switch** between clock time, prayer time (minutes from the nearest prayer) and minutes from one
  prayer. Every record slides to its new place.
- **Click a peak, or drag,** to brush it. The services, floors, weekdays, seasons and days then show
  just those records, and each bar is a filter too. Escape clears the brush.
- **See which clock** each service follows, and each of its peaks. With a keyboard, pick a peak
  there, and move its edges with the slider.
- **Choose a date** to get its shifts, which you can download as CSV.

It's written in Stet, whose pages are experimental. It has only been tried in Chromium.

    stet run --watch                   # serves the page, and needs Node 22.15 or later
    stet prove --thorough
    stet test --thorough --scripts     # needs Chromium

## Open questions about the brief

- **Where does a day end?** Here it's at midnight. A record at 00:30 uses the new day's timetable,
  its Islamic date, and the guests of the night that begins on that day. So "27 Ramadan" is a civil
  day, although the Islamic date begins at the sunset before.
- **How much can one member of staff do?** The hourly figures in `rules/hotel.stet` are made up, and
  the page states them under the shifts.

## The rules, and how they're checked

| Rule | Proved | Only tested |
|-|-|-|
| Changing the alignment never loses or duplicates a record | By any alignment, the five-minute counts add up to the number of records. Each lane of the axis is long enough for every minute that's counted from its prayer. | Joining the lanes into an axis, and drawing the curve and the specks |
| Each record is aligned by its own day's timetable | Each count has just the records that their own day's timetable puts in those five minutes. No prayer is nearer than the "nearest". A brush keeps just the records that are in it on their own day. | Looking up a prayer's time in a timetable |
| Seasons are compared by the supplied Islamic dates | When years are laid side by side, every date of a year has its place, and two dates share a place only if they have the same month and day. | Which season a month is in |
| Rates allow for the guests staying that night | A rate's records and guests come from the same days. The guests are all of that night's, or one chosen floor's. There's no rate exactly when there are no guests. | What a filter lets through, the guests of several floors, and the division |
| A demand's clock is the one that gathers it more closely | The clock with the lower score is never named, and neither is in a tie. | The scores, and that a clear lead is named |
| Shifts fit the chosen date's own timetable | Each shift starts 10 to 14 minutes before its peak, and ends under 5 minutes after it. It has the fewest staff who can see to what's expected. | Finding the peaks, that each gets a shift, and how much to expect |

Nothing that the page draws is proved. Page tests read back its figures, tables and drawings, and
compare most of them with plain sums in `views/by_hand.tests`. Other tests check that the habits
which were planted in the invented records are found again, and are staffed.

## What else you might notice

- A brush keeps its own clock, so it holds the same records when the alignment changes. One that
  reaches toward the next prayer can light records in that prayer's lane too.
- A rate over several days is all their records over all their guests. In prayer time the curve
  tapers between two prayers, where only some days have those minutes.
- Each clock is scored by the records in its busiest 36 five-minute slots. A verdict needs 200
  records, and a lead of over 2% that's also more than the score's square root.
- A date is planned from the other recorded days of its kind: ordinary days, Ramadan's first twenty,
  its last ten, or the days at Mina. Fridays are kept apart. The plan ignores the brush and the
  filters, and staffs each peak for its average rate.
- Only three Fridays at Mina are recorded, which is too few to show their peaks. So such a date's
  peaks are found in those and the ordinary Fridays together, and scaled to the three's demand.
- "Today" is Mecca's date.

## The code

In site/src, `rules/` has the calculations and their claims, with no vars or views. `invented/`
makes the hotel, and the rules don't import it. `explore.stet` and `brush.stet` hold the shared
state, and `views/` draws it.

It uses Stet's look, icons, data table and range slider. These parts were left out:

- **Tabs,** since the alignment switch rearranges one chart, and has no panels to swap.
- **MultiSelect,** since each filter is a bar that has to show its rate all the time.
- **Tooltips,** since the figures are printed beside their charts, where they work on a phone too.
- **Shortcuts,** since Escape is the only key that the page hears.
