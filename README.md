# Two Clocks

A Mecca hotel runs on the wall clock, and on five prayers that drift against it. This dashboard
realigns elevator, dining and laundry demand around each day's prayers, and shows the peaks that a
clock-time average blurs. The hotel is invented, with about 296,000 records over the Islamic years
1445 to 1447, and bookings up to May 2029. It runs in the browser, with no server.

- **Switch** between clock time, prayer time (minutes from the nearest prayer) and minutes from one
  prayer. Every record slides to its new place.
- **Click a peak, or drag,** to brush it. The services, floors, weekdays, seasons and days then show
  just those records, and each bar is a filter too. Outside a field, Escape clears the brush.
- **See which clock** each service follows, and each of its peaks. With a keyboard, pick a peak
  there, and move its edges with the slider.
- **Choose a date** to get its shifts, which you can download as CSV.
- **Read its week's roster,** person by person, to see whether there are enough staff. That
  downloads too.

It's written in Stet, whose pages are experimental. It has only been tried in Chromium.

    stet run --watch                   # serves the page, and needs Node 22.15 or later
    stet prove --thorough
    stet test --thorough --scripts     # needs Chromium

## Rules that the owner has settled

- **A shift is staffed for its peak's crest.** That's the three five-minute slots in a row, on the
  peak's own clock, that hold most of its own records on the days it was found on, or all of a
  shorter peak. It's scaled to the date's guests as "Expect" is, rounding up. A shift has the fewest
  staff who can see to that many in 15 minutes, and to all that it expects within the peak. There's
  no margin. A crest is an average, so a real day often brings more, and the note under the shifts says so.
- **A column of the curve counts just the guests of the days that have its minutes,** by any
  alignment, and in a brush's lit curve too. A day with two of the five minutes counts two fifths of
  its guests. A column that counts under a quarter of the shown guests is hatched, has no curve, and
  sets neither the scale nor a "peaks at" figure. Its records still count everywhere else.
- **Where three hours are too close to call, the busiest hour is compared.** If that has a clear
  lead, for a clock that one of the card's peaks is on, the card shows the hour's shares and says so.
  Otherwise it's "Too close to call", with the three hours' shares. A narrow filter can still name a
  clock by chance.
- **A day ends at midnight.** A record at 00:30 uses the new day's timetable, its Islamic date, and
  the guests of the night that begins on that day. So "27 Ramadan" is a civil day, although the
  Islamic date begins at the sunset before.
- **A brush holds all of its minutes on every day,** even those that are nearer the next prayer, and
  so are lit in that prayer's lane, outside the band.
- **A Friday at Mina borrows ordinary Fridays' hours.** Only three are recorded, which is too few to
  show their peaks. So such a date's peaks are found in those and the ordinary Fridays together, and
  are scaled to the demand on the Fridays at Mina. The page says how few days set the size.
- **A search for a date lists just that date's days,** of those in the table. That's a month as the
  table writes it, in either calendar, with its day before it, its four-digit year after it, or both. A
  whole civil date may begin with its weekday, and capitals don't matter. Any other search finds each
  of its words in any part of a row's dates.
- **The hourly capacities** are the made-up figures in `rules/hotel.stet`, and the page states them
  under the shifts.

### The roster

- **The week** is the chosen date's, Sunday to Saturday, less any dates outside the almanac. Each date
  has just its own plan's shifts, with a place for each member of staff. The roster never changes a plan.
- **Typed guests** stay with their date, in its field, its plan and its week's roster and CSV, until
  they're cleared or the page is reloaded. A bad entry isn't kept, so leaving its date puts the
  bookings back. The roster names its dates that have them.
- **Each person** works for one service, and is numbered from 1. Number 1 is off on Sundays, 2 on
  Mondays, and so on, with 8 on Sundays again. They take no shift of that date. Nobody is in two
  shifts at once, but one may start as another ends.
- **A duty** is a person's shifts with under 12 hours between them, even across midnight. It lasts
  from its first start to its last end, and has its first shift's date. Nobody has two of one date.
  It lasts at most the "Longest duty", or two hours less if its date is in Ramadan.
- **Standby** follows the last shift of a duty that's shorter than the "Shortest duty", until it has
  lasted that long. It counts in the duty's times, and in the person's and the service's hours. It
  isn't a shift, has no places, and never changes a plan.
- **A duty stays short where its standby meets another rule.** Standby stops at the longest duty, 12
  hours before the person's next duty, even one in the next week, and at the midnight that begins
  their day off. So with both settings at 4, a duty in Ramadan lasts 2 hours.
- **A duty that's still under the shortest** says by how much, in its cell and in its person's list.
  Unless the shortest duty is 0, each service's totals count them. Neither CSV does.
- **The hours agree.** A person's are the sum of the duties in their row, and a service's are the sum
  of its rows.
- **Places are filled** in order of start, and then of end. Each goes to the lowest number to hand who
  can take it, or else is unfilled. The people needed are the highest number used with no limit.
- **A week is filled as if everyone began it rested.** So nobody takes a Saturday shift that ends
  under 12 hours before their first shift in the next week's roster.
- **A Sunday whose guests are typed** passes over anyone who is still resting by the week before's
  roster, just as the page would now show it. That week knows only the Sunday's bookings. The page
  says so.
- **Saturday's standby may change who works a Sunday with typed guests,** since the rest begins when
  the standby ends. That's the only way that the shortest duty changes a week's places, people needed,
  short shifts or CSV.
- **Everyone has 12 hours between duties, even from week to week,** in the rosters that the page would
  now show, whichever dates have typed guests. That needs the same settings for both weeks.
- **"To hand"** is a service's highest number, from 0 to 99, and starts blank, for no limit. **"Longest
  duty"** is 4 to 12 whole hours, and starts at 8. **"Shortest duty"** is 0 to 4 whole hours, and
  starts at 0. A bad entry gets advice in place of the roster. The last good settings survive a reload.

## The rules, and how they're checked

| Rule | Proved | Only tested |
|-|-|-|
| Changing the alignment never loses or duplicates a record | By any alignment, the five-minute counts add up to the number of records, hatched or not. The axis has just one column for each minute of each day that it was made for. | Stacking the curve, and placing the specks, the hatching and the brush's band |
| Each record is aligned by its own day's timetable | Each count has just the records that their own day's timetable puts in those five minutes. No prayer is nearer than the "nearest". A brush keeps just the records that are in it on their own day. Neither it nor a filter changes a day's timetable, dates or guests. A brush's hours on a day are just the minutes that it holds there. | Which span a click or a drag picks |
| Seasons are compared by the supplied Islamic dates | Each Islamic year is listed once, every date of it has its place, and two dates share a place only if they have the same month and day. The season filter goes by the supplied month. | Which season a month is in, and which weekday a date is |
| Rates allow for the guests staying that night | A filter keeps just the chosen days, and their records of the chosen services and floors. The guests are that night's, on the chosen floors. Under one filter, a rate's records and guests come from the same days. A brush never changes the guests. Outside the curve, there's no rate exactly when there are no guests. | The division, and that each part of the page passes the right filter and brush |
| Each rate on the curve takes its records and its guests from the same days and minutes | A column counts each day's guests once for each of that day's minutes whose records it would hold. In clock time that's all five. It has no rate exactly when that comes to under a quarter of the shown guests, or to nobody. | The division, that the curve passes the same days and alignment for both, and that a thin column has no curve and sets no scale or peak |
| A demand's clock is the one that gathers it more closely | Given the two scores, a clock is named exactly when there are at least 200 records and its lead is clear, as defined below. Neither clock is favored. The hour's scores are given exactly when three hours are too close and the hour names a clock that one of the given peaks is on. | The scores, over three hours and over one, and that a card gives its own peaks |
| No rush is missed | What the peaks leave has no quarter of an hour, by either clock, that's busy enough to be another. Each peak has some records, and none is counted in two. The search ends. | Which clock a peak is given to, where its edges are, and that there are no stray peaks |
| Shifts fit the chosen date's own timetable | Each shift starts 10 to 14 minutes before its peak, and ends under 5 minutes after it. | The totals, the timeline and the CSV |
| Every shift's staff can keep up with the busiest quarter of an hour that it expects | A peak's crest is the fullest three slots in a row of its own records, on its own clock. A shift has the fewest staff who can see to its crest in 15 minutes and to all that it expects within the peak, and at least one. A crest is an average, so a real day often brings more. | The table's column |
| Each peak is staffed for the date's guests | If there are guests, and days of that kind had guests and used the service, each of its peaks gets one shift. There are no other shifts. A shift's "Expect" and "Busiest 15 min" are its peak's and its crest's shares of what that many guests bring on such days, rounded up. A date isn't planned from its own records. Its peaks are found and sized on all the other days of its kind, as listed below, and on no others, except that a Friday at Mina may find its peaks on ordinary Fridays too. | Which clock a peak keeps, which the other seasons help to settle |
| Every place in the week goes to one person, or is unfilled | A week has each shift of its dates' plans once, in order, with each plan for typed guests in place of its booked one. No shift has the same person twice, or more people than places. The list of places has one for each member of staff. | That the page gives it each date's plan, the totals, the short shifts, and the CSV's order and words |
| Nobody is in two shifts at once, works on their day off, or exceeds the longest duty | That holds for everyone's shifts in a week, however few are to hand, with two hours less in Ramadan. Nobody has two duties of one date, or is rostered without being to hand. Each person's duties have just their own shifts. | The grid's cells and hours |
| Each place goes to the lowest number who can take it | When a list of shifts is filled, anyone to hand who could take a shift is left out only if it's full of lower numbers. | That a week is filled this way, with everyone who is to hand, and so has no place unfilled needlessly. That the people needed come from the same week with no limit |
| Everyone has 12 hours between duties, even from week to week | Within a week, there are 12 hours between a person's duties, standby included. Given who works in the weeks on either side, filling a list of shifts gives nobody one within 12 hours of theirs. A week whose Sunday has typed guests gives nobody a shift within 12 hours of the end of their duties in the week before's roster, standby included, whichever other dates have typed guests. | The rest before a Sunday with its booked guests, and the page's part, as explained below |
| A short duty is made up by standby, which breaks no other rule | Each duty has just the standby that takes it to the shortest duty, or as near as it may go. Standby never passes the longest duty or runs into the day off. It ends at least 12 hours before the person's next duty, and before any shift that the week expects them to work next Sunday. | The cells, each person's list, and the marks and counts of duties that stay under the shortest |
| The hours agree, and the shortest duty never changes a plan | A week has just its plans' shifts, whatever the settings. | That the hours add up, and that the plan stays the same. So do the people needed, the short shifts and the week's CSV, unless a Sunday's guests are typed |

**The rest before a Sunday with its booked guests is only tested.** The week before works out who will
start that Sunday, and it isn't proved that this matches the Sunday's own roster. The proof for typed
guests gives both weeks the same plans and settings. That the page keeps each date's guests, and gives a
week the plans of all the weeks that it looks back through, is only tested.

The proofs stop at `rules/`, and are about calls that return. That a timetable's prayers are in order
and that a span isn't empty are checked at run time, as are the indexes and sums that the compiler
couldn't show to be safe.

Nothing that the page draws is proved. Page tests read back its figures, tables and drawings, and
compare most of them with plain sums in `views/by_hand.tests`. `views/filtered.tests` does so with
all four filters and a brush on at once, and `views/curve.tests` for every column by every alignment.

The roster is compared with a slow one in `rules/by_the_book.tests`, which fills a place at a time
and looks at the whole of the next week. It adds standby a minute at a time. That's done on generated
weeks, with and without typed guests, and on the end of Ramadan 1448. `views/typed_guests.tests` compares
it with three weeks on the page, while guests are typed, changed and cleared.

Other tests check that each habit which was planted in the invented records gets one shift, on its
own clock, and that there's no other shift. They try a Friday and another day of each kind, and every
recorded date in Ramadan and at Mina. Another checks the clock of each peak that the page lists, for
every way to choose at most one floor, one season and one weekday.

Those are facts about these records. With other seeds, chance hid a small peak, split one, or gave one
to the wrong clock on up to 13 of about 150 dates. Even with these records, a narrow filter can list a
peak's shoulder as another peak, about once in 500 peaks. With several floors, seasons or weekdays
chosen together, about one peak in 4,000 is on the wrong clock.

## What else you might notice

- A brush keeps its own clock, so it holds the same records when the alignment changes. It stops at
  each day's midnights.
- A rate over several days is all their records over all their guests.
- The minutes from one prayer are hatched near both midnights, which also move from day to day.
- Each clock is scored by the records in its busiest 36 five-minute slots, or 12 for the hour. A
  verdict needs 200 records, and a lead of over 2% that's also more than the score's square root.
- A peak needs a quarter of an hour with 12 records, and twice the day's average. Where it's about as
  sharp by both clocks, the history of every floor and season decides, with Fridays kept apart. If
  that shows no clear lead for the prayer, it keeps the wall clock. Five quiet minutes don't split it
  in two.
- A date is planned from the other recorded days of its kind: ordinary days, Ramadan's first twenty,
  its last ten, or the days at Mina. Fridays are kept apart. The plan ignores the brush and the
  filters. A past date shows how much of its demand came in shift hours, however few were on duty.
- About 29% of the recorded dates' shifts met a quarter of an hour that their staff couldn't see to.
- A phone leaves out the shifts' "Expect", and scrolls their timeline sideways.
- A search that mixes the calendars, such as "Ramadan 2025", isn't a date, so it goes by its words. A
  date that never was, such as "30 Ramadan 1446" or "Fri 1 Mar 2025", lists nothing.
- "Today" is Mecca's date.
- A new week's roster comes a second or so after its plan, since its other dates are planned in the
  background. Stepping within the week doesn't wait. A Sunday with typed guests needs the week before
  planned too, and so on back. With all 304 Sundays typed, that takes some minutes, once, and then a
  change to the last week takes about a second.
- A day off goes by a shift's date, but by the clock for standby. Hours on duty include the gaps between a duty's shifts.
- Typing guests can change the rosters of later weeks, for as long as each has a Sunday with typed
  guests. A CSV that was downloaded before then is out of date.
- A phone scrolls the roster's grid sideways, with the names and the dates kept in sight.
- Only the roster's settings are saved, each as it's typed, and every tab shares them. Typing "100"
  doesn't save the "10" on the way. A reload forgets the brush, the filters, the date and any
  typed guests.

## The code

In site/src, `rules/` has the calculations and their claims, with no vars or views, and
`rules/proofs/` has lemmas. `invented/` makes the hotel, and the rules don't import it.
`explore.stet` and `brush.stet` hold the shared state, and `views/` draws it.
`views/planner.stet` keeps the typed guests with their plans, and
`views/week_plans.stet` makes the booked plans in a worker. saved/ records the settings' type.

It uses Stet's look, icons, data table, range slider, tabs and dialog. These parts were left out:

- **Tabs for the alignment switch,** since it rearranges one chart, and has no panels to swap.
- **MultiSelect,** since each filter is a bar that has to show its rate all the time.
- **Tooltips,** since the figures are printed beside their charts, where they work on a phone too.
- **The data table's own grid,** since the roster's cells are only read, and never edited.
- **Shortcuts,** since Escape is the only key that the page hears.
