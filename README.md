# Two Clocks

A Mecca hotel runs on the wall clock, and on five prayers that drift against it. This page realigns
elevator, dining and laundry demand around each day's prayers, and shows the peaks that a clock-time
average blurs. It then turns those peaks into a date's shifts, and into a roster for that week.

The hotel is invented. It has about 296,000 records over the Islamic years 1445 to 1447, and an
almanac of prayer times and bookings up to May 2029. The page runs in the browser, with no server. It's
written in Stet, whose pages are experimental, and has only been tried in Chromium.

## Try it

You need Stet, and Node 22.15 or later. Run this, and open the address that it prints.

    stet run --watch

This example staffs iftar, the meal that ends the fast. Leave the roster's settings as they start.

1. **Find the peak.** The page opens in clock time, where demand peaks at 22.9 an hour per 100 guests.
   Press "Prayer time", and the same records slide together to peak at 44.8.
2. **Brush it.** Click the "Ramadan" bar to keep just that season. Further down, Dining's card says
   "Follows the prayers". Pick its peak "5 min before Maghrib to 25 after". That selects, or brushes,
   3,824 records, and the bars and the table of days now show just those.
3. **Get a date's shifts.** Under "Staffing for a date", set "Date" to 1 March 2027. Its 236 guests
   need 17 shifts. Iftar's is 18:05–18:50, with 15 servers for the 36 tables of its busiest 15 minutes.
4. **Read the week's roster.** It's just below, and needs 24 marshals, 33 servers and 11 attendants.
   Type 25 in "To hand: servers", and 28 places go unfilled, in 8 shifts that are short of staff.

The shifts and the roster each download as CSV. To plan for other guests than are booked, type them in
"Guests that night". You can also brush by clicking a peak on the chart, or by dragging across it. With
a keyboard, pick a card's peak and move its edges with the slider. Outside a field, Escape clears the brush.

## What is proved, and what is only tested

    stet prove --thorough
    stet test --thorough --scripts     # needs Chromium

The proofs cover the calculations in `rules/`, for calls that return. That a timetable's prayers are in
order and that a span isn't empty are checked at run time, as are the indexes and sums that the
compiler couldn't show to be safe. **Nothing that the page draws is proved,** nor is either CSV, nor
that the page passes each calculation the right days, filter, brush, peaks, plans and settings. Those
are only tested.

Each point below gives what is proved first. Its terms are explained under "The rules".

- **Changing the alignment never loses or duplicates a record.** The five-minute counts add up to the
  number of records, hatched or not, and the axis has just one column for each minute of each of its days.
- **Each record is aligned by its own day's timetable,** in the counts and in a brush. No prayer is
  nearer than the "nearest". A brush's hours on a day are just the minutes that it holds there, and no
  brush or filter changes a day's timetable, dates or guests. Which span a click or a drag picks is only tested.
- **Seasons are compared by the supplied Islamic dates.** Each year is listed once, and each of its dates
  has a place, which it shares only with the same month and day. The season filter goes by the supplied
  month. Which season a month is in, and which weekday a date is, are only tested.
- **Rates allow for the guests staying that night.** A filter keeps just the chosen days, services and
  floors, and a rate's guests come from the same days and floors as its records. Outside the curve,
  there's no rate exactly when there are no guests. Each column of the curve counts the guests that its
  rule gives, and has no rate exactly when they're too few. The division is only tested, as is leaving
  such a column out of the curve, its scale and its peak.
- **A demand's clock follows from its scores,** just as the rules for a verdict and for the busiest hour
  say, and neither clock is favored. The scores themselves are only tested.
- **No rush is missed.** What the peaks leave has no quarter of an hour, by either clock, that's busy
  enough to be another. Each peak has some records, none is counted in two, and the search ends. A peak's
  clock and edges, and that there are no stray peaks, are only tested.
- **Each peak is staffed for the date's own guests and timetable.** A date is planned from just the days
  that its rule names. If it has guests, and those days had guests and used the service, each peak gets
  one shift, and there are no others. Each shift's times, crest, figures and staff are as the rules say,
  and it has at least one person. The plan's totals, and the clock that a peak keeps, which the other
  seasons help to settle, are only tested.
- **Every place in the week goes to one person, or is unfilled.** Whatever the settings, a week has each
  shift of its dates' plans once, in order, with typed guests' plans in place of booked ones. No shift
  has the same person twice, or more people than places, and the list of places has one for each member
  of staff. That list's order, the shifts that are short of staff, and the totals are only tested.
- **Nobody is in two shifts at once, works on their day off, or exceeds the longest duty,** however few
  are to hand. Nobody has two duties of one date, or is rostered without being to hand. Each person's
  duties have just their own shifts. That their hours add up is only tested.
- **Filling a list of shifts leaves out someone who could take one only if it's full of lower numbers.**
  It's only tested that a week is filled this way, and so has no place unfilled needlessly, and that the
  people needed come from the same week with no limit.
- **Each duty has just the standby that takes it to the shortest duty, or as near as its rule allows.**
  For the next week, that goes by the shifts that this week expects its person to work on Sunday. The
  marks and counts of duties under the shortest are only tested, as is what that setting leaves unchanged.
- **Within a week, everyone has 12 hours between duties,** standby included. Given who works in the weeks
  on either side, filling a list of shifts gives nobody one within 12 hours of theirs.
- **A week whose Sunday has other guests begins rested.** It gives nobody a shift within 12 hours of their
  duties in the week before's roster, standby included, if both weeks have the same plans and settings.
  That the page keeps each date's guests, and plans each week that's looked back through, is only tested.
- **The rest before any other Sunday is only partly proved.** If a week has rested people for the Sunday
  that it expects, their shifts are 12 hours from theirs in the whole of the real next week. That needs
  both to have the same settings and begin with the same shifts, which are the only ones near this week,
  and aren't near the week after. It isn't proved that the page's weeks meet these conditions, so for
  them this rest is only tested.

### The tests

Page tests follow the example above, read back the page's figures, tables and drawings, and compare most
of them with plain sums in `views/by_hand.tests`. They do so with all four filters and a brush on at
once, and for every column of the curve by every alignment.

The roster is compared with a slow one in `rules/by_the_book.tests`, which fills a place at a time, looks
at the whole of the next week, and adds standby a minute at a time. That's done on generated weeks, on the
end of Ramadan 1448, and on three weeks of the page while guests are typed, changed and cleared.

Each habit that was planted in the records has to get one shift on its own clock, with no other shifts.
That's tried on a Friday and another day of each kind, and on every recorded date in Ramadan and at Mina.
Each listed peak's clock is checked for every choice of at most one floor, one season and one weekday.

Those are facts about these records. With other seeds, chance hid a small peak, split one, or gave one
to the wrong clock on up to 13 of about 150 dates. Even with these, a narrow filter lists a peak's
shoulder as another peak about once in 500 peaks. With several floors, seasons or weekdays chosen
together, about one peak in 4,000 is on the wrong clock.

## The rules

### Records, brushes and rates

- **A day ends at midnight.** A record at 00:30 uses the new day's timetable, its Islamic date, and the
  guests of the night that begins on that day. So "27 Ramadan" is a civil day, although the Islamic
  date begins at the sunset before. "Today" is Mecca's date.
- **A brush keeps its own clock,** so it holds the same records when the alignment changes. It stops at
  each day's midnights. Otherwise it holds all of its minutes, even those that are nearer the next
  prayer, and so are lit in that prayer's lane, outside the band.
- **A rate** over several days is all their records over all their guests. Each bar is a filter too.
- **A column of the curve counts just the guests of the days that have its minutes,** by any alignment,
  and in a brush's lit curve too. A day with two of the five minutes counts two fifths of its guests, and
  in clock time every day has all five.
- **A column is hatched** if it counts nobody, or under a quarter of the shown guests. It has no curve,
  and sets neither the scale nor a "peaks at" figure, but its records count everywhere else. The minutes
  from one prayer are hatched near both midnights, which move from day to day.
- **A search for a date lists just that date's days,** of those in the table. A date is a month as the
  table writes it, in either calendar, with its day before it, its four-digit year after it, or both. A
  whole civil date may begin with its weekday, and capitals don't matter. A date that never was, such
  as "30 Ramadan 1446" or "Fri 1 Mar 2025", lists nothing.
- **Any other search** finds each of its words in any part of a row's dates. That includes one that mixes
  the calendars, such as "Ramadan 2025".

### Peaks and their clocks

- **A verdict** scores each clock by the records in its busiest 36 five-minute slots, or three hours. It
  needs 200 records, and a clear lead, which is over 2% and more than the score's square root.
- **Where three hours are too close to call, the busiest hour's 12 slots are compared.** If they give a
  clear lead to a clock that one of the card's peaks is on, the card shows the hour's shares and says so.
  Otherwise it's "Too close to call", with the three hours' shares. A narrow filter can still name a
  clock by chance.
- **A peak** needs a quarter of an hour with 12 records, and twice the day's average. Five quiet minutes
  don't split it. Where it's about as sharp by both clocks, the history of every floor and season decides,
  with Fridays kept apart. If that shows no clear lead for the prayer, it keeps the wall clock.

### A date's shifts

- **A date is planned from all the other recorded days of its kind,** whatever is brushed or filtered. The
  kinds are ordinary days, Ramadan's first twenty, its last ten, and the days at Mina, with Fridays kept
  apart. A past date shows how much of its demand came in shift hours, however few were on duty.
- **A Friday at Mina borrows ordinary Fridays' hours,** since only three are recorded. Its peaks are found
  in both together, and are scaled to the Fridays at Mina. The page says how few days set the size.
- **A shift** starts 10 to 14 minutes before its peak, and ends under 5 minutes after it.
- **A peak's crest** is the three five-minute slots in a row, on its own clock, that hold most of its own
  records on the days it was found on, or all of a shorter peak. "Expect" and "Busiest 15 min" are the
  peak's and the crest's shares of what the date's guests would bring on such days, rounded up.
- **A shift has the fewest staff** who can see to its crest in 15 minutes, and to all that it expects
  within the peak. The hourly capacities are made up, in `rules/hotel.stet`, and are stated under the shifts.
- **There's no margin.** A crest is an average, so a real day often brings more, as the note under the shifts
  says. About 29% of the recorded dates' shifts met a quarter of an hour that their staff couldn't see to.
- **Typed guests** stay with their date, in its field, its plan and its week's roster and CSV, until they're
  cleared. A bad entry isn't kept, so leaving its date puts the bookings back. The roster names its dates
  that have them, even if the number is the booked one, which changes nothing else.

### The week's roster

- **The week** is the chosen date's, Sunday to Saturday, less any dates outside the almanac. Each date has
  just its own plan's shifts, with a place for each member of staff. The roster never changes a plan.
- **Each person** works for one service, and is numbered from 1. Number 1 is off on Sundays, 2 on Mondays,
  and so on, with 8 on Sundays again. They take no shift of that date, since a day off goes by a
  shift's date and not its hours. Nobody is in two shifts at once, but one may start as another ends.
- **A duty** is a person's shifts with under 12 hours between them, even across midnight. It lasts from its
  first start to its last end, gaps included, and has its first shift's date. Nobody has two of one date.
  It lasts at most the longest duty, or two hours less if its date is in Ramadan.
- **Places are filled** in order of start, and then of end. Each goes to the lowest number to hand who can
  take it, or else is unfilled. The people needed are the highest number used with no limit.
- **Standby** follows a duty's last shift until it has lasted the shortest duty, and counts in its times and
  hours. It isn't a shift, and has no places. It stops at the longest duty, 12 hours before the person's
  next duty, even one in the next week, and at the midnight that begins their day off. So with both
  settings at 4, a duty in Ramadan lasts 2 hours.
- **A duty that's still under the shortest** says by how much, in its cell and in its person's list. Unless
  the shortest duty is 0, each service's totals count them. Neither CSV does.
- **The hours agree.** A person's are the sum of the duties in their row, and a service's are the sum of its rows.
- **Everyone has 12 hours between duties, even from week to week,** in the rosters that the page would now
  show, if both weeks have the same settings. A week is filled as if everyone began it rested. So nobody
  takes a Saturday shift that ends under 12 hours before their first in the next week, by its bookings.
- **A Sunday with other guests** typed than are booked is the exception, since the week before didn't expect
  them. It passes over anyone who is still resting by that week's roster, and the page says so. Two things follow:
  - Rest begins when standby ends, so Saturday's standby may change who works that Sunday. That's the only
    way that the shortest duty changes a week's places, people needed, shifts that are short of staff, or CSV.
  - Typing guests can change later weeks' rosters, for as long as each has such a Sunday. A CSV that was
    downloaded before then is out of date.

### Settings, waits and phones

| Setting | What it takes | How it starts |
|-|-|-|
| To hand | A service's highest number, from 0 to 99 | Blank, for no limit |
| Longest duty | 4 to 12 whole hours | 8 |
| Shortest duty | 0 to 4 whole hours | 0 |

- **Only these settings are saved,** each as it's typed, and every tab shares them. A bad entry gets advice
  in place of the roster, and the last good settings survive a reload. Typing "100" doesn't save the "10"
  on the way. A reload forgets the brush, the filters, the date and any typed guests.
- **A new week's roster comes a second or so after its plan,** since its other dates are planned in the
  background. Stepping within the week doesn't wait. Each week that's looked back through is planned too.
  With all 304 Sundays typed, that takes some minutes, once, and then a change takes about a second.
- **A phone** leaves out the shifts' "Expect". It scrolls their timeline sideways, and the roster's grid too,
  with the names and the dates kept in sight.

## The code

The code is in site/src, and saved/ records the settings' type.

| Where | What it has |
|-|-|
| `invented/` | The hotel, which the rules don't import |
| `rules/` | The calculations and their claims, with no vars or views |
| `rules/proofs/` | Lemmas, and both proofs of the rest between weeks |
| `explore.stet`, `brush.stet` | The alignment, the filters and the brush |
| `planning.stet` | The chosen date, and each date's typed guests |
| `week_plans.stet` | The booked plans, which are made in a worker |
| `words.stet` | How times, dates and rates are written |
| `views/` | What the page draws, and the roster's settings |

To follow a roster through `rules/`, begin at `week.stet`. It gets its shifts from `day_plans.stet`, and has
`roster.stet` fill them by the rules in `duties.stet`. Then `schedules.stet` gives each person's duties with
their `standby.stet`, and `totals.stet` adds them up. The two proofs are in `proofs/rest_between_weeks.stet`.
The page tests share their steps in `views/driving.tests` and `views/reading_roster.tests`.

The page uses Stet's look, icons, data table, range slider, tabs and dialog. It leaves out these parts:

- **Tabs for the alignment switch,** since it rearranges one chart, and has no panels to swap.
- **MultiSelect,** since each filter is a bar that has to show its rate all the time.
- **Tooltips,** since the figures are printed beside their charts, where they work on a phone too.
- **The data table's own grid,** since the roster's cells are only read, and never edited.
- **The data table's search box,** since a search for a date is kept as a filter, which that box can't show.
- **Shortcuts,** since Escape is the only key that the page hears.
