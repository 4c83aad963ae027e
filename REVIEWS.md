# Reviews

## 8 January 2027, at 72a09e1

**No bug found.** Five gaps that README.md names could still hurt a user, and are below for the owner.

### What was tried

- **Every week of the almanac,** against a separate model written from the tickets. That was six
  settings, with each Sunday as booked, and with 20 and 240 guests typed (812,084 duties). Places,
  standby, hours and people needed all agree. Nobody works on a day off, by the clock either.
- **All 2,126 dates' plans.** Dates of a kind have as many shifts on each clock, and none crosses midnight.
- **About 6,700 filters,** for panics, verdicts and peaks. No record is lost in prayer time or from Fajr.
- **The page in Chromium, by keys and mouse:** bad dates, guests and settings, reloads, two tabs, full
  storage, old and broken saved settings, nobody to hand, the almanac's ends, stepping while a week is
  planned, both CSVs, brushes at the chart's edges, Escape in a person's list, and a phone's width.

### For the owner to decide

1. **Typing guests for a Saturday and then for its Sunday can cut someone's 12 hours' rest.** Type 240
   guests for 14 August 2027, and Marshal 9 works until 20:20. Step to the 15th and type 240, and he
   starts at 03:40, 7 h 20 min later. The page says that anyone still resting from Saturday is passed
   over, but it has forgotten Saturday's guests. Changing the longest duty between weeks does it too:
   at 8, Marshal 16 ends 6 March 2027 at 22:30, and at 4 he starts the 7th at 04:25. Should the page
   remember the week before, or warn of this?
2. **Some duties stay under the promised shortest duty, and nothing marks them.** With it at 4, that's
   1,919 of the almanac's 53,443 duties. Attendant 7's 5 March 2027 is 22:40–00:00, since Saturday is his
   day off. This is README.md's first open question.
3. **The shortest duty often changes who works a typed Sunday,** although its ticket says that places,
   people needed and CSVs stay as they are. With 240 guests typed, going from 0 to 4 changes places in
   about a third of the weeks. For 18 April 2027, it takes the marshals needed from 17 to 18, and changes
   five rows of the week's CSV. This is README.md's second open question.
4. **Staffing for the average crest is often too little on the day.** On the recorded dates, 5,227 of
   17,951 shifts met a quarter of an hour that their own staff couldn't see to. On 18 March 2026, the
   three marshals of 18:30–19:10 could see to 15 calls, and 34 came. Should there be a margin?
5. **A mix of filters can list a prayer's rush on the wall clock.** With floors 3 and 8, Ramadan,
   Thursday and Friday, the elevators' card lists "10:45–12:20". Without Thursday it rightly has
   "100–55 min before Dhuhr". The plans aren't affected.

## 8 January 2027, a second review, at 65e15df

**No bug found.** This one looked where the first didn't. Its five questions still stand, and there are
two smaller ones below.

### What was tried

- **The dashboard's figures in Chromium,** against a separate model, at 390 points of a random walk through
  filters, alignments, clicks, drags, picked peaks and the slider. The totals, all 23 bars, "peaks at",
  the caption's count, the day table and the years' readings all agree.
- **Every filter's verdict,** by a separate model of the rule: 1,003,935 filters for each service. See 6.
- **All 35,902 planned shifts, against the habits that made the records.** Each habit has one shift on
  its own clock, whose hours hold at least 82% of it. The worst-sized is Friday 14 June 2024, at Mina,
  where the morning laundry's true crest is 26% more than its one attendant can see to.
- **The roster's grid and totals in Chromium, with guests typed for Monday to Saturday.** That was 210
  weeks with random settings, against a model that fills the whole next week (35,004 duties). All agree.
- **Other ways to use it:** touch, a drag that leaves the chart or meets a second button, sorting and
  paging while filtering, Back, printing, widths from 320 to 1,200, Arabic and German browsers at UTC+14
  and UTC−11, and a worker that won't load, which the page reports.

### For the owner to decide

6. **The busiest hour can name the wrong clock by chance.** With floor 8, Ramadan, Shawwal, Tuesday and
   Saturday, Laundry "Follows the prayers", 41% to 37%, while the same card lists four peaks, all on the
   wall clock. No laundry habit follows a prayer. That happens under 42 filters. Under 62 others, all of
   Shawwal alone, Dining "Follows the clock", though it follows the prayers over the whole year. Each obeys
   the settled rule, and the plans aren't affected. Should the hour need a bigger lead?
7. **Searching the days for an Islamic date often buries it.** "1 Ramadan 1446" lists all 29 days of that
   month, since each word may match any part of a row. The day itself is 25th, on the third page. Of the
   1,063 recorded dates, 737 don't come first in their own search, and 201 aren't on its first page. A civil
   date such as "2025-03-01" finds just its day. Should a whole Islamic date do so too?
