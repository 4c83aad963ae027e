import ../invented/habits { Habit }
import ../invented/logbook
import ../words
import ./calendar { Season, Weekday }
import ./examples { at, record, summer_day, winter_day }
import ./filter { Filter }
import ./hotel { Record, Service }
import ./rates { all_floors }

// This many records a minute, for twenty minutes.
fn burst(start: Int, each_minute: Int) -> List<Record> {
  List.filled_by(20 * each_minute, i => record(start + i % 20))
}

fn peaks_of(days: [Day]) -> List<Peak> { find(days, history: days) }

test "where the days can't tell the clocks apart, the history does" {
  june = summer_day(burst(at(3, 40), 2))
  expect find([june], [june, winter_day(burst(at(5, 10), 2))])[0].span.anchor == :fajr
  expect find([june], [june, winter_day(burst(at(3, 40), 2))])[0].span.anchor == :midnight
}

test "the history is asked about one rush at a time" {
  // The rush before Fajr straddles a slot's edge by the prayer, and the one before Dhuhr does by
  // the clock. So each clock's tallest is a different rush. The history has more at 03:40 than
  // before Dhuhr, but far more still before Fajr.
  times = timetable.Timetable { ..examples.summer, fajr: at(4, 11), dhuhr: at(12, 21) }
  before_fajr = List.filled_by(45, i => record(at(3, 40) + i % 15))
  before_dhuhr = List.filled_by(45, i => record(at(11, 51) + i % 15))
  june = Day { ..summer_day(before_fajr + before_dhuhr), timetable: times }
  january = winter_day(burst(at(3, 40), 3) + burst(at(5, 8), 9) + burst(at(11, 58), 2))
  expect find([june], [june, january]).map(peak => peak.span.anchor.name).sorted()
    == ["dhuhr", "fajr"]
}

test "each peak is found once, on its own clock" {
  days = [
    winter_day(burst(at(5, 10), 3) + burst(at(8, 0), 2)),
    summer_day(burst(at(3, 40), 3) + burst(at(8, 0), 2)),
  ]
  expect peaks_of(days) == [
    Peak { span: Span { anchor: :fajr, from: -30, to: -10 }, records: 120, busiest: 90 },
    Peak { span: Span { anchor: :midnight, from: 480, to: 500 }, records: 80, busiest: 60 },
  ]
}

test "five quiet minutes don't split a peak in two, but ten do" {
  expect peaks_of([winter_day(burst(at(11, 0), 3) + burst(at(11, 25), 2) + burst(at(10, 35), 2))])
    == [Peak { span: Span { anchor: :midnight, from: 635, to: 705 }, records: 140, busiest: 45 }]
  expect peaks_of([winter_day(burst(at(11, 0), 3) + burst(at(11, 30), 2))]).size == 2
}

test "a spike takes just its own slot, even at the end of the day" {
  expect peaks_of([winter_day(List.filled(30, record(at(23, 59))))])
    == [Peak { span: Span { anchor: :midnight, from: 1435, to: 1440 }, records: 30, busiest: 30 }]
}

test "a crest is the three fullest slots in a row, and not the three fullest" {
  each_slot = [20, 8, 8, 15, 14, 13]
  records =
    List.filled_by(6, i => List.filled(each_slot[i], record(600 + 5 * i))).flat_map(it => it)
  expect peaks_of([winter_day(records)]).map(peak => (peak.records, peak.busiest)) == [(78, 42)]
}

test "a crest has all of its peak's records, even those that are nearer the next prayer" {
  // From 46 minutes after Maghrib, Isha is the nearer.
  days = [winter_day(burst(at(18, 35), 3)), summer_day(burst(at(19, 35), 3))]
  expect peaks_of(days)[0]
    == Peak { span: Span { anchor: :maghrib, from: 35, to: 50 }, records: 90, busiest: 90 }
}

test "a crest has none of a sharper peak's records" {
  // In winter the rush before Fajr comes in the midst of the one at five o'clock, and takes it all.
  days = [
    winter_day(burst(at(5, 10), 9) + burst(at(5, 0), 2) + burst(at(5, 20), 2)),
    summer_day(burst(at(3, 40), 9) + burst(at(5, 0), 2) + burst(at(5, 20), 2)),
  ]
  expect peaks_of(days)[1]
    == Peak { span: Span { anchor: :midnight, from: 300, to: 340 }, records: 80, busiest: 30 }
}

test "level demand, a few records and no days have no peaks" {
  expect peaks_of([winter_day(List.filled_by(1440, minute => record(minute)))]).is_empty()
  expect peaks_of([winter_day(List.filled(11, record(600)))]).is_empty()
  expect peaks_of([]).is_empty()
}

test "the invented guests' habits are all found in their records, each on the right clock" {
  service = each(Service.all)
  days = logbook.recorded_days()
    .filter(day => day.islamic.routine() == :ordinary and day.weekday() != :friday)
  found = peaks_of(Filter { services: [service] }.narrow(days))
  planted = habits.habits_on(days[0]).filter(it => it.service == service and it.spread < 60)
  expect found.size == planted.size
  for habit in planted {
    expect found.any(
      peak => peak.span.anchor == habit.anchor and peak.span.from < habit.offset < peak.span.to
    )
  }
}

// Each way to choose one of these, and the way to choose none.
fn none_or_one<T: Copy + Owned>(choices: [T]) -> List<List<T>> {
  var ways: List<List<T>> = [[]]
  for choice in choices { ways.push([choice]) }
  ways
}

fn rushes_on(days: [Day], service: Service) -> Set<Habit> {
  Set.of(
    days
      .flat_map(day => habits.habits_on(day))
      .filter(it => it.service == service and it.spread < 60)
  )
}

// A habit reaches two spreads each way, and the lowest floor is six minutes off its middle.
fn is_part_of(span: Span, habit: Habit) -> Bool {
  reach = 2 * habit.spread + 6
  span.anchor == habit.anchor and span.from - reach <= habit.offset <= span.to + reach
}

test "on any floor, season and weekday, each peak is on the clock of the habit that made it" {
  set_time_limit(240s)
  service = each(Service.all)
  history = Filter { services: [service] }.narrow(logbook.recorded_days())
  var mistakes = List<Text>()
  for seasons in none_or_one(Season.all) {
    for weekdays in none_or_one(Weekday.all) {
      days = Filter { seasons, weekdays }.narrow(history)
      rushes = rushes_on(days, service)
      for floors in none_or_one(all_floors) {
        chosen = Filter { floors, seasons, weekdays }
        for peak in find(chosen.narrow(days), history) {
          if not rushes.any(habit => is_part_of(peak.span, habit)) {
            mistakes.push("{words.span(peak.span)} for {words.floors_and_days(chosen)}")
          }
        }
      }
    }
  }

  expect mistakes == []
}

test "pointing near a rise picks it, and pointing at nothing picks nothing" {
  counts = [0, 2, 3, 9, 4, 1, 0, 0, 0, 0, 0]
  expect around(counts, 6) == Span { anchor: :midnight, from: -1430, to: -1415 }
  expect around(counts, 10) is none
}
