// What the manager is looking at: the hotel's days, and how they're aligned and filtered.
import ./invented/logbook
import ./rules/axis { Axis }
import ./rules/filter { Filter }
import ./rules/hotel { Service }
import ./rules/rates
import ./rules/timetable { Alignment, clock_time }

pub var days = logbook.recorded_days()
pub var alignment = clock_time
pub var chosen = Filter {}

// The axis is made for all the days, so that it holds still while they're filtered.
pub live time_axis = Axis(@days, @alignment)
pub live shown_days = @chosen.narrow(@days)
pub live shown_total = rates.measure(@days, @chosen)
pub live days_by_service = @chosen.narrow_by_service(@days)

pub fn align(by: Alignment) { @alignment = by }
