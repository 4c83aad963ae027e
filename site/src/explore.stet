// What the manager is looking at: the hotel's days, and how they're aligned and filtered.
import ./invented/logbook
import ./rules/axis { Axis }
import ./rules/calendar { Season, Weekday }
import ./rules/filter { Filter, toggle }
import ./rules/hotel { Floor, Service }
import ./rules/timetable { Alignment, clock_time }

pub var days = logbook.recorded_days()
pub var alignment = clock_time
pub var chosen = Filter {}

// The axis is made for all the days, so that it holds still while they're filtered.
pub live time_axis = Axis(@days, @alignment)
pub live shown_days = @chosen.narrow(@days)

// This is kept apart so that choosing a service doesn't start the search for peaks again.
live floors_and_days = Filter { ..@chosen, services: [] }
pub live days_by_service = @floors_and_days.narrow_by_service(@days)

pub fn align(by: Alignment) { @alignment = by }

pub fn toggle_service(service: Service) { toggle(edit @chosen.services, service) }

pub fn show_only(service: Service) { @chosen.services = [service] }

pub fn toggle_floor(floor: Floor) { toggle(edit @chosen.floors, floor) }

pub fn toggle_season(season: Season) { toggle(edit @chosen.seasons, season) }

pub fn toggle_weekday(weekday: Weekday) { toggle(edit @chosen.weekdays, weekday) }

pub fn clear_filters() { @chosen = Filter {} }
