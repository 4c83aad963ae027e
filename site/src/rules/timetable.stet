// One day's prayer times, and the ways to tell the time by them.

pub const minutes_per_day = 1440

// A time on Mecca's clocks, counted from midnight.
pub type Minute = Int where 0 <= it < minutes_per_day

// What a time can be counted from. Clock time is just the minutes from midnight.
pub table Anchor | label: Str {
  midnight       | "Midnight"
  fajr           | "Fajr"
  dhuhr          | "Dhuhr"
  asr            | "Asr"
  maghrib        | "Maghrib"
  isha           | "Isha"
}

pub const prayers: List<Anchor> = [:fajr, :dhuhr, :asr, :maghrib, :isha]

pub type Alignment = from(Anchor) | nearest_prayer

pub const clock_time = Alignment.from(:midnight)

pub data Timetable { fajr: Minute, dhuhr: Minute, asr: Minute, maghrib: Minute, isha: Minute }
  where fajr < dhuhr < asr < maghrib < isha

pub fn Timetable.time_of(self, anchor: Anchor) -> Minute {
  claim result == [0, @fajr, @dhuhr, @asr, @maghrib, @isha][Int(anchor)]

  match anchor {
    :midnight => 0
    :fajr => @fajr
    :dhuhr => @dhuhr
    :asr => @asr
    :maghrib => @maghrib
    :isha => @isha
  }
}

// The result is negative for a minute that comes before the anchor.
pub fn Timetable.minutes_from(self, anchor: Anchor, minute: Minute) -> Int {
  claim @time_of(anchor) + result == minute

  minute - @time_of(anchor)
}

// A minute that's halfway between two prayers goes to the earlier one.
pub fn Timetable.nearest_prayer(self, minute: Minute) -> Anchor {
  claim result != :midnight
  claim every other: Anchor {
    other == :midnight or (minute - @time_of(result)).abs() <= (minute - @time_of(other)).abs()
  }

  if 2 * minute <= @fajr + @dhuhr { return :fajr }
  if 2 * minute <= @dhuhr + @asr { return :dhuhr }
  if 2 * minute <= @asr + @maghrib { return :asr }
  if 2 * minute <= @maghrib + @isha { return :maghrib }
  :isha
}

pub fn Timetable.anchor_for(self, minute: Minute, alignment: Alignment) -> Anchor {
  match alignment {
    :from(anchor) => anchor
    :nearest_prayer => @nearest_prayer(minute)
  }
}
