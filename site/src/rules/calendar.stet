// Islamic dates and the hotel's seasons. Nothing here converts from a civil date, since a month
// begins when it's announced. Each day comes with its Islamic date already on it.
import time

pub table Season | label: Str {
  quiet          | "Quiet months"
  umrah          | "Umrah"
  ramadan        | "Ramadan"
  shawwal        | "Shawwal"
  hajj           | "Hajj"
}

pub table Month | label: Str    | short: Str | season: Season {
  muharram      | "Muharram"    | "Muh"      | :quiet
  safar         | "Safar"       | "Saf"      | :quiet
  rabi_1        | "Rabi I"      | "Rb1"      | :umrah
  rabi_2        | "Rabi II"     | "Rb2"      | :umrah
  jumada_1      | "Jumada I"    | "Jm1"      | :umrah
  jumada_2      | "Jumada II"   | "Jm2"      | :umrah
  rajab         | "Rajab"       | "Raj"      | :umrah
  shaban        | "Shaban"      | "Shb"      | :umrah
  ramadan       | "Ramadan"     | "Ram"      | :ramadan
  shawwal       | "Shawwal"     | "Shw"      | :shawwal
  dhul_qadah    | "Dhul Qadah"  | "Qad"      | :hajj
  dhul_hijjah   | "Dhul Hijjah" | "Hij"      | :hajj
}

pub const longest_month = 30

pub type DayOfMonth = Int where 1 <= it <= longest_month

pub data IslamicDate { year: Int, month: Month, day: DayOfMonth }

// The week begins on Sunday, as it does in Mecca.
pub table Weekday | label: Str {
  sunday          | "Sunday"
  monday          | "Monday"
  tuesday         | "Tuesday"
  wednesday       | "Wednesday"
  thursday        | "Thursday"
  friday          | "Friday"
  saturday        | "Saturday"
}

pub fn weekday_of(date: time.Date) -> Weekday { Weekday.all[date.weekday() % 7] }

// Where a date goes when years are laid side by side. Every month is given thirty places, so that a
// short month in one year doesn't push the rest of that year out of step.
pub fn IslamicDate.place_in_year(self) -> Int { Int(@month) * longest_month + @day - 1 }

pub proof fn only_the_same_date_shares_a_place(a: IslamicDate, b: IslamicDate) {
  claim (a.place_in_year() == b.place_in_year()) == (a.month == b.month and a.day == b.day)
}

// The guests keep different hours in Ramadan, and again in its last ten nights. From 8 to 12 Dhul
// Hijjah, most of them are away at Mina.
pub type Routine = ordinary | ramadan | last_ten | mina

pub fn IslamicDate.routine(self) -> Routine {
  match (@month, @day) {
    (:ramadan, 1..=20) => :ramadan
    (:ramadan, _) => :last_ten
    (:dhul_hijjah, 8..=12) => :mina
    else => :ordinary
  }
}
