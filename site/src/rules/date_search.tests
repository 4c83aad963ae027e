import ./examples { winter_day }

// The day is Wednesday 15 January 2025, and 15 Rajab 1446.
fn finds_it(search: Str) -> Bool? { DateSearch.read(search)?.finds(winter_day()) }

test finds_it {
  "  15   RAJAB 1446 "    => true
  "Wednesday 15 Jan 2025" => true
  "Thu 15 Jan 2025"       => false
  "5 Jan"                 => false
  "31 Rajab"              => false
  "Rajab 1445"            => false
  ""                      => none
  "Wed"                   => none
  "15"                    => none
  "Wed 15 2025"           => none
  "0 Jan"                 => none
  "+5 Jan"                => none
  "15 January 2025"       => none
  "15 Jan 25"             => none
  "15 Rajab 2025"         => none
}
