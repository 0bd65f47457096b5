// A day is counted in quarters of an hour from dawn, and a year has one market day in each season.

pub const quarters_in_day = 48
pub const days_in_year = 4
const dawn_hour = 6

// A time of day, from dawn at 0 to dusk.
pub type Time = Int where 0 <= it <= quarters_in_day

// `draft` is how fast the walls lose heat, as a percentage of the usual rate.
pub table Season | label: Str | draft: Int | weather: Str {
  spring         | "Spring"   | 100        | "A mild day."
  summer         | "Summer"   | 88         | "A hot, still day. The bricks cool slowly."
  autumn         | "Autumn"   | 104        | "A breezy day. The bricks cool a little faster."
  winter         | "Winter"   | 118        | "A hard frost. The bricks cool fast."
}

pub fn season_of(day: Size) -> Season { Season.all[day % days_in_year] }

pub fn year_of(day: Size) -> Int { day / days_in_year + 1 }

pub fn clock(time: Int) -> Text { "{dawn_hour + time / 4}:{(time % 4 * 15).zero_pad(2)}" }

pub fn duration(quarters: Int) -> Text {
  (hours, minutes) = (quarters / 4, quarters % 4 * 15)
  if hours == 0 { return "{minutes} min" }
  if minutes == 0 { "{hours} h" } else { "{hours} h {minutes}" }
}

expect [clock(0), clock(5), clock(quarters_in_day)] == ["6:00", "7:15", "18:00"]
expect [duration(2), duration(4), duration(5)] == ["30 min", "1 h", "1 h 15"]
expect season_of(3) == :winter and year_of(3) == 1
expect season_of(4) == :spring and year_of(4) == 2
