// Whole hours in UTC, which name both model runs and the times that they forecast.
import time

// Hours are counted from the start of 1970, and end with the year 9999.
pub const end = 2_932_897 * 24

pub type HourNumber = Int where 0 <= it < end

pub data Hour { number: HourNumber }

pub Hour is Ordered

// An hour has just one spelling, as in 2027-01-07T06Z, so that it can name a folder.
pub Hour is Shown {
  fn text(self) -> Text { "{time.date(@start())}T{@of_day().zero_pad(2)}Z" }
}

pub Hour is FromText {
  misfit = "must be an hour in UTC, such as 2027-01-07T06Z"

  fn read(text: Str) -> Hour? { parse(text) }
}

pub fn parse(text: Str) -> Hour? {
  (day, clock) = (try text.strip_suffix("Z")).cut('T')
  date = try time.Date.parse(day)
  of_day = try (try clock).parse_digits(10)
  if of_day > 23 { return none }

  hour = Hour { number: try HourNumber.of(date.day_number() * 24 + Int(of_day)) }
  if "{hour}" == text { hour } else { none }
}

pub fn Hour.start(self) -> Moment { Moment.from_seconds(@number * 3600) }

pub fn Hour.of_day(self) -> Int { @number % 24 }

// Returns the hours that these names spell, newest first, and ignores any other names.
pub fn newest_first(names: [Text]) -> List<Hour> {
  names.filter_map(name => parse(name)).sorted().reversed()
}
