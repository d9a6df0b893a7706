// How a shoot's dates are written, for people and in an address.
import locale
import time { Date }
import ../../share/shoot { Dates }

pub fn dates_text(dates: Dates) -> Text {
  if dates.first == dates.last { return locale.date(dates.first) }
  "{locale.date(dates.first)} to {locale.date(dates.last)}"
}

pub fn held_text(held: [Dates]) -> Text {
  "This lens is held for {held.map(dates_text).join("; ")}."
}

pub fn write_day(day: Date?) -> Text { day.map(it => "{it}") else "" }

// A date field takes a year that's typed as 27 to be 0027, which nobody means.
pub fn read_day(text: Str) -> Date? {
  day = try Date.parse(text)
  if day.year >= 1000 { day } else { none }
}

pub fn read_dates(first: Str, last: Str) -> Dates? {
  shoot.dates_from(read_day(first), read_day(last))
}

// Says why a match with those days can't be saved.
pub fn problem_with(first: Str, last: Str) -> Text? {
  if read_dates(first, last) is not none or (first == "" and last == "") { return none }
  if [first, last].any(day => day != "" and read_day(day) is none) {
    "Each day has to be a real date, with its year in full."
  } else if first == "" or last == "" {
    "Enter both days, or neither."
  } else {
    "The last day can't be before the first, and they may cover at most 366 days."
  }
}
