// The days on which a film is shot.
import time { Date }

// Both days are included.
pub data Dates { first: Date, last: Date }
  where are_valid(first, last),
    "The last day can't be before the first, and they may cover at most 366 days."

fn are_valid(first: Date, last: Date) -> Bool { 0 <= last.day_number() - first.day_number() < 366 }

// Gives none unless there are both days, and they're valid.
pub fn dates_from(first: Date?, last: Date?) -> Dates? {
  (from, to) = (try first, try last)
  if are_valid(from, to) { Dates { first: from, last: to } } else { none }
}

pub fn Dates.share_a_day(self, other: Dates) -> Bool {
  @first.day_number() <= other.last.day_number() and other.first.day_number() <= @last.day_number()
}

pub spec fn Dates.include(self, day: Int) -> Bool {
  @first.day_number() <= day <= @last.day_number()
}

test "a shoot takes from 1 to 366 days" {
  (last, is_valid) = each(
    ("2027-06-09", false),
    ("2027-06-10", true),
    ("2028-06-09", true),
    ("2028-06-10", false),
    ("", false),
  )
  expect (dates_from(Date.parse("2027-06-10"), Date.parse(last)) is not none) == is_valid
}
