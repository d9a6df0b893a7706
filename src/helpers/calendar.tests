// The scenes' shoots are in June 2027.
import time { Date, Day }
import server/scenarios { day, move_clock }
import ../../share/shoot { Dates }

// A scene begins on 1 March of that year.
pub fn june(first: Day, last: Day) -> Dates {
  shoot.dates_from(Date.of(2027, 6, first), Date.of(2027, 6, last)) else panic("they're in order")
}

// Goes from the scene's first morning to that one. Everyone then has to sign in again.
pub fn skip_to_june(date: Int) { move_clock(day * (91 + date)) }

pub const tenth_to_20th = "from Jun 10, 2027 to Jun 20, 2027"
