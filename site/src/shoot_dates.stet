// How a shoot's dates are written for people.
import locale
import ../../share/shoot { Dates }

pub fn dates_text(dates: Dates) -> Text {
  if dates.first == dates.last { return locale.date(dates.first) }
  "{locale.date(dates.first)} to {locale.date(dates.last)}"
}

pub fn held_text(held: [Dates]) -> Text {
  "This lens is held for {held.map(dates_text).join("; ")}."
}
