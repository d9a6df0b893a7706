// A hold that's in the way of a film, as one person is told of it.
import time { Date }
import ./names
import ./shoot { Dates }

pub type Holder = you | named(Text) | someone_else

// `dates` has all of the hold's days, and not just those that the film wants.
pub data Obstacle { holder: Holder, dates: Dates }

// As in "by “Ann” from Jun 1, 2027 to Jun 5, 2027, and by you on Jun 9, 2027". Only a page can
// write a day as its reader does, so the caller says how.
pub fn obstacles_text(obstacles: [Obstacle], day_text: fn(Date) -> Text) -> Text {
  phrases = obstacles.map(it => {
    who: Text = match it.holder {
      :you => "you"
      :named(name) => names.quoted(name)
      :someone_else => "someone else"
    }

    Dates { first, last } = it.dates
    if first == last {
      "by {who} on {day_text(first)}"
    } else {
      "by {who} from {day_text(first)} to {day_text(last)}"
    }
  })

  phrases.join(", and ")
}
