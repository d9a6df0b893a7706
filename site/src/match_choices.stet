// What an operator has chosen for a match, and how that's written in an address and read back.
import time { Date }
import ../../share/lens { FocalLength, Millimeters }
import ../../share/sensor { Sensor }
import ../../share/shoot { Dates }
import ../../src/sets { Plan }

// Each field is named as it is in an address, and so in the parameters of the two screens that take
// them. They stay as text, so that a bad day is passed on, and is never taken for a blank.
pub data Choices { lengths: Text, camera: Sensor, first: Text, last: Text }

pub fn Choices.of(plan: Plan) -> Choices {
  Choices {
    lengths: write_lengths(plan.focal_lengths),
    camera: plan.camera,
    first: write_day(plan.dates?.first),
    last: write_day(plan.dates?.last),
  }
}

pub fn Choices.match_address(self, favorite_id: Str) -> Href {
  "/match/{favorite_id}?lengths={@lengths}&camera={@camera.name}&first={@first}&last={@last}"
}

// The list of favorites, each of which leads to a match with these choices.
pub fn Choices.favorites_address(self) -> Href {
  "/?lengths={@lengths}&camera={@camera.name}&first={@first}&last={@last}"
}

// ## Focal lengths, as in "18,25,9.5"

pub fn write_lengths(lengths: [FocalLength]) -> Text {
  lengths.map(length => lens.without_last_zeros("{length}")).join(",")
}

// Anyone can edit an address, so this leaves out repeats and whatever isn't a focal length.
pub fn read_lengths(text: Str) -> List<FocalLength> {
  var lengths = List<FocalLength>()
  for part in text.split(',') {
    length = FocalLength.of(Millimeters.read(part) else continue) else continue
    if not lengths.has(length) { lengths.push(length) }
  }

  lengths.sorted()
}

expect read_lengths("50,x,9.5,,0,50.0,-3,99999") == [9.5, 50]
expect write_lengths([9.5, 100]) == "9.5,100"

test "any focal lengths come back from an address, once each and in order" (
  lengths: List<FocalLength>,
) {
  expect read_lengths(write_lengths(lengths)) == Set.of(lengths).into_list().sorted()
}

// ## Days, as in "2027-06-10"

pub type ChosenDay = blank | bad | valid(Date)

// A browser won't say what's in a date field that's half typed, or that has a day such as 31 June.
// The address then has this word, which reads as a bad day.
pub const half_typed_day = "invalid"

pub fn write_day(day: Date?) -> Text { day.map(it => "{it}") else "" }

// A date field takes a year that's typed as 27 to be 0027, which nobody means.
pub fn read_day(text: Str) -> ChosenDay {
  if text == "" { return :blank }
  if Date.parse(text) is some(day) and day.year >= 1000 { :valid(day) } else { :bad }
}

pub fn read_dates(first: Str, last: Str) -> Dates? {
  (:valid(from), :valid(to)) = (read_day(first), read_day(last)) else return none
  shoot.dates_from(from, to)
}

// Says why a match with those days can't be saved.
pub fn problem_with_days(first: Str, last: Str) -> Text? {
  match (read_day(first), read_day(last)) {
    (:bad, _) | (_, :bad) => "Each day has to be a real date, with its year in full."
    (:blank, :blank) => none
    (:blank, _) | (_, :blank) => "Enter both days, or neither."
    (:valid(from), :valid(to)) if shoot.dates_from(from, to) is none =>
      "The last day can't be before the first, and they may cover at most 366 days."
    else => none
  }
}

expect [half_typed_day, "2027-06-31", "0027-06-10"].all(text => read_day(text) is :bad)
