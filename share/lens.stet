// What's engraved on a lens's barrel. A form shows the message that follows each `where`.

pub type Millimeters = Decimal(1)
pub type Stops = Decimal(2)

pub type FocalLength = Millimeters where 1 <= it <= 2_000, "Enter from 1 to 2,000 mm."
pub type TStop = Stops where 0.5 <= it <= 64, "Enter a T-stop from 0.5 to 64."

// All that a set asks for, which is up to 100 and its favorite's.
pub type FocalLengths = List<FocalLength>
  where 1 <= it.size <= 101 and is_wide_to_long(it), "Choose from 1 to 100 focal lengths."

// `filled` is the focal length that the set's favorite fills, which doesn't count.
pub fn is_within_limits(lengths: [FocalLength], filled: FocalLength?) -> Bool {
  1 <= lengths.count(length => length != filled) <= 100
}

// A set asks for the focal length that its favorite fills, besides those that were chosen.
pub fn asked_for(chosen: [FocalLength], filled: FocalLength?) -> List<FocalLength> {
  claim every length: FocalLength {
    result.has(length) == (chosen.has(length) or length == filled)
  }

  if filled is some(own) and not chosen.has(own) { (chosen + [own]).sorted() } else { chosen }
}

pub fn is_wide_to_long(lengths: [FocalLength]) -> Bool {
  for i in 1..lengths.size {
    if lengths[i - 1] >= lengths[i] { return false }
  }

  true
}

pub type Series = Text
  where not it.is_blank() and it.char_count() <= 60, "Enter a series of up to 60 characters."

pub type Serial = Text
  where not it.is_blank() and it.char_count() <= 30, "Enter a serial number of up to 30 characters."

pub data Details { series: Series, focal_length: FocalLength, t_stop: TStop, serial: Serial }

// Many lenses share a title. Only `name` tells one copy from another.
pub fn Details.title(self) -> Text { "{@series} {millimeters(@focal_length)}" }
pub fn Details.name(self) -> Text { "{@title()} #{@serial}" }

// For where the focal length is given beside it, as in "Cooke #A".
pub fn Details.short_name(self) -> Text { "{@series} #{@serial}" }

pub fn Details.speed(self) -> Text { "T{without_last_zeros("{@t_stop}")}" }

pub fn millimeters(length: FocalLength) -> Text { "{without_last_zeros("{length}")} mm" }

// Turns "35.0" into "35", and "2.80" into "2.8".
pub fn without_last_zeros(decimal: Str) -> Text {
  (whole, some(fraction)) = decimal.cut('.') else return decimal
  var digits = fraction
  while digits.strip_suffix("0") is some(shorter) { digits = shorter }
  if digits.is_empty() { whole } else { "{whole}.{digits}" }
}

test "a lens is named as it's engraved" {
  wide = Details { series: "Zeiss Ultra 16", focal_length: 9.5, t_stop: 1.3, serial: "88" }
  long = Details { series: "Cooke S4/i", focal_length: 100, t_stop: 2, serial: "A1" }
  expect wide.name() == "Zeiss Ultra 16 9.5 mm #88" and wide.speed() == "T1.3"
  expect long.name() == "Cooke S4/i 100 mm #A1" and long.speed() == "T2"
  expect long.short_name() == "Cooke S4/i #A1"
}
