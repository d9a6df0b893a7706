// A hold that's in the way of a film, as one person is told of it.
import time { Date }
import ./shoot { Dates }

pub type Holder = you | named(Text) | someone_else

// `dates` has all of the hold's days, and not just those that the film wants.
pub data Obstacle { holder: Holder, dates: Dates }

// As in "by “Ann” from Jun 1, 2027 to Jun 5, 2027, and by you on Jun 9, 2027". Only a page can
// write a day as its reader does, so the caller says how.
pub fn obstacles_text(obstacles: [Obstacle], day_text: fn(Date) -> Text) -> Text {
  phrases = obstacles.map(it => {
    who: Text = match it.holder {
      :you => "you"
      :named(name) => quoted(name)
      :someone_else => "someone else"
    }

    Dates { first, last } = it.dates
    if first == last {
      "by {who} on {day_text(first)}"
    } else {
      "by {who} from {day_text(first)} to {day_text(last)}"
    }
  })

  phrases.join(", and ")
}

// A name mustn't seem to end early, so a double quotation mark in it becomes a single one, and so
// do several single ones. Inside a Hebrew word it marks an abbreviation, and has a sign of its own.
fn quoted(name: Str) -> Text {
  letters = name.chars.list()
  var inside = "", follows_quote = false
  for i, letter in letters {
    is_quote = is_double_quote(letter) or is_single_quote(letter)
    if is_quote and follows_quote { continue }
    follows_quote = is_quote
    if is_double_quote(letter) {
      inside.push_char(if is_in_hebrew_word(letters, i) { gershayim } else { '\'' })
    } else {
      inside.push_char(letter)
    }
  }

  "“{inside}”"
}

const gershayim: Char = '\u{5f4}'

fn is_double_quote(letter: Char) -> Bool {
  letter is '"' | '“'..='\u{201f}' | '\u{2033}' | '\u{02ba}' | '\u{02ee}' | '\u{5f4}'
    | '\u{301d}'..='\u{301f}' | '\u{ff02}'
}

fn is_single_quote(letter: Char) -> Bool { letter is '\'' | '‘'..='‛' | '′' | 'ʼ' }

fn is_in_hebrew_word(letters: [Char], at: Int) -> Bool {
  [at - 1, at + 1].all(i => letters.get(i) is some('\u{5d0}'..='\u{5ea}'))
}
