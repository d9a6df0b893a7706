// Makes a person's name safe to put in any sentence. Names are saved as they were typed, so this
// also covers those that an earlier release saved.
import unicode

// A taller pile of accents would reach the lines above and below.
const max_marks_in_a_row = 4

// Between these two invisible marks a name has its own direction, and doesn't draw in its
// neighbors.
const isolate_start = "\u{2068}"
const isolate_end = "\u{2069}"

// The server sends a name only in this form, and the functions below take it so.
pub fn shown(saved: Str) -> Text {
  var kept = "", marks_left = 0, has_right_to_left = false
  for letter in saved.chars {
    if letter.is_space() {
      kept.push(' ')
      marks_left = 0
      continue
    }

    if letter.is_unsafe_to_print() { continue }
    match unicode.category(letter) {
      :nonspacing_mark | :enclosing_mark => if marks_left > 0 { marks_left -= 1 } else { continue }
      :format => {}
      else => marks_left = max_marks_in_a_row
    }

    kept.push_char(letter)
    if is_right_to_left(letter) { has_right_to_left = true }
  }

  line = kept.words().list().join(" ")
  if has_right_to_left { "{isolate_start}{line}{isolate_end}" } else { line }
}

// These are the blocks that Unicode keeps for such scripts.
fn is_right_to_left(letter: Char) -> Bool {
  letter is '\u{590}'..='\u{8ff}' | '\u{fb1d}'..='\u{fdff}' | '\u{fe70}'..='\u{fefe}'
    | '\u{10800}'..='\u{10fff}' | '\u{1e800}'..='\u{1efff}'
}

// The mark that opens a right-to-left name isn't an initial.
pub fn for_initials(name: Str) -> Text { name.replace(isolate_start, "") }

// ## A name in quotation marks

// A name mustn't seem to end early, so a double quotation mark in it becomes a single one, and so
// do several single ones. Inside a Hebrew word it marks an abbreviation, and has a sign of its own.
pub fn quoted(name: Str) -> Text {
  letters = name.chars.list()
  var inside = "", follows_quote = false
  for i, letter in letters {
    is_quote = is_double_quote(letter) or is_single_quote(letter)
    if is_quote and follows_quote { continue }
    follows_quote = is_quote
    if is_double_quote(letter) {
      inside.push_char(if is_in_hebrew_word(letters, i) { gershayim } else { '\'' })
    } else {
      inside.push_char(letter)
    }
  }

  "“{inside}”"
}

const gershayim: Char = '\u{5f4}'

fn is_double_quote(letter: Char) -> Bool {
  letter is '"' | '“'..='\u{201f}' | '\u{2033}' | '\u{02ba}' | '\u{02ee}' | '\u{5f4}'
    | '\u{301d}'..='\u{301f}' | '\u{ff02}'
}

fn is_single_quote(letter: Char) -> Bool { letter is '\'' | '‘'..='‛' | '′' | 'ʼ' }

fn is_in_hebrew_word(letters: [Char], at: Int) -> Bool {
  [at - 1, at + 1].all(i => letters.get(i) is some('\u{5d0}'..='\u{5ea}'))
}
