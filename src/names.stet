// Makes a person's name safe to put in any sentence. Names are saved as they were typed, so this
// also covers those that an earlier release saved.
import unicode

// A taller pile of accents would reach the lines above and below.
const max_marks_in_a_row = 4

pub fn shown(saved: Str) -> Text {
  var kept = "", marks_left = 0, has_right_to_left = false
  for letter in saved.chars {
    if letter.is_space() {
      kept.push(' ')
      marks_left = 0
      continue
    }

    if letter.is_unsafe_to_print() { continue }
    match unicode.category(letter) {
      :nonspacing_mark | :enclosing_mark => if marks_left > 0 { marks_left -= 1 } else { continue }
      :format => {}
      else => marks_left = max_marks_in_a_row
    }

    kept.push_char(letter)
    if is_right_to_left(letter) { has_right_to_left = true }
  }

  // Between these two marks a name has its own direction, and doesn't draw in its neighbors.
  line = kept.words().list().join(" ")
  if has_right_to_left { "\u{2068}{line}\u{2069}" } else { line }
}

// These are the blocks that Unicode keeps for such scripts.
fn is_right_to_left(letter: Char) -> Bool {
  letter is '\u{590}'..='\u{8ff}' | '\u{fb1d}'..='\u{fdff}' | '\u{fe70}'..='\u{fefe}'
    | '\u{10800}'..='\u{10fff}' | '\u{1e800}'..='\u{1efff}'
}
