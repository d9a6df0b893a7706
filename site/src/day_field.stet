// A date field that tells a bad day from a blank one.
import browser
import time { Date }
import ./match_choices { half_typed_day, read_day, write_day }

// `day` is text, as in an address. The field isn't tied to it, since a tied field gives a day that
// doesn't read as a blank.
pub view DayField(label: Str, edit day: Text) {
  var field: HTMLInputElement? = none
  var last_entry = ""

  // A bad day from a link shows as a blank, so only a change to the field replaces `day`.
  fn take_entry() {
    entry = entry_in(@field else return)
    if entry != @last_entry { (@day, @last_entry) = (copy entry, entry) }
  }

  task show_day {
    run while @field is some(input)
    restart on @day

    if @day == @last_entry { return }
    @last_entry = write_day(Date.parse(@day))
    input.value = @last_entry
  }

  // There's no input event until a day is whole.
  <label class="inline-field">
    {label}
    <input
      type="date"
      aria-invalid={if read_day(@day) is :bad { "true" }}
      on.mount={@field = element}
      on.input={take_entry()}
      on.keyup={take_entry()}
      on.blur={take_entry()}
    />
  </label>
}

fn entry_in(field: HTMLInputElement) -> Text {
  if field.validity.bad_input { half_typed_day } else { field.value }
}
