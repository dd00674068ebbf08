// Fields for a whole number, which give their range if an entry is refused.
import widgets/toasts

pub view NumberField(label: Str, number: Int, least: Int, most: Int, on.pick: Int) {
  // Only a tied field both reads numbers as people write them and tells of text that isn't one.
  var typed: Int? = number

  task follow_number {
    restart on number

    @typed = number
  }

  // The field goes back to the plan's number, in case the plan turns the entry down too.
  fn enter() {
    if replace(edit @typed, number) is some(entry) and least <= entry <= most {
      on.pick(entry)
    } else {
      toasts.show("{label} has to be {whole_number(least, most)}.")
    }
  }

  <input aria-label={label} inputmode="numeric" value={edit @typed} on.change={enter()}/>
}

// This one reads its own text, since to a tied field a blank is the same as "abc".
pub view OptionalNumberField(label: Str, number: Int?, least: Int, most: Int, on.pick: Int?) {
  fn enter(text: Str) {
    if text.is_blank() {
      on.pick(none)
    } else if text.trim().to_int() is some(entry) and least <= entry <= most {
      on.pick(entry)
    } else {
      toasts.show("{label} has to be blank, or {whole_number(least, most)}.")
    }
  }

  <input
    aria-label={label}
    inputmode="numeric"
    placeholder="none"
    value={number.map(it => "{it}") else ""}
    on.change={enter(value)}
  />
}

pub fn whole_number(least: Int, most: Int) -> Text {
  "a whole number from {least.with_commas()} to {most.with_commas()}"
}
