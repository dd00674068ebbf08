// Fields for a whole number, which give their range if an entry is refused.
import widgets/toasts

// Returns the entry if it's in the range, and otherwise tells the person what the range is.
pub fn accept(entry: Int?, name: Str, least: Int, most: Int, may_be_blank: Bool = false) -> Int? {
  if entry is some(number) and least <= number <= most { return number }
  range = "a whole number from {least.with_commas()} to {most.with_commas()}"
  toasts.show("{name} has to be {if may_be_blank { "blank, or " } else { "" }}{range}.")
  none
}

pub view NumberField(label: Str, number: Int, least: Int, most: Int, on.pick: Int) {
  <label>
    {label}
    <NumberInput label={label} number={number} least={least} most={most} on.pick={on.pick(value)}/>
  </label>
}

// The same, for a row that has no room to show the label.
pub view NumberInput(label: Str, number: Int, least: Int, most: Int, on.pick: Int) {
  // Only a tied field both reads numbers as people write them and tells of text that isn't one.
  var typed: Int? = number

  task follow_number {
    restart on number

    @typed = number
  }

  // The field goes back to the plan's number, in case the plan turns the entry down too.
  fn enter() {
    entry = accept(replace(edit @typed, number), label, least, most) else return
    on.pick(entry)
  }

  <input aria-label={label} inputmode="numeric" value={edit @typed} on.change={enter()}/>
}

// This one reads its own text, since to a tied field a blank is the same as "abc".
pub view OptionalNumberField(label: Str, number: Int?, least: Int, most: Int, on.pick: Int?) {
  fn enter(text: Str) {
    if text.is_blank() { return on.pick(none) }
    entry = accept(text.trim().to_int(), label, least, most, may_be_blank: true) else return
    on.pick(entry)
  }

  <label>
    {label}
    <input
      aria-label={label}
      inputmode="numeric"
      placeholder="none"
      value={number.map(it => "{it}") else ""}
      on.change={enter(value)}
    />
  </label>
}
