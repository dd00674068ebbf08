// A field for a whole number, which gives its range if an entry is refused.
import widgets/toasts

pub view NumberField(label: Str, number: Int, least: Int, most: Int, on.pick: Int) {
  // Only a tied field both reads numbers as people write them and tells of text that isn't one.
  var typed: Int? = number

  task follow_number {
    restart on number

    @typed = number
  }

  // The field goes back to the plan's number, in case the plan turns the entry down too.
  fn enter() {
    if replace(edit @typed, number) is some(entry) and least <= entry <= most {
      on.pick(entry)
    } else {
      range = "{least.with_commas()} to {most.with_commas()}"
      toasts.show("{label} has to be a whole number from {range}.")
    }
  }

  <input aria-label={label} inputmode="numeric" value={edit @typed} on.change={enter()}/>
}
