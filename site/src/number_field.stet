// A field for a number, which says what it takes when it refuses an entry.
import editing { Draft }
import widgets/toasts
import ./figures { read_dollars }
import ./workload { Amount }

fn draft_of(hundredths: Int?) -> Draft<Amount> {
  if hundredths is some(count) { Draft.of(Amount.units(count)) } else { Draft<Amount>.blank() }
}

// It shows `hundredths`, and `convert` turns those that are typed into a T, or refuses them.
// `on.type` hears each key, and `on.enter` a finished entry that's accepted. With `is_price`, it
// also takes a price as the page writes it.
pub view NumberField<T: Copy>(
  label: Str,
  takes: Str,
  hundredths: Int?,
  convert: fn(Int) -> T?,
  unit: Str = "",
  is_price: Bool = false,
  on.type: T?,
  on.enter: T,
  ...input,
) {
  // A draft reads a number in the reader's language, and keeps text that isn't one.
  var draft = draft_of(hundredths)

  live entered = convert(try @draft.value()?.units)
  live is_refused = @entered is none and not @draft.text().is_blank()

  // Reset, Undo or another tab can change the number, but typing shouldn't be rewritten.
  task follow {
    restart on hundredths

    accepted = if @entered is none { none } else { @draft.value()?.units }
    if accepted != hundredths { @draft = draft_of(hundredths) }
  }

  fn read() {
    typed = copy @draft.text()
    if is_price and read_dollars(typed) is some(sum) {
      editing.enter(edit @draft, "{sum}", shown: typed)
    }

    on.type(@entered)
  }

  fn finish() {
    read()
    if @entered is some(number) { return on.enter(number) }
    if @is_refused { toasts.show("{label}: {takes}", kind: :error) }
    @draft = draft_of(hundredths)
  }

  // Outside a form, Stet would object to "$2,400" in a language that has a decimal comma.
  <form class.input={unit != ""} on.submit={}>
    <input
      aria-label={label}
      aria-invalid={@is_refused}
      value={edit @draft}
      on.input={read()}
      on.change={finish()}
      ...
    />
    if unit != "" { <span>{unit}</span> }
  </form>
}
