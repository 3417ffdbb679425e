// A field for a whole number. One that's tied to an Int would only say "This isn't valid".
import widgets/toasts

// Takes digits, or digits with the commas that the page itself would write.
fn read_number(typed: Str) -> Int? {
  number = try typed.replace(",", "").to_int()
  if typed.has(',') and number.with_commas() != typed { none } else { number }
}

// When it refuses an entry, it says what it wants and goes back to `number`.
pub view NumberField(
  title: Str,
  number: Int?,
  least: Int,
  may_be_blank: Bool = true,
  on.accept: Int?,
  ...input,
) {
  live shown = if number is some(whole) { "{whole}" } else { "" }

  fn enter(typed: Str) {
    if typed.is_empty() and may_be_blank { return on.accept(none) }
    if read_number(typed) is some(whole) and whole >= least { return on.accept(whole) }
    ending = if may_be_blank { ", or leave it blank" } else { "" }
    toasts.show("{title}: type a whole number, {least} or more{ending}.", kind: :error)
  }

  <input inputmode="numeric" value={@shown} on.change={enter(value.trim())} .../>
}
