// Whole numbers that are typed in a field.
import widgets/toasts

// What `accept` makes of the number. If there's no number, or that refuses it, the person is shown
// `advice` and this returns none.
pub fn number<T: Owned>(text: Str, advice: Str, accept: fn(Int) -> T?) -> T? {
  if text.trim().to_int() is some(entered) and accept(entered) is some(accepted) { return accepted }
  toasts.show(advice)
  none
}
