// Fields for numbers. An entry that's outside its type's limits is turned down in that type's
// words.
import fields { Fields }
import widgets/toasts

data Typed<T> { amount: T }
Typed<T: Fields> is Fields

pub view Entry<T: Fields + Shown + Owned + Copy>(label: Str, amount: T, on.change: T) {
  <label>{label} <BareEntry label={label} amount={amount} on.change={on.change(value)}/></label>
}

pub view BareEntry<T: Fields + Shown + Owned + Copy>(label: Str, amount: T, on.change: T) {
  fn enter(text: Str) {
    var form = Map<Text, Text>()
    form["amount"] = text.trim().replace(",", ".")
    if fields.read<Typed<T>>(form) is some(typed) { return on.change(typed.amount) }
    problem = fields.inspect<Typed<T>>(form).last()?.problem else return
    advice = if problem is :breaks(_) { "{problem}" } else { "Write a number like {amount}." }
    toasts.show("{label}: {advice}", kind: :warning)
  }

  <input inputmode="decimal" aria-label={label} value={"{amount}"} on.change={enter(value)}/>
}
