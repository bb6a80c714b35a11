// Fields for numbers. An entry that's outside its type's limits is turned down in that type's
// words.
import fields { Fields }
import widgets/toasts

data Typed<T> { amount: T }
Typed<T: Fields> is Fields

pub view Entry<T: Fields + Shown + Owned + Copy>(label: Str, amount: T, on.change: T) {
  <label>{label} <BareEntry label={label} amount={amount} on.change={on.change(value)}/></label>
}

pub view BareEntry<T: Fields + Shown + Owned + Copy>(label: Str, amount: T, on.change: T) {
  fn enter(text: Str) { on.change(read_or_warn(label, text, amount) else return) }

  <input inputmode="decimal" aria-label={label} value={"{amount}"} on.change={enter(value)}/>
}

// This one may be left empty. `example` is suggested to someone who doesn't type a number.
pub view OptionalEntry<T: Fields + Shown + Owned + Copy>(
  label: Str,
  amount: T?,
  example: T,
  on.change: T?,
) {
  live shown = amount.map(it => "{it}") else ""

  fn enter(text: Str) {
    if text.is_blank() { return on.change(none) }
    on.change(some(read_or_warn(label, text, amount else example) else return))
  }

  <label>
    {label}
    <input
      inputmode="decimal"
      aria-label={label}
      placeholder="None"
      value={@shown}
      on.change={enter(value)}
    />
  </label>
}

fn read_or_warn<T: Fields + Shown + Owned + Copy>(label: Str, text: Str, example: T) -> T? {
  var form = Map<Text, Text>()
  form["amount"] = text.trim().replace(",", ".")
  if fields.read<Typed<T>>(form) is some(typed) { return typed.amount }
  problem = try fields.inspect<Typed<T>>(form).last()?.problem
  advice = if problem is :breaks(_) { "{problem}" } else { "Write a number like {example}." }
  toasts.show("{label}: {advice}", kind: :warning)
  none
}
