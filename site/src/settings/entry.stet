// Fields for numbers. An entry that's outside its type's limits is turned down in that type's
// words.
import fields { Fields }
import widgets/toasts

data Typed<T> { amount: T }
Typed<T: Fields> is Fields

pub view Entry<T: Fields + Shown + Owned + Copy>(label: Str, amount: T, on.change: T) {
  <label>{label} <BareEntry label={label} amount={amount} on.change={on.change(value)}/></label>
}

pub view BareEntry<T: Fields + Shown + Owned + Copy>(label: Str, amount: T, on.change: T) {
  fn enter(text: Str) { on.change(read_or_warn(label, text, amount) else return) }

  <input inputmode="decimal" aria-label={label} value={"{amount}"} on.change={enter(value)}/>
}

// This one may be left empty. `example` is suggested to someone who doesn't type a number.
pub view OptionalEntry<T: Fields + Shown + Owned + Copy>(
  label: Str,
  amount: T?,
  example: T,
  on.change: T?,
) {
  live shown = amount.map(it => "{it}") else ""

  fn enter(text: Str) {
    if text.is_blank() { return on.change(none) }
    on.change(some(read_or_warn(label, text, amount else example) else return))
  }

  <label>
    {label}
    <input
      inputmode="decimal"
      aria-label={label}
      placeholder="None"
      value={@shown}
      on.change={enter(value)}
    />
  </label>
}

fn read_or_warn<T: Fields + Shown + Owned + Copy>(label: Str, text: Str, example: T) -> T? {
  number = without_end_zeros(text.trim().replace(",", "."))
  var form = Map<Text, Text>()
  form["amount"] = number
  if fields.read<Typed<T>>(form) is some(typed) { return typed.amount }

  field = try fields.inspect<Typed<T>>(form).last()
  problem = try field.problem
  places = if field.kind is :decimal(count) { count } else { 0 }
  advice: Text = if problem is :breaks(_) {
    "{problem}"
  } else if (decimals_of(number) else "").size > places {
    "Use {most_decimals(places)}."
  } else {
    "Write a number like {example}."
  }

  toasts.show("{label}: {advice}", kind: :warning)
  none
}

fn most_decimals(places: Int) -> Text {
  match places {
    0 => "a whole number, with no decimals"
    1 => "one decimal at most"
    else => "{places} decimals at most"
  }
}

// The digits after the point. It's none unless the text is a number that ends with them.
fn decimals_of(text: Str) -> Str? {
  decimals = try text.cut('.').1
  if text.to_float() is not none and decimals.bytes.all(c => c.is_digit()) {
    decimals
  } else {
    none
  }
}

fn without_end_zeros(text: Str) -> Text {
  decimals = (decimals_of(text) else return text).trim_end_chars(ascii_set("0"))
  whole = text.cut('.').0
  if not decimals.is_empty() { return "{whole}.{decimals}" }
  if whole is "" | "-" | "+" { "0" } else { whole }
}

expect ["20", "20.", "20.0", "-.00", "-0.50", "6.050", "1.5e10", "6.5.0", "."].map(
  without_end_zeros
) == ["20", "20", "20", "0", "-0.5", "6.05", "1.5e10", "6.5.0", "."]
