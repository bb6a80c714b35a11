// The field for the pin angles, and how what's typed in it is read.
import widgets/combobox { MultiSelect, Option }
import widgets/toasts
import ../desk
import ../rules/chain { Angle, Degrees, max_pins }
import ../typing
import ../words

const common_pins: List<Angle> = [0, 0.25, 0.5, 1, 1.5, 2, 2.5, 3, 4, 5, 6, 7, 7.5, 8, 10, 12, 15]

fn option_for(pin: Angle) -> Option { Option { value: words.pin(pin), label: words.pin(pin) } }

// A space, a semicolon or a degree sign ends a pin. A comma inside one is a decimal point, as it is
// in the other fields. Returns none unless every word is an angle.
fn read_pins(text: Str) -> List<Angle>? {
  var pins = List<Angle>()
  spaced = text.replace("°,", " ").replace("°", " ").replace(", ", " ").replace(";", " ")
  for word in spaced.words() {
    pins.push(try Angle.of(try Degrees.read(word.replace(",", "."))))
  }

  pins
}

// What's typed comes first, since that's the option that Enter takes.
fn options_for(typed: Str) -> List<Option> {
  common = common_pins.map(option_for)
  if typed.is_blank() { return common }
  label = read_pins(typed).map(pins => pins.map(pin => words.pin(pin)).join(" ")) else typed
  [Option { value: typed, label }]
    + common.filter(it => it.label.starts_with(typed) and it.label != label)
}

// Returns what to tell the person, if anything.
fn choose_pins(chosen: [Option]) -> Text? {
  pins = read_pins(chosen.map(it => it.value).join(" "))
    else return "A pin is an angle from 0 to 20°, with two decimals at most."
  if pins.is_empty() or pins.size > max_pins { return "Keep from 1 to {max_pins} pins." }

  moved = desk.plan.rig.chain.hinges.count(hinge => not pins.has(hinge))
  desk.change(plan => plan.rig.chain.set_pins(pins))
  if moved == 0 { return none }
  "{moved.with_noun("hinge", "hinges")} moved to the nearest pin that's left."
}

pub view Pins() {
  var typed = ""
  var times_left = 0
  live chosen = desk.plan.rig.chain.pins.map(option_for)

  fn choose(options: [Option]) {
    if choose_pins(options) is some(news) { toasts.show(news, kind: :warning) }
  }

  // Leaving the field enters what's in it, and a new key then empties it.
  fn leave() {
    if @typed.is_blank() { return }
    choose(@chosen + options_for(@typed)[..1])
    @typed = ""
    @times_left += 1
  }

  // A click on a × enters what's typed too, as a click anywhere else does. The emptied field gets
  // the focus back. The one that it replaces sends no event, so `Page` can't tell that the typing
  // has ended.
  fn change(options: [Option]) {
    removed = @chosen.filter(it => not options.has(it))
    if removed.is_empty() or @typed.is_blank() { return choose(options) }
    leave()
    choose(@chosen.filter(it => not removed.has(it)))
    Window.focus("pins")
    typing.end()
  }

  // A × mustn't take the focus when it's released, since the new key would replace it before its
  // click. `allows_custom` would end a pin at its decimal comma.
  <typing.KeepsFocus>
    <MultiSelect
      key={@times_left}
      id="pins"
      aria-label="Pin angles"
      placeholder="Add…"
      chosen={@chosen}
      options={options_for(@typed)}
      on.search={@typed = value}
      on.change={change(value)}
      on.blur={leave()}
    />
  </typing.KeepsFocus>
  <p class="hint">
    "Every hinge uses one of these. To add one, type it as in 1.5, and press Enter."
  </p>
}
