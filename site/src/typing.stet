// What's typed in a field isn't in the plan until it's entered, or the field is left. This file
// sees to it that such typing isn't lost, and doesn't spoil the press that comes next.
//
// - A reload asks first. `Page` calls `begin` and `end` for every field in it.
// - A click on a button enters it at the release. `Page` calls `hold_focus` and `pass_focus`.
// - A press on a drawing enters it at once. `desk.begin_drag` and `ChainView` call `enter`.
// - A click on a pin's × is left to `Pins`, which uses `KeepsFocus` and calls `end` itself.
import browser
import router

var is_typing = false
var is_holding_focus = false

pub fn begin() { @is_typing = true }
pub fn end() { @is_typing = false }

task ask_before_leaving {
  run while @is_typing

  await router.ask_before_leaving("Leave without what you've just typed?")
}

// Entering a field can move a button out from under the pointer, which would lose its click. So a
// button takes the focus from such a field when it's released, and not when it's pressed.
pub fn hold_focus(press: PointerEvent) {
  @is_holding_focus = @is_typing and button_under(press) is not none
  if @is_holding_focus { press.prevent_default() }
}

pub fn pass_focus(release: PointerEvent) {
  if @is_holding_focus and button_under(release) is some(button) { button.focus() }
}

fn button_under(event: PointerEvent) -> HTMLElement? {
  target = try (try (try browser.event_of(event.handle)).target).as<Element>()
  (try target.closest("button, [role=button], label:has([type=checkbox])")).as<HTMLElement>()
}

// A release in here never reaches `pass_focus`, so a field keeps the focus from the buttons beside
// it. Each of those has to enter what's typed itself.
pub view KeepsFocus(children: view()) {
  <div on.mouseup={event.stop_propagation()}>children()</div>
}

// Leaves the field that has the focus, and waits until the page shows what that entered. A mouse
// would leave it only after its press has been handled, and a finger that drags never would.
pub fn enter() {
  field = document.active_element?.as<HTMLInputElement>() else return
  field.blur()

  // The field's handler runs during the first wait, and its change is drawn during the second.
  await next_draw()
  await next_draw()
}
