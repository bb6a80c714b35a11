// Puts what's being typed into the plan, for a press on a drawing.
import browser

// Leaves the field that has the focus, and waits until the page shows what that entered. A mouse
// would leave it only after its press has been handled, and a finger that drags never would.
pub fn enter() {
  field = document.active_element?.as<HTMLInputElement>() else return
  field.blur()

  // The field's handler runs during the first wait, and its change is drawn during the second.
  await next_draw()
  await next_draw()
}
