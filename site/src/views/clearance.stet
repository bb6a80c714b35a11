// The warning for a chain that hangs too low over the ground below its hook.
import ../desk

const headroom = 2.5

// This goes by the saved plan, so that it can't push a drawing down in the middle of a drag.
live clearance = desk.saved.clearance()

pub view ClearanceWarning() {
  if @clearance >= headroom { return }
  <p class="alert danger" role="alert">
    if @clearance <= 0.0 {
      "The chain reaches the ground. "
    } else {
      "The chain hangs only {@clearance.to_fixed(1)} m above the ground. "
    }
    "Raise the hook, or take off a cabinet."
  </p>
}
