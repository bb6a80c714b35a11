// The warning for a chain that hangs too low over the ground below its hook.
import ../desk
import ../rules/plan { Plan, headroom }

// Returns the words that follow "the chain", or none if there's room below it.
pub fn shortfall(plan: Plan) -> Text? {
  clearance = plan.clearance()
  if clearance >= headroom { return none }
  if clearance <= 0.0 { return "reaches the ground" }
  "hangs only {clearance.to_fixed(1)} m above the ground"
}

// This goes by the saved plan, so that it can't push a drawing down in the middle of a drag.
pub view ClearanceWarning() {
  if shortfall(desk.saved) is some(words) {
    <p class="alert danger" role="alert">
      "The chain {words}. Raise the hook, or take off a cabinet."
    </p>
  }
}
