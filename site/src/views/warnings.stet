// The warnings for a chain that hangs too low over the ground below its hook, or curls backward.
import ../desk
import ../rules/hang { Hang }
import ../rules/plan { Plan, headroom }
import ../words

// Returns the words that follow "the chain", or none if there's room below it.
pub fn shortfall(plan: Plan) -> Text? {
  clearance = plan.clearance()
  if clearance >= headroom { return none }
  if clearance <= 0.0 { return "reaches the ground" }
  "hangs only {clearance.to_fixed(1)} m above the ground"
}

// These go by the saved plan, so that they can't push a drawing down in the middle of a drag.
pub view ChainWarnings() {
  live hang = Hang.of(desk.saved.rig)

  if shortfall(desk.saved) is some(low) {
    <p class="alert danger" role="alert">
      "The chain {low}. Raise the hook, or take off a cabinet."
    </p>
  }
  if @hang.first_backward() is some(index) {
    <p class="alert danger" role="alert">
      "Cabinet {index + 1} aims backward, at {words.aim(@hang.cabinets[index].aim)}. "
      "Straighten the chain, or use another hole."
    </p>
  }
}
