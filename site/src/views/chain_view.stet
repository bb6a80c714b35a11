// The close-up of the chain, where it's bent by dragging or by the arrow keys.
import ./hardware
import ../desk
import ../drawing/close_up
import ../rules/hang { Cabinet }
import ../rules/rig { Rig }
import ../typing
import ../words

const pixels_per_step = 14.0

// What can be taken hold of. The tail bends the whole chain at once.
type Part = hook | hinge(Size) | tail

data Grip { part: Part, start_x: F64 }

var grip: Grip? = none
var last_picked: Size = 0

// The hinge whose pins are listed. The chain may have got shorter since it was picked.
live picked = min(@last_picked, desk.plan.rig.chain.hinges.size - 1)

// A step is toward the back of the chain, which is to the left.
fn Part.move(self, edit rig: Rig, steps: Int) {
  match self {
    :hook => rig.frame.hook_at(rig.frame.hole + steps)
    :hinge(hinge) => rig.chain.step(hinge, steps)
    :tail => rig.chain.curl(steps)
  }
}

fn pick(part: Part) {
  if part is :hinge(hinge) { @last_picked = hinge }
}

fn grab(part: Part, event: PointerEvent) {
  if not await desk.begin_drag(event) { return }
  pick(part)
  @grip = Grip { part, start_x: event.client_x }
}

fn follow(event: PointerEvent) {
  held = @grip else return
  steps = ((held.start_x - event.client_x) / pixels_per_step).round().to_int_clamped()
  desk.drag_to(event, plan => held.part.move(edit plan.rig, steps))
}

pub view ChainView() {
  <section class="panel">
    <header>
      <h2>"The chain"</h2>
      <p class="hint">"Drag a cabinet, the hook or the tail sideways."</p>
    </header>
    // A finger doesn't leave a field by itself. A handle's drag enters what's typed, and this does
    // the same for a press that misses every handle.
    <svg
      id="chain"
      class="drawing"
      viewBox="0 0 {close_up.width} {close_up.height}"
      role="group"
      aria-label="The chain from the side"
      on.pointerdown={await typing.enter()}
    >
      <hardware.Aims/>
      <Hook/>
      for i, cabinet in desk.hang.cabinets[1..] key i { <Hinge index={i} below={cabinet}/> }
      if @picked >= 0 { <Tail/> }
      <hardware.PlumbLine/>
      <hardware.Ghost/>
    </svg>
    if @picked >= 0 { <PinPlate hinge={@picked}/> }
  </section>
}

view Handle(part: Part, children: view(), ...g) {
  <g
    class="handle"
    role="slider"
    tabindex="0"
    on.focus={pick(part)}
    on.pointerdown={await grab(part, event)}
    on.pointermove={follow(event)}
    on.pointerup={desk.end_drag(event)}
    on.pointercancel={desk.cancel_drag()}
    on.keydown.left.prevent={desk.change(plan => part.move(edit plan.rig, 1))}
    on.keydown.right.prevent={desk.change(plan => part.move(edit plan.rig, -1))}
    ...
  >
    children()
  </g>
}

view Hook() {
  live frame = desk.plan.rig.frame

  <Handle
    part={:hook}
    aria-label="Hook"
    aria-valuemin="1"
    aria-valuemax={@frame.holes}
    aria-valuenow={@frame.hole}
  >
    <hardware.Box index={0} cabinet={desk.hang.cabinets[0]}/>
    <hardware.Frame/>
  </Handle>
}

view Hinge(index: Size, below: Cabinet) {
  angle = desk.plan.rig.chain.hinges.get(index) else return

  <Handle
    part={:hinge(index)}
    class.picked={index == @picked}
    aria-label="Hinge above cabinet {index + 2}"
    aria-valuemax="20"
    aria-valuenow={F64(angle)}
  >
    <hardware.Box index={index + 1} cabinet={below}/>
    <hardware.Tag hinge={index} below={below}/>
  </Handle>
}

view Tail() {
  live last = desk.hang.cabinets[desk.hang.cabinets.size - 1]
  live at = hardware.plot.place(@last.foot().moved(@last.aim, ahead: -@last.depth / 2.0))
  live bend = (desk.hang.tilt - @last.aim).to_degrees().round()

  <Handle
    part={:tail}
    aria-label="Tail"
    aria-valuemax={20 * desk.plan.rig.chain.hinges.size}
    aria-valuenow={@bend}
    transform="translate({@at.x} {@at.y})"
  >
    <path class="rope" d="M 0 0 v 14"/>
    <circle class="knob" cy="27" r="14"/>
    <path class="arrows" d="M -3 22 l -5 5 l 5 5 M 3 22 l 5 5 l -5 5"/>
  </Handle>
}

view PinPlate(hinge: Size) {
  live chain = desk.plan.rig.chain

  <footer role="group" aria-labelledby="plate-title">
    <p id="plate-title" class="hint">"Pin between cabinets {hinge + 1} and {hinge + 2}"</p>
    <div class="plate">
      for pin in @chain.pins key pin.units {
        <button
          class="plain"
          aria-pressed={@chain.hinges.get(hinge) == pin}
          on.click={desk.change(plan => plan.rig.chain.bend(hinge, pin))}
        >
          {words.pin(pin)}
        </button>
      }
    </div>
  </footer>
}
