// The parts of the chain's close-up.
import ../adviser
import ../desk
import ../drawing/close_up
import ../rules/hang { Cabinet, Hang }
import ../rules/rig { Rig }
import ../words

// This goes by the saved plan, so the scale holds still under a drag.
pub live plot = close_up.plot_for(desk.saved.rig)

pub view Frame() {
  live frame = desk.plan.rig.frame
  live hook = @plot.place(desk.hang.hook)

  <polygon class="frame" points={@plot.outline(close_up.frame_outline(desk.hang, @frame))}/>
  for number in 1..=@frame.holes {
    hole = @plot.place(close_up.hole(desk.hang, @frame, number))
    <circle class="hole" cx={hole.x} cy={hole.y} r="1.2"/>
  }
  <path class="hoist" d="M {@hook.x} {@hook.y - 6.0} V 0"/>
  <circle class="hook" cx={@hook.x} cy={@hook.y} r="6"/>
  <text x={@hook.x + 10.0} y="14">"Hole {@frame.hole}"</text>
}

pub view Box(index: Size, cabinet: Cabinet) {
  live center = @plot.place(cabinet.center())

  kind = desk.plan.rig.chain.cabinets.get(index) else return

  <g class="cabinet kind-{kind.name}">
    <polygon points={@plot.outline(close_up.outline(cabinet, desk.plan.rig))}/>
    <polyline class="grille" points={@plot.outline([cabinet.corner, cabinet.foot()])}/>
    <text x={@center.x} y={@center.y}>"{index + 1}"</text>
  </g>
}

// The angle of the hinge above a cabinet.
pub view Tag(hinge: Size, below: Cabinet) {
  live pin = @plot.place(below.corner)
  live tag = @plot.place(below.corner.moved(below.aim, ahead: 28.0 / @plot.x.scale()))

  angle = desk.plan.rig.chain.hinges.get(hinge) else return

  <circle class="pin" cx={@pin.x} cy={@pin.y} r="3"/>
  <g class="tag" transform="translate({@tag.x} {@tag.y}) rotate({-below.aim.to_degrees()})">
    <rect x="-20" y="-8" width="40" height="16" rx="8"/>
    <text>{words.pin(angle)}</text>
  </g>
}

pub view Aims() {
  for i, cabinet in desk.hang.cabinets key i {
    far = cabinet.face().moved(cabinet.aim, ahead: close_up.height / @plot.x.scale())
    <polyline class="aim" points={@plot.outline([cabinet.face(), far])}/>
  }
}

pub view PlumbLine() {
  live hook = @plot.place(desk.hang.hook)
  live weight = @plot.place(desk.hang.center_of_mass)

  <g class="plumb">
    <line x1={@hook.x} y1={@hook.y} x2={@weight.x} y2={@weight.y}/>
    <circle cx={@weight.x} cy={@weight.y} r="6"/>
    <path d="M {@weight.x} {@weight.y} h 6 a 6 6 0 0 0 -6 -6 v 12 a 6 6 0 0 1 -6 -6 z"/>
  </g>
}

// The outline of a chain that's only proposed. At another height it would be out of the picture, so
// it's drawn on the same hook with a note, and the field's drawing shows where it hangs.
pub view Ghost() {
  proposed = adviser.preview?.rig else return
  rig = Rig { ..proposed, hook_height: desk.plan.rig.hook_height }
  rise = proposed.hook_height - rig.hook_height

  <g class="ghost-chain">
    for i, cabinet in Hang.of(rig).cabinets key i {
      <polygon points={@plot.outline(close_up.outline(cabinet, rig))}/>
    }
  </g>
  if rise != 0 {
    <text class="ghost-note" x="14" y={close_up.height - 4.0}>
      "The blue chain hangs {rise.abs()} m {if rise > 0 { "higher" } else { "lower" }}."
    </text>
  }
}
