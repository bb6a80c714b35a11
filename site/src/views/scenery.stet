// The things that stand in the side view of the field.
import ./stage
import ../adviser
import ../desk
import ../drawing/section
import ../rules/field { ear_height }
import ../rules/hang { Hang }

pub view Ground() {
  <polygon class="ground" points={stage.plot.outline(section.ground(desk.plan, stage.plot))}/>
}

pub view Rulers() {
  for meters in stage.plot.y.ticks(40.0) {
    y = stage.plot.y.place(F64(meters))
    if y < 18.0 { continue }
    <path class="gridline" d="M 0 {y} h 36"/>
    <text x="6" y={y - 4.0}>"{meters} m"</text>
  }
  <Distances y={stage.size.y - 8.0}/>
}

pub view Distances(y: F64) {
  for meters in stage.plot.x.ticks(52.0) {
    x = stage.plot.x.place(F64(meters))
    if x < stage.size.x - 24.0 {
      <text x={x} y={y} text-anchor="middle">"{meters} m"</text>
    }
  }
}

// A proposal with another height for the hook is drawn there too.
pub view Towers() {
  <Tower hang={desk.hang}/>
  if adviser.preview?.rig is some(rig) and rig.hook_height != desk.plan.rig.hook_height {
    <g class="ghost-tower"><Tower hang={Hang.of(rig)}/></g>
  }
}

view Tower(hang: Hang) {
  live hook = stage.plot.place(hang.hook)
  live foot = stage.plot.y.place(F64(desk.plan.field.ground_below_hook()))

  <path class="tower" d="M {@hook.x - 15.0} {@foot} V {@hook.y - 9.0} h 15 v 9"/>
  for i, cabinet in hang.cabinets key i {
    face = stage.plot.place(cabinet.face())
    height = cabinet.height * stage.plot.y.scale()
    <rect class="box" x={face.x - 9.0} y={face.y - height / 2.0} width="11" height={height}/>
  }
}

// One person stands at every second place where the level is estimated, with their head at it.
pub view Crowd() {
  live tall = ear_height * stage.plot.y.scale()
  live head = (@tall * 0.11).clamp(1.2, stage.size.x / 190.0)

  for i, listener in desk.coverage.listeners key i {
    if i % 2 == 1 { continue }
    ear = stage.plot.place(desk.plan.field.ear_at(listener.distance))
    <g class="person">
      <circle cx={ear.x} cy={ear.y} r={@head}/>
      <rect
        x={ear.x - @head * 1.2}
        y={ear.y + @head * 1.3}
        width={@head * 2.4}
        height={@tall}
        rx={@head}
      />
      if i % 14 is 0 | 4 {
        <path
          d="M {ear.x - @head} {ear.y + @head * 2.4} l {-@head * 1.3} {-@head * 4.6}"
          stroke-width={@head * 0.6}
        />
      }
    </g>
  }
}

pub view Neighbors() {
  live fence = desk.plan.field.fence().point()
  live foot = stage.plot.place(@fence)
  live ear = stage.plot.place(desk.plan.field.ear_at(@fence.x))

  <g transform="translate({@foot.x} {@foot.y}) scale({stage.size.x / 780.0})">
    <path class="house" d="M 20 0 v -32 h -5 l 23 -20 l 9 8 v -7 h 6 v 12 l 8 7 h -5 v 32 z"/>
    <path class="window" d="M 27 -26 h 8 v 9 h -8 z m 14 0 h 8 v 9 h -8 z"/>
  </g>
  <g class="fence" class.over={desk.is_too_loud}>
    <line x1={@foot.x} y1={@foot.y} x2={@ear.x} y2={@ear.y}/>
    <circle cx={@ear.x} cy={@ear.y} r="4"/>
  </g>
}
