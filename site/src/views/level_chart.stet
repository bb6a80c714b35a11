// The level at ear height, from the barrier to the fence.
import ./scenery
import ./stage
import ../adviser
import ../desk
import ../drawing/axis { Axis, Plot }
import ../rules/coverage { Coverage }
import ../rules/point { Point }

const height = 170.0
const foot = height - 24.0

// The scale has room for every shade and every level, in steps of 6 dB so that it seldom moves.
live levels = stage.shades.map(level => F64(level))
  + [F64(desk.plan.fence_limit), F64(desk.plan.wanted_level else desk.plan.fence_limit)]
  + levels_in(desk.coverage)
  + levels_in(adviser.coverage else desk.coverage)

live plot = Plot { x: stage.plot.x, y: Axis.around(@levels, 6.0, foot, 8.0) }

live back = @plot.x.place(F64(desk.plan.field.back().distance))
live limit = @plot.y.place(F64(desk.plan.fence_limit))
live limit_label = Point(min(@back + 6.0, @plot.x.end - 124.0), max(@limit - 6.0, 12.0))

// The fence is given a decibel of room, so that its dot stays clear of the distances below.
fn levels_in(coverage: Coverage) -> List<F64> {
  coverage.listeners.map(listener => listener.level) + [F64(coverage.fence) - 1.0]
}

pub view LevelChart() {
  var probe: F64? = none
  live place = @probe else F64(desk.plan.field.barrier().distance).round()
  live level = desk.sound.level_at(desk.plan.field.ear_at(@place))
  live reading = "{@level.to_fixed(1)} dB at {@place.to_fixed(0)} m"

  fn aim_probe(event: PointerEvent) { @probe = @plot.x.value_at(stage.place_of(event).x).round() }
  fn step_probe(meters: F64) { @probe = (@place + meters).clamp(0.0, @plot.x.high.round()) }

  <section class="panel">
    <header>
      <h2>"Level at ear height"</h2>
      <p class="hint" id="probe">
        if @probe is not none {
          {@reading}
        } else {
          "The flatter the line, the more even the sound."
        }
      </p>
      if adviser.coverage is not none {
        <p class="hint legend">
          <b class="current">"— Yours"</b><b class="proposed">"— Proposed"</b>
        </p>
      }
    </header>
    <svg
      id="levels"
      class="drawing"
      viewBox="0 0 {stage.size.x} {height}"
      role="slider"
      tabindex="0"
      aria-label="The level along the field"
      aria-valuemax={@plot.x.high.round()}
      aria-valuenow={@place}
      aria-valuetext={@reading}
      on.focus={@probe = @place}
      on.blur={@probe = none}
      on.keydown.left.prevent={step_probe(-1.0)}
      on.keydown.right.prevent={step_probe(1.0)}
      on.pointerdown={aim_probe(event)}
      on.pointermove={aim_probe(event)}
      on.pointerleave={@probe = none}
    >
      <Grid/>
      <Curve coverage={desk.coverage} class="current" class.over={desk.is_too_loud}/>
      if adviser.coverage is some(proposed) { <Curve coverage={proposed} class="proposed"/> }
      <WantedLine/>
      if @probe is some(distance) {
        <path class="probe" d="M {@plot.x.place(distance)} 0 V {foot}"/>
      }
    </svg>
  </section>
}

view Grid() {
  for level in @plot.y.ticks(20.0) {
    y = @plot.y.place(F64(level))
    <path class="gridline" d="M {@plot.x.start} {y} H {@plot.x.end}"/>
    <text x="6" y={y + 4.0}>"{level} dB"</text>
  }
  <scenery.Distances y={height - 8.0}/>
  <line class="limit-line" x1={@back} x2={@plot.x.end} y1={@limit} y2={@limit}/>
  <text x={@limit_label.x} y={@limit_label.y}>"Limit {desk.plan.fence_limit} dB"</text>
}

// The line spans the crowd, and its label follows it, above or below the fence limit's.
view WantedLine() {
  live front = @plot.x.place(F64(desk.plan.field.barrier().distance))

  level = desk.plan.wanted_level else return
  y = @plot.y.place(F64(level))
  above = min(y + 4.0, @limit_label.y - 15.0)
  baseline = if y <= @limit and above >= 12.0 { above } else { max(y + 4.0, @limit_label.y + 19.0) }

  <g class="wanted">
    <line x1={@front} x2={@back} y1={y} y2={y}/>
    <text x={@limit_label.x} y={baseline}>"Wanted {level} dB"</text>
  </g>
}

view Curve(coverage: Coverage, ...g) {
  live points = coverage.listeners.map(listener => Point(listener.distance, listener.level))
  live base = [Point(@points[@points.size - 1].x, @plot.y.low), Point(@points[0].x, @plot.y.low)]
  live fence = @plot.place(Point(F64(desk.plan.field.fence().distance), F64(coverage.fence)))

  <g ...>
    <polygon points={@plot.outline(@points + @base)}/>
    <polyline points={@plot.outline(@points)}/>
    <circle cx={@fence.x} cy={@fence.y} r="5"/>
  </g>
}
