// The side view of the field, where the slope is drawn and its marks are dragged.
import page
import ./scenery
import ./sound_map
import ./stage
import ../desk
import ../rules/field { Mark }
import ../rules/point { Point }
import ../rules/sketch

// A mark moves as far as the pointer has, so it doesn't jump when it's grabbed off center.
type Gesture = moving(mark: Size, start: Point) | drawing(stroke: List<Point>)

// How near a press has to be to take hold of a mark, in the drawing's units.
const reach = 16.0

var gesture: Gesture? = none

fn place_of_mark(index: Size) -> Point { stage.plot.place(desk.saved.field.marks[index].point()) }

fn mark_near(place: Point) -> Size? {
  var found: Size? = none, least = reach
  for index in 0..desk.saved.field.marks.size {
    gap = place_of_mark(index).minus(place).length()
    if gap <= least { (found, least) = (index, gap) }
  }

  found
}

fn press(event: PointerEvent) {
  // Entering what's being typed can move the drawing and its marks. So the mark is the one that was
  // seen under the pointer, and the gesture starts from where the pointer is afterward.
  seen = mark_near(stage.place_of(event))
  if not await desk.begin_drag(event) { return }
  box = page.rect("#field") else panic("the field is always drawn")
  place =
    stage.place_of(PointerEvent { ..event, x: event.client_x - box.x, y: event.client_y - box.y })
  @gesture = match seen {
    some(index) => :moving(index, place)
    none => :drawing([stage.plot.point_at(place)])
  }
}

fn follow(event: PointerEvent) {
  if not desk.is_dragging(event) { return }
  place = stage.place_of(event)
  match @gesture else return {
    :moving(index, start) => {
      to = Mark.nearest_to(stage.plot.point_at(place_of_mark(index).plus(place.minus(start))))
      desk.drag_to(event, plan => plan.field.move(index, to))
    }
    :drawing(so_far) => {
      stroke = so_far + [stage.plot.point_at(place)]
      desk.drag_to(event, plan => plan.field = sketch.redrawn(plan.field, stroke) else return)
      @gesture = :drawing(stroke)
    }
  }
}

pub view FieldView() {
  live stretch = stage.plot.y.scale() / stage.plot.x.scale()

  <section class="panel">
    <header>
      <h2>"The field"</h2>
      <p class="hint">"Draw across the crowd to shape its slope, or drag a point."</p>
    </header>
    <svg
      id="field"
      class="drawing"
      viewBox="0 0 {stage.size.x} {stage.size.y}"
      role="img"
      aria-label="The field from the side"
      on.pointerdown={await press(event)}
      on.pointermove={follow(event)}
      on.pointerup={desk.end_drag(event)}
      on.pointercancel={desk.cancel_drag()}
    >
      <sound_map.Contours/>
      <scenery.Crowd/>
      <scenery.Ground/>
      <scenery.Towers/>
      <scenery.Neighbors/>
      <scenery.Rulers/>
      for index, mark in desk.plan.field.marks key index { <MarkHandle index={index} mark={mark}/> }
    </svg>
    <footer>
      <p class="hint">"Heights are drawn at {@stretch.to_fixed(1)}× scale."</p>
      <sound_map.Key/>
    </footer>
  </section>
}

// A finger that starts on a mark drags it. Elsewhere, one that moves up or down scrolls the page.
view MarkHandle(index: Size, mark: Mark) {
  live at = stage.plot.place(mark.point())
  live is_moving =
    @gesture is some(:moving(held, _)) and held == index and desk.plan.field != desk.saved.field

  <g class="mark" transform="translate({@at.x} {@at.y})" on.touchstart={event.prevent_default()}>
    <circle class="reach" r={reach}/>
    <circle class="dot" r="5"/>
    if @is_moving {
      <text y="21">"{mark.distance} m, {mark.height} m high"</text>
    } else if not desk.plan.field.is_inner(index) {
      <text y="19">{desk.plan.field.name_of(index)}</text>
    }
  </g>
}
