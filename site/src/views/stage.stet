// The layout that the side view shares with the chart below it, so that their distances line up.
import ../desk
import ../drawing/glow
import ../drawing/section
import ../rules/point { Point }

var window_width = Window.size().0

task follow_window {
  loop {
    await Window.wait_for(["resize"])
    @window_width = Window.size().0
  }
}

// A phone gets a narrower drawing, so that its words aren't scaled down to nothing.
pub live size = if @window_width < 640 { Point(400.0, 250.0) } else { Point(780.0, 320.0) }

// This goes by the saved plan, so the scale holds still under a drag.
pub live plot = section.plot_for(desk.saved, @size)
pub live shades = glow.shades(desk.saved)

// Where the pointer is, in the units of a drawing that's as wide as these two.
pub fn place_of(event: PointerEvent) -> Point {
  Point(event.x, event.y).times(@size.x / event.width)
}
