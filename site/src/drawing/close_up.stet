// How the close-up of the chain is laid out. It's to scale, so its angles are true.
import ./axis { Axis, Plot }
import ../rules/hang { Cabinet, Hang, frame_height }
import ../rules/point { Point }
import ../rules/rig { Frame, Rig }

pub const width = 300.0
pub const height = 580.0

// The margins leave room for the hook above, and for the pins' tags to the right and below.
const top_left = Point(22.0, 36.0)
const bottom_right = Point(width - 52.0, height - 62.0)

pub fn plot_for(rig: Rig) -> Plot {
  hang = Hang.of(rig)
  corners =
    frame_outline(hang, rig.frame) + hang.cabinets.flat_map(cabinet => outline(cabinet, rig))
  across = Axis.around(corners.map(it => it.x), 0.01, top_left.x, bottom_right.x)
  down = Axis.around(corners.map(it => it.y), 0.01, bottom_right.y, top_left.y)
  scale = min(across.scale(), down.scale())
  spare = (across.scale() - scale) * (across.high - across.low) / 2.0
  Plot {
    x: Axis { ..across, start: across.start + spare, end: across.end - spare },
    y: Axis { ..down, start: down.end + scale * (down.high - down.low) },
  }
}

// A cabinet is drawn as a wedge, whose back would touch its neighbor's at the largest pin.
pub fn outline(cabinet: Cabinet, rig: Rig) -> List<Point> {
  largest = F64(rig.chain.pins[rig.chain.pins.size - 1]).to_radians()
  taper = min(cabinet.depth * (largest / 2.0).tan(), cabinet.height / 2.0)
  [
    cabinet.corner,
    cabinet.foot(),
    cabinet.foot().moved(cabinet.aim, ahead: -cabinet.depth, up: taper),
    cabinet.corner.moved(cabinet.aim, ahead: -cabinet.depth, up: -taper),
  ]
}

pub fn hole(hang: Hang, frame: Frame, number: Int) -> Point {
  hang.cabinets[0].corner.moved(hang.tilt, ahead: -frame.setback(number), up: frame_height)
}

pub fn frame_outline(hang: Hang, frame: Frame) -> List<Point> {
  rim = 0.05
  (front, back) = (hole(hang, frame, 1), hole(hang, frame, frame.holes))
  [
    front.moved(hang.tilt, ahead: rim, up: rim),
    front.moved(hang.tilt, ahead: rim, up: -frame_height),
    back.moved(hang.tilt, ahead: -rim, up: -frame_height),
    back.moved(hang.tilt, ahead: -rim, up: rim),
  ]
}
