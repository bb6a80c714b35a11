// The sound in the air over the field, and the key to its colors.
import ./stage
import ../desk
import ../drawing/glow { Glow }

pub view Contours() {
  live glow = Glow(desk.sound, stage.plot)

  for i, level in stage.shades key i {
    <polygon class="contour shade-{i}" points={stage.plot.outline(@glow.contour(F64(level)))}/>
  }
  <polyline
    class="limit-contour"
    points={stage.plot.outline(@glow.contour(F64(desk.plan.fence_limit)))}
  />
}

pub view Key() {
  <div class="key hint">
    <span class="limit">"Fence limit"</span>
    <span class="shades">
      for i, level in stage.shades key i { <span class="shade-{i}">"{level}"</span> }
    </span>
    "dB"
  </div>
}
