// The side view of the field.
import ./scenery
import ./sound_map
import ./stage

pub view FieldView() {
  <section class="panel">
    <header><h2>"The field"</h2></header>
    <svg
      id="field"
      class="drawing"
      viewBox="0 0 {stage.size.x} {stage.size.y}"
      role="img"
      aria-label="The field from the side"
    >
      <sound_map.Contours/>
      <scenery.Crowd/>
      <scenery.Ground/>
      <scenery.Tower/>
      <scenery.Neighbors/>
      <scenery.Rulers/>
    </svg>
    <footer>
      <p class="hint">
        "Heights are drawn at {(stage.plot.y.scale() / stage.plot.x.scale()).to_fixed(1)}× scale."
      </p>
      <sound_map.Key/>
    </footer>
  </section>
}
