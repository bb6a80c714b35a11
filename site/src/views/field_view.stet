// The side view of the field.
import ./scenery
import ./stage

pub view FieldView() {
  <section class="panel">
    <header><h2>"The field"</h2></header>
    <svg
      id="field"
      class="drawing"
      viewBox="0 0 {stage.size.x} {stage.size.y}"
      role="img"
      aria-label="The field from the side"
    >
      <scenery.Crowd/>
      <scenery.Ground/>
      <scenery.Tower/>
      <scenery.Neighbors/>
      <scenery.Rulers/>
    </svg>
  </section>
}
