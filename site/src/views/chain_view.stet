// The close-up of the chain.
import ./hardware
import ../desk
import ../drawing/close_up

pub view ChainView() {
  <section class="panel">
    <header><h2>"The chain"</h2></header>
    <svg
      id="chain"
      class="drawing"
      viewBox="0 0 {close_up.width} {close_up.height}"
      role="group"
      aria-label="The chain from the side"
    >
      <hardware.Aims/>
      <hardware.Frame/>
      for i, cabinet in desk.hang.cabinets key i {
        <hardware.Box index={i} cabinet={cabinet}/>
        if i > 0 { <hardware.Tag hinge={i - 1} below={cabinet}/> }
      }
      <hardware.PlumbLine/>
    </svg>
  </section>
}
