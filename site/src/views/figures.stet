// The four figures that a technician watches.
import ../desk
import ../rules/rig { Tenths }
import ../words

pub view Figures() {
  live margin = desk.plan.fence_limit - desk.coverage.fence

  <dl class="figures">
    <Figure name="Unevenness" amount="±{desk.coverage.unevenness} dB">"Lower is more even"</Figure>
    <Figure name="Average level" amount="{desk.coverage.average} dB">
      if desk.plan.wanted_level is some(wanted) {
        <Difference excess={desk.coverage.average - wanted}/>
      }
      "Barrier {desk.coverage.front().to_fixed(0)}, back {desk.coverage.back().to_fixed(0)}"
    </Figure>
    <Figure name="At the fence" amount="{desk.coverage.fence} dB">
      if desk.is_too_loud {
        <b class="over">"{-@margin} dB over the limit"</b>
      } else if @margin == 0 {
        <b class="under">"Just within the limit"</b>
      } else {
        <b class="under">"{@margin} dB under the limit"</b>
      }
    </Figure>
    <Figure name="Frame tilt" amount={words.aim(desk.hang.tilt)}>
      "{desk.plan.rig.weight()} kg on hole {desk.plan.rig.frame.hole}"
    </Figure>
  </dl>
}

view Difference(excess: Tenths) {
  <div class="wanted" class.met={excess == 0}>
    if excess == 0 {
      "At the wanted level"
    } else {
      "{excess.abs()} dB {if excess > 0 { "over" } else { "under" }} wanted"
    }
  </div>
}

view Figure(name: Str, amount: Str, children: view()) {
  <div class="panel">
    <dt>{name}</dt>
    <dd class="amount">{amount}</dd>
    <dd class="hint">children()</dd>
  </div>
}
