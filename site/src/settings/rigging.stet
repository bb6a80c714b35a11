// The pins, the hook and the frame.
import widgets/toasts
import ./entry { Entry, OptionalEntry }
import ./pins { Pins }
import ../desk
import ../rules/plan { HookRange }
import ../rules/rig { HookHeight, Rig }

fn set(change: fn(edit Rig)) { desk.change(plan => change(edit plan.rig)) }

pub view Rigging() {
  live rig = desk.plan.rig

  <h3>"Pin angles"</h3>
  <Pins/>
  <h3>"Hook"</h3>
  <div class="entries">
    <Entry
      label="Hook height (m)"
      amount={@rig.hook_height}
      on.change={set(it => it.hook_height = value)}
    />
    <label>
      "In hole"
      <select value={@rig.frame.hole} on.change={set(it => it.frame.hook_at(value))}>
        for hole in 1..=@rig.frame.holes { <option value="{hole}">"{hole}"</option> }
      </select>
    </label>
  </div>
  if desk.plan.field.ground_below_hook() != 0 {
    <p class="hint">
      "That's {desk.plan.hook_above_ground()} m above the ground, which is level with the barrier."
    </p>
  }
  <Range/>
  <h3>"Frame"</h3>
  <div class="entries">
    <Entry
      label="Holes"
      amount={@rig.frame.holes}
      on.change={set(it => it.frame.set_holes(value))}
    />
    <Entry
      label="Hole spacing (cm)"
      amount={@rig.frame.spacing}
      on.change={set(it => it.frame.spacing = value)}
    />
    <Entry
      label="Frame weight (kg)"
      amount={@rig.frame.weight}
      on.change={set(it => it.frame.weight = value)}
    />
  </div>
  <p class="hint">
    "Hole 1 is over the top cabinet's front edge. A hole further back tips the chain down."
  </p>
}

view Range() {
  live range = desk.plan.hook_range

  <div class="entries">
    <OptionalEntry
      label="Lowest hook height (m)"
      amount={@range.lowest}
      example={desk.plan.rig.hook_height}
      on.change={set_range(value, @range.highest)}
    />
    <OptionalEntry
      label="Highest hook height (m)"
      amount={@range.highest}
      example={desk.plan.rig.hook_height}
      on.change={set_range(@range.lowest, value)}
    />
  </div>
  <p class="hint">"Once both are entered, a proposal sets the hook's height too."</p>
}

fn set_range(lowest: HookHeight?, highest: HookHeight?) {
  match HookRange.of(lowest, highest) {
    some(range) => desk.change(plan => plan.hook_range = range)
    none => toasts.show("The lowest hook height can't be above the highest.", kind: :warning)
  }
}
