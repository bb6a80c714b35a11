// Which cabinets hang in the chain, and the sizes of each kind.
import icons { Icon }
import widgets/toasts
import ./entry { Entry }
import ../desk
import ../rules/chain { Kind, max_cabinets }
import ../rules/rig { Model }
import ../words

var shown = Kind.a

pub view Cabinets() {
  <Count/>
  <TakeOut/>
  <Order/>
  <h3>"Sizes and spread"</h3>
  <div class="segmented" role="group" aria-label="Type of cabinet to edit">
    for kind in Kind.all {
      <button class="kind-{kind.name}" aria-pressed={kind == @shown} on.click={@shown = kind}>
        "Type {kind.letter}"
      </button>
    }
  </div>
  <ModelFields key={@shown} kind={@shown}/>
}

view Count() {
  live count = desk.plan.rig.chain.cabinets.size

  <div class="count">
    <h3>{@count.with_noun("cabinet", "cabinets")}</h3>
    <button
      class="icon"
      aria-label="Remove the bottom cabinet"
      disabled={@count == 1}
      on.click={desk.change(plan => plan.rig.chain.remove_cabinet())}
    >
      <Icon name={icons.minus}/>
    </button>
    <button
      class="icon"
      aria-label="Add a cabinet"
      disabled={@count == max_cabinets}
      on.click={desk.change(plan => plan.rig.chain.add_cabinet())}
    >
      <Icon name={icons.plus}/>
    </button>
  </div>
}

view TakeOut() {
  var last_chosen = 1
  live rig = desk.plan.rig
  live count = @rig.chain.cabinets.size

  // The chain may have got shorter since the number was chosen.
  live number = min(@last_chosen, @count)

  <div class="take-out">
    <select
      aria-label="Cabinet to take out"
      disabled={@count == 1}
      value={@number}
      on.change={@last_chosen = value}
    >
      for i, kind in @rig.chain.cabinets key i {
        <option value="{i + 1}">"{i + 1} · {kind.letter} · {@rig.model(kind).name}"</option>
      }
    </select>
    <button
      aria-label="Take out cabinet {@number}"
      disabled={@count == 1}
      on.click={take_out(@number - 1)}
    >
      "Take out"
    </button>
  </div>
}

fn take_out(cabinet: Size) {
  bend = desk.plan.rig.chain.bend_across(cabinet)
  desk.change(plan => plan.rig.chain.take_out(cabinet))

  news = "Took out cabinet {cabinet + 1}."
  sum = bend else return toasts.show(news)
  hinge = desk.plan.rig.chain.hinges[cabinet - 1]
  joined = "{news} The new hinge is at {words.pin(hinge)}"
  if hinge == sum {
    toasts.show("{joined}.")
  } else {
    toasts.show("{joined}, since there's no pin for {words.pin(sum)}.", kind: :warning)
  }
}

view Order() {
  <p class="hint">"The type of each, from the top down."</p>
  <div class="order">
    for i, kind in desk.plan.rig.chain.cabinets key i {
      <select
        class="kind-{kind.name}"
        aria-label="Type of cabinet {i + 1}"
        value={kind}
        on.change={desk.change(plan => plan.rig.chain.set_kind(i, value))}
      >
        for choice in Kind.all {
          <option value={choice.name}>"{i + 1} · {choice.letter}"</option>
        }
      </select>
    }
  </div>
}

view ModelFields(kind: Kind) {
  live model = desk.plan.rig.model(kind)

  fn set(change: fn(edit Model)) { desk.change(plan => change(edit plan.rig.models[Int(kind)])) }

  <div class="entries">
    <label>"Name" <input value={@model.name} on.change={set(it => it.name = value)}/></label>
    <Entry label="Spread (°)" amount={@model.spread} on.change={set(it => it.spread = value)}/>
    <Entry label="Height (cm)" amount={@model.height} on.change={set(it => it.height = value)}/>
    <Entry label="Depth (cm)" amount={@model.depth} on.change={set(it => it.depth = value)}/>
    <Entry label="Weight (kg)" amount={@model.weight} on.change={set(it => it.weight = value)}/>
    <Entry label="Level at 1 m (dB)" amount={@model.level} on.change={set(it => it.level = value)}/>
  </div>
  <p class="hint">
    "Spread is the vertical angle between a cabinet's -6 dB edges. Its level is what it plays during the show, and not its peak rating."
  </p>
}
