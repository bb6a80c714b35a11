// The plan's name, and the menu that saves it to a file or starts from another.
import icons { Icon }
import json
import widgets/dialog
import widgets/menus
import widgets/toasts
import ../desk
import ../opener
import ../rules/examples { Example }
import ../rules/plan { Plan }

var files_read = 0

pub view PlanMenu() {
  <input
    class="title"
    aria-label="Name of this hang"
    placeholder="Name this hang"
    value={desk.plan.title}
    on.change={desk.set_title(value)}
  />
  <menus.Menu class="ghost">
    view label() { "Plans" <Icon name={icons.chevron_down}/> }
    <menus.MenuItem on.click={_ = opener.download()}>"Save to a file"</menus.MenuItem>
    <menus.MenuItem on.click={Window.click_match("#plan-file", 0)}>"Open a file…"</menus.MenuItem>
    <hr/>
    for example in Example.all {
      <menus.MenuItem on.click={opener.open(example.plan())}>
        "Example: {example.title}"
      </menus.MenuItem>
    }
  </menus.Menu>

  // A new key replaces the field, so that the same file can be chosen again.
  <input
    type="file"
    id="plan-file"
    class="sr-only"
    aria-label="Plan file"
    tabindex="-1"
    accept=".json"
    key={@files_read}
    on.change={for file in event.files { open(file) }}
  />
}

fn name_of(plan: Plan) -> Text {
  if plan.title.is_blank() { "“Unnamed hang”" } else { "“{plan.title}”" }
}

// This names the plan that's on the desk now, which another tab may have changed.
pub view OpenQuestion() {
  other = opener.waiting else return

  <dialog.AlertDialog
    class="question"
    aria-labelledby="question-title"
    aria-describedby="question-detail"
    on.close={opener.answer(:cancel)}
  >
    <h2 id="question-title">"Replace {name_of(desk.plan)}?"</h2>
    <p id="question-detail">
      "{name_of(other)} will take its place, since this browser keeps only one plan."
    </p>
    <footer>
      <button class="primary" on.click={opener.answer(:save_first)}>
        "Save to a file, then open"
      </button>
      <button on.click={opener.answer(:discard)}>"Open without saving"</button>
      <button autofocus on.click={opener.answer(:cancel)}>"Cancel"</button>
    </footer>
  </dialog.AlertDialog>
}

action open(file: File) {
  queue if running

  text = await Files.read_text(file)
  @files_read += 1
  match json.try_decode<Plan>(text else "") {
    some(plan) => opener.open(plan)
    none => toasts.show("That file isn't a valid plan, so nothing has changed.", kind: :error)
  }
}
