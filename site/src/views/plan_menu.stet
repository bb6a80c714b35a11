// The plan's name, and the menu that saves it to a file or starts from another.
import icons { Icon }
import json
import widgets/menus
import widgets/toasts
import ../desk
import ../opener
import ../rules/examples { Example }
import ../rules/plan { Plan }

var files_read = 0

pub view PlanMenu() {
  <input
    class="title"
    aria-label="Name of this hang"
    placeholder="Name this hang"
    value={desk.plan.title}
    on.change={desk.set_title(value)}
  />
  <menus.Menu class="ghost">
    view label() { "Plans" <Icon name={icons.chevron_down}/> }
    <menus.MenuItem on.click={download()}>"Save to a file"</menus.MenuItem>
    <menus.MenuItem on.click={Window.click_match("#plan-file", 0)}>"Open a file…"</menus.MenuItem>
    <hr/>
    for example in Example.all {
      <menus.MenuItem on.click={opener.open(example.plan())}>
        "Example: {example.title}"
      </menus.MenuItem>
    }
  </menus.Menu>

  // A new key replaces the field, so that the same file can be chosen again.
  <input
    type="file"
    id="plan-file"
    class="sr-only"
    aria-label="Plan file"
    tabindex="-1"
    accept=".json"
    key={@files_read}
    on.change={for file in event.files { open(file) }}
  />
}

fn download() {
  name: Text = if desk.plan.title.is_blank() { "hang" } else { desk.plan.title.trim() }
  Files.download(Files.from_bytes("{name}.json", "application/json", json.encode(desk.plan)))
}

action open(file: File) {
  queue if running

  text = await Files.read_text(file)
  @files_read += 1
  match json.try_decode<Plan>(text else "") {
    some(plan) => opener.open(plan)
    none => toasts.show("That file isn't a valid plan, so nothing has changed.", kind: :error)
  }
}
