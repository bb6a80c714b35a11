import browser
import router
import widgets/toasts
import widgets/tooltips
import ./desk
import ./opener
import ./settings/settings { Settings }
import ./views/chain_view { ChainView }
import ./views/field_view { FieldView }
import ./views/figures { Figures }
import ./views/level_chart { LevelChart }
import ./views/plan_menu { OpenQuestion, PlanMenu }
import ./views/proposal_bar { ProposalBar }
import ./views/sheet_view { SheetDialog, SheetOnPaper }
import ./views/toolbar
import ./views/warnings { ChainWarnings }

// Nothing goes around the claims on when another plan may be opened.
claim never uses desk.replace_plan except [opener.open, opener.answer]

// A disk takes names of 255 bytes, and a browser adds up to 50 while it saves a second copy. It
// drops a file whose name is then too long, and tells the page nothing.
claim before Files.from_bytes(name, _, _) { name.size <= 255 - 50 }

claim before Files.download(file) {
  any Files.from_bytes(_, _, _) returned made { made == file }
}

fn button_under(event: PointerEvent) -> HTMLElement? {
  target = try (try (try browser.event_of(event.handle)).target).as<Element>()
  (try target.closest("button, [role=button], label:has([type=checkbox])")).as<HTMLElement>()
}

view Page() {
  var is_sheet_open = false

  // What's typed in a field isn't in the plan until it's entered, or the field is left.
  var is_typing = false
  var is_holding_focus = false

  task guard_typing {
    run while @is_typing

    await router.ask_before_leaving("Leave without what you've just typed?")
  }

  // Entering a field can move a button out from under the pointer, which would lose its click. So
  // a button takes the focus from such a field when it's released, and not when it's pressed.
  fn press(event: PointerEvent) {
    @is_holding_focus = @is_typing and button_under(event) is not none
    if @is_holding_focus { event.prevent_default() }
  }

  fn release(event: PointerEvent) {
    if @is_holding_focus and button_under(event) is some(button) { button.focus() }
  }

  <div
    class="app dark"
    on.keydown={toolbar.press(event)}
    on.input={@is_typing = true}
    on.change={@is_typing = false}
    on.focusout={@is_typing = false}
    on.mousedown={press(event)}
    on.mouseup={release(event)}
  >
    <header>
      <img src="/icon.svg" alt="" width="32" height="32"/>
      <h1>"Hanging Speaker Curve"</h1>
      <PlanMenu/>
      <toolbar.Toolbar on.open_sheet={@is_sheet_open = true}/>
    </header>
    <main>
      <ChainView/>
      <div class="results">
        <Figures/>
        if desk.is_unreadable {
          <p class="alert danger" role="alert">
            "Your last plan couldn't be read, so this is another. If you saved it to a file, open that."
          </p>
        }
        <ChainWarnings/>
        <ProposalBar/>
        <FieldView/>
        <LevelChart/>
      </div>
      <Settings/>
    </main>
    if @is_sheet_open { <SheetDialog on.close={@is_sheet_open = false}/> } else { <SheetOnPaper/> }
    <OpenQuestion/>
    <toasts.ToastList/>
    <tooltips.Tooltips/>
  </div>
}
