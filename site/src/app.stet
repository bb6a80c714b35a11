import widgets/toasts
import widgets/tooltips
import ./desk
import ./opener
import ./typing
import ./settings/settings { Settings }
import ./views/chain_view { ChainView }
import ./views/field_view { FieldView }
import ./views/figures { Figures }
import ./views/level_chart { LevelChart }
import ./views/plan_menu { OpenQuestion, PlanMenu }
import ./views/proposal_bar { ProposalBar }
import ./views/sheet_view { SheetDialog, SheetOnPaper }
import ./views/toolbar
import ./views/warnings { ChainWarnings }

// Nothing goes around the claims on when another plan may be opened.
claim never uses desk.replace_plan except [opener.open, opener.answer]

// A disk takes names of 255 bytes, and a browser adds up to 50 while it saves a second copy. It
// drops a file whose name is then too long, and tells the page nothing.
claim before Files.from_bytes(name, _, _) { name.size <= 255 - 50 }

claim before Files.download(file) {
  any Files.from_bytes(_, _, _) returned made { made == file }
}

view Page() {
  var is_sheet_open = false

  <div
    class="app dark"
    on.keydown={toolbar.press(event)}
    on.input={typing.begin()}
    on.change={typing.end()}
    on.focusout={typing.end()}
    on.mousedown={typing.hold_focus(event)}
    on.mouseup={typing.pass_focus(event)}
  >
    <header>
      <img src="/icon.svg" alt="" width="32" height="32"/>
      <h1>"Hanging Speaker Curve"</h1>
      <PlanMenu/>
      <toolbar.Toolbar on.open_sheet={@is_sheet_open = true}/>
    </header>
    <main>
      <ChainView/>
      <div class="results">
        <Figures/>
        if desk.is_unreadable {
          <p class="alert danger" role="alert">
            "Your last plan couldn't be read, so this is another. If you saved it to a file, open that."
          </p>
        }
        <ChainWarnings/>
        <ProposalBar/>
        <FieldView/>
        <LevelChart/>
      </div>
      <Settings/>
    </main>
    if @is_sheet_open { <SheetDialog on.close={@is_sheet_open = false}/> } else { <SheetOnPaper/> }
    <OpenQuestion/>
    <toasts.ToastList/>
    <tooltips.Tooltips/>
  </div>
}
