import widgets/toasts
import widgets/tooltips
import ./settings/settings { Settings }
import ./views/chain_view { ChainView }
import ./views/field_view { FieldView }
import ./views/figures { Figures }
import ./views/level_chart { LevelChart }
import ./views/proposal_bar { ProposalBar }
import ./views/toolbar

view Page() {
  <div class="app dark" on.keydown={toolbar.press(event)}>
    <header>
      <img src="/icon.svg" alt="" width="32" height="32"/>
      <h1>"Hanging Speaker Curve"</h1>
      <toolbar.Toolbar/>
    </header>
    <main>
      <ChainView/>
      <div class="results">
        <Figures/>
        <ProposalBar/>
        <FieldView/>
        <LevelChart/>
      </div>
      <Settings/>
    </main>
    <toasts.ToastList/>
    <tooltips.Tooltips/>
  </div>
}
