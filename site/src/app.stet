import ./views/chain_view { ChainView }
import ./views/field_view { FieldView }
import ./views/figures { Figures }
import ./views/level_chart { LevelChart }

view Page() {
  <div class="app dark">
    <header>
      <img src="/icon.svg" alt="" width="32" height="32"/>
      <h1>"Hanging Speaker Curve"</h1>
    </header>
    <main>
      <ChainView/>
      <div class="results">
        <Figures/>
        <FieldView/>
        <LevelChart/>
      </div>
    </main>
  </div>
}
