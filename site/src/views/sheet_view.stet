// The pinning sheet, which is all that the page prints.
import icons { Icon }
import extra/data_table
import widgets/dialog
import ./hardware
import ./warnings { ChainWarnings }
import ../desk
import ../drawing/close_up
import ../rules/sheet { Row }
import ../words

// No column can be sorted, since the crew has to meet the cabinets in the order that they hang.
const columns = [
  data_table.column("number", "No.", sortable: false),
  data_table.column("name", "Cabinet", sortable: false, cell_class: "wrap"),
  data_table.column("pin", "Pin above", sortable: false),
  data_table.column("aim", "Aim", sortable: false),
  data_table.column("height", "Height", sortable: false),
  data_table.column("done", "Done", has_data: false),
]

pub view SheetDialog(on.close) {
  <dialog.Dialog class="light pinning-sheet" aria-label="The pinning sheet" on.close={on.close()}>
    <Sheet>
      <button class="primary" on.click={Window.print()}><Icon name={icons.printer}/>"Print"</button>
      <button on.click={on.close()}>"Close"</button>
    </Sheet>
  </dialog.Dialog>
}

// With this, the browser's own Print gives the sheet while the dialog is closed.
pub view SheetOnPaper() {
  <article class="light stack pinning-sheet paper-only"><Sheet/></article>
}

view Sheet(children: view()) {
  <header>
    <hgroup><h2>{desk.plan.title}</h2><p>"Pinning sheet, from top to bottom"</p></hgroup>
    children()
  </header>
  if desk.is_too_loud {
    <p class="alert danger">"This hang is over the fence limit."</p>
  }
  <ChainWarnings/>
  <Facts/>
  <div class="body"><Rows/><Picture/></div>
  <p class="muted small-print">
    "Each pin joins its cabinet to the one above. "
    "Heights are from the ground below the hook, and a cabinet's is to the middle of its face. "
    "Levels are estimates at this gain. No load limit has been checked, so follow the maker's manual."
  </p>
}

view Facts() {
  live rig = desk.plan.rig

  <dl class="facts">
    <div><dt>"Hook in hole"</dt><dd>"{@rig.frame.hole} from the front"</dd></div>
    <div><dt>"Hook height"</dt><dd>"{desk.plan.hook_above_ground()} m"</dd></div>
    <div><dt>"Frame tilt"</dt><dd>{words.aim(desk.hang.tilt)}</dd></div>
    <div><dt>"Load on the hook"</dt><dd>"{@rig.weight()} kg"</dd></div>
    <div><dt>"Lowest corner"</dt><dd>"{desk.plan.clearance().to_fixed(2)} m"</dd></div>
    <div><dt>"Gain"</dt><dd>"{@rig.gain} dB"</dd></div>
    <div>
      <dt>"In the field"</dt>
      <dd>"{desk.coverage.average} ±{desk.coverage.unevenness} dB"</dd>
    </div>
    if desk.plan.wanted_level is some(level) {
      <div><dt>"Wanted level"</dt><dd>"{level} dB"</dd></div>
    }
    <div><dt>"At the fence"</dt><dd>"{desk.coverage.fence} dB"</dd></div>
    <div><dt>"Fence limit"</dt><dd>"{desk.plan.fence_limit} dB"</dd></div>
  </dl>
}

view Rows() {
  live table = data_table.table(sheet.rows(desk.plan), row => "{row.number}", columns)

  <data_table.Table table={@table} label="Cabinets from top to bottom" class="rows" cards={false}>
    view cell(row, column) { <Cell row={row} column={column}/> }
  </data_table.Table>
}

view Cell(row: Row, column: Str) {
  match column {
    "number" => "{row.number}"
    "name" => "{row.kind.letter} · {row.name}"
    "pin" => if row.pin is some(pin) { <b>{words.pin(pin)}</b> } else { "frame" }
    "aim" => "{words.aim(row.aim)}"
    "height" => "{row.height.to_fixed(2)} m"
    else => <span class="tick-box"></span>
  }
}

view Picture() {
  <svg
    class="drawing"
    viewBox="0 0 {close_up.width} {close_up.height}"
    role="img"
    aria-label="The pinned chain"
  >
    <hardware.Frame/>
    for i, cabinet in desk.hang.cabinets key i {
      <hardware.Box index={i} cabinet={cabinet}/>
      if i > 0 { <hardware.Tag hinge={i - 1} below={cabinet}/> }
    }
  </svg>
}
