// The levels, the gain, and the marks on the ground as numbers.
import fields { Fields }
import icons { Icon }
import extra/data_table
import widgets/toasts
import ./entry { BareEntry, Entry, OptionalEntry }
import ../desk
import ../rules/field { Distance, Height, Mark, max_marks }

data Row is Fields { index: Size, name: Text, distance: Distance, height: Height }

const columns = [
  data_table.column("name", "Point", sortable: false),
  data_table.column("distance", "Distance", sortable: false),
  data_table.column("height", "Height", sortable: false),
  data_table.actions_column("Remove", width: 48),
]

pub view Venue() {
  <h3>"Levels"</h3>
  <div class="entries">
    <Entry
      label="Fence limit (dB)"
      amount={desk.plan.fence_limit}
      on.change={desk.change(plan => plan.fence_limit = value)}
    />
    <Entry label="Gain (dB)" amount={desk.plan.rig.gain} on.change={desk.set_gain(value)}/>
    <OptionalEntry
      label="Wanted level (dB)"
      amount={desk.plan.wanted_level}
      example={97}
      on.change={desk.set_wanted_level(value)}
    />
    <Entry
      label="Highest gain (dB)"
      amount={desk.plan.highest_gain}
      on.change={desk.change(plan => plan.highest_gain = value)}
    />
  </div>
  <p class="hint">
    "If you want an average level for the crowd, a proposal sets the gain too, up to the highest."
  </p>
  <h3>"Ground"</h3>
  <p class="hint">"In meters, with distances measured from below the hook."</p>
  <Marks/>
  <button
    disabled={desk.plan.field.marks.size == max_marks}
    on.click={desk.change(plan => plan.field.add_mark())}
  >
    <Icon name={icons.plus}/>
    "Add a point"
  </button>
}

view Marks() {
  live field = desk.plan.field
  live rows = List.filled_by(@field.marks.size, index => {
    mark = @field.marks[index]
    Row { index, name: @field.name_of(index), distance: mark.distance, height: mark.height }
  })

  live table = data_table.table(@rows, row => row.name, columns)

  <data_table.Table table={@table} label="Points on the ground" class="marks" cards={false}>
    view cell(row, column) { <Cell row={row} column={column}/> }
  </data_table.Table>
}

view Cell(row: Row, column: Str) {
  match column {
    "name" => "{row.name}"
    "distance" => <BareEntry
      label="{row.name} distance"
      amount={row.distance}
      on.change={move(row, Mark(value, row.height))}
    />
    "height" => <BareEntry
      label="{row.name} height"
      amount={row.height}
      on.change={move(row, Mark(row.distance, value))}
    />
    else => if desk.plan.field.is_inner(row.index) {
      <button
        class="ghost icon small"
        aria-label="Remove {row.name}"
        on.click={desk.change(plan => plan.field.remove(row.index))}
      >
        <Icon name={icons.x}/>
      </button>
    }
  }
}

fn move(row: Row, to: Mark) {
  desk.change(plan => plan.field.move(row.index, to))
  if desk.saved.field.marks[row.index] != to {
    toasts.show("{row.name} stopped short of its neighbor. Move that one first.", kind: :warning)
  }
}
