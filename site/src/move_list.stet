// A table of every change to who lives here.
import locale
import extra/data_table { DataTable, FilterOption, column }
import ../../src/moves { MoveView }
import ../../src/state { Direction }

table direction_name(direction: Direction) -> Str {
  :moved_in  => "Moved in"
  :moved_out => "Moved out"
}

pub view MoveList(moves: List<MoveView>) {
  live directions =
    Direction.all.map(it => FilterOption { value: it.name, label: direction_name(it) })
  live columns = [
    column("name", "Who", cell_class: "wrap", also_shows: ["name_today"]),
    column("direction", "Move", options: @directions),
    // Earliest first would leave each day's moves backwards.
    column("day", "Day", sortable: false),
    column("steward", "Recorded by", cell_class: "wrap", also_shows: ["steward_today"]),
  ]
  live table = data_table.table(moves, it => "{it.number}", @columns)

  <DataTable table={@table} label="Moves" empty="No move has been recorded yet.">
    view cell(move, field) {
      match field {
        "name" => "{then_and_now(move.name, move.name_today)}"
        "day" => "{locale.date(move.day)}"
        "steward" => "{then_and_now(move.steward, move.steward_today)}"
        else => "{@table.cell_text(move, field)}"
      }
    }
  </DataTable>
}

fn then_and_now(name: Str, name_today: Str) -> Text {
  if name == name_today { name } else { "{name} (now {name_today})" }
}
