// The ledger, laid out for the player to check.
import extra/data_table
import ../game
import ../rules/statement { Line, destinations, sources }

pub view Accounts() {
  <p class="muted">"Every litre and every gram, including what was in the ground at the start."</p>
  <Account title="Where it came from" lines={sources(game.session.island)}/>
  <Account title="Where it is" lines={destinations(game.session.island)}/>
}

view Account(title: Str, lines: List<Line>) {
  live columns = [
    data_table.column("name", title, sortable: false),
    data_table.column("litres", "Water, L", sortable: false, numeric: true),
    data_table.column("salt", "Salt, g", sortable: false, numeric: true),
  ]
  live table = data_table.table(lines, entry => entry.name, @columns, is_paged: false)

  <data_table.Table table={@table} label={title} cards={false} class="account">
    view cell(entry, field) {
      match field {
        "litres" => "{entry.litres.with_commas()}"
        "salt" => "{entry.salt.with_commas()}"
        else => "{entry.name}"
      }
    }
  </data_table.Table>
}
