// The ledger, laid out for the player to check.
import fields
import extra/data_table
import ../game
import ../rules/ledger { Ledger }
import ../rules/stores { air, first_cistern, first_garden, first_pond, first_soil, spout }
import ../rules/water { Water, sea_salinity }

data Line { name: Text, litres: Int, salt: Int }
Line is fields.Fields

fn line(name: Str, waters: [Water]) -> Line {
  Line { name, litres: waters.sum(water => water.litres), salt: waters.sum(water => water.salt) }
}

fn with_total(lines: List<Line>) -> List<Line> {
  lines + [
    Line {
      name: "Total",
      litres: lines.sum(entry => entry.litres),
      salt: lines.sum(entry => entry.salt),
    },
  ]
}

fn sources(ledger: Ledger) -> List<Line> {
  with_total([
    Line { name: "Rain", litres: ledger.rain, salt: 0 },
    Line { name: "The sea", litres: ledger.seawater, salt: ledger.seawater * sea_salinity },
  ])
}

// The spout is left out, since it's emptied before each day ends.
fn destinations(held: [Water]) -> List<Line> {
  with_total([
    line("In the rock", held[..first_soil]),
    line("In the soil", held[first_soil..first_pond]),
    line("In ponds", held[first_pond..spout]),
    line("In cisterns", held[first_cistern..first_garden]),
    line("Given to gardens", held[first_garden..]),
    line("Dried by the sun", [held[air]]),
    line("Gone to the sea", [held[stores.sea]]),
  ])
}

pub view Accounts() {
  <p class="muted">"Every litre and every gram, including what was in the ground at the start."</p>
  <Account title="Where it came from" lines={sources(game.island.ledger)}/>
  <Account title="Where it is" lines={destinations(game.island.ledger.held)}/>
}

view Account(title: Str, lines: List<Line>) {
  live columns = [
    data_table.column("name", title, sortable: false),
    data_table.column("litres", "Water, L", sortable: false, numeric: true),
    data_table.column("salt", "Salt, g", sortable: false, numeric: true),
  ]
  live table = data_table.table(lines, entry => entry.name, @columns, is_paged: false)

  <data_table.Table table={@table} label={title} cards={false} class="account">
    view cell(entry, field) {
      match field {
        "litres" => "{entry.litres.with_commas()}"
        "salt" => "{entry.salt.with_commas()}"
        else => "{entry.name}"
      }
    }
  </data_table.Table>
}
