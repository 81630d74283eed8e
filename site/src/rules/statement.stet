// The ledger, summed up as two lists: where the water came from, and where it is.
import fields
import ./island { Island }
import ./stores { air, first_cistern, first_garden, first_pond, first_soil, first_spout }
import ./water { Water, sea_salinity }

pub data Line { name: Text, litres: Int, salt: Int }
Line is fields.Fields

// Says that the last line is the sum of the others, and is all that has come to the island. Both
// lists claim this, so their totals agree.
pub spec fn adds_up(lines: [Line], island: Island) -> Bool {
  total = lines.last() else return false
  entries = lines[..lines.size - 1]
  total.litres == entries.sum(entry => entry.litres)
    and total.salt == entries.sum(entry => entry.salt)
    and total.litres == island.ledger.rain + island.ledger.seawater
    and total.salt == 35 * island.ledger.seawater
}

pub fn sources(island: Island) -> List<Line> {
  claim adds_up(result, island)

  ledger = island.ledger
  with_total([
    Line { name: "Rain", litres: ledger.rain, salt: 0 },
    Line { name: "The sea", litres: ledger.seawater, salt: ledger.seawater * sea_salinity },
  ])
}

// The spouts are left out, since they're emptied before each day ends.
pub fn destinations(island: Island) -> List<Line> {
  claim adds_up(result, island)

  held = island.ledger.held
  with_total([
    line("In the rock", held[..first_soil]),
    line("In the soil", held[first_soil..first_pond]),
    line("In ponds", held[first_pond..first_spout]),
    line("In cisterns", held[first_cistern..first_garden]),
    line("Given to gardens", held[first_garden..]),
    line("Dried by the sun", [held[air]]),
    line("Gone to the sea", [held[stores.sea]]),
  ])
}

fn line(name: Str, waters: [Water]) -> Line {
  Line { name, litres: waters.sum(water => water.litres), salt: waters.sum(water => water.salt) }
}

fn with_total(lines: List<Line>) -> List<Line> {
  lines + [
    Line {
      name: "Total",
      litres: lines.sum(entry => entry.litres),
      salt: lines.sum(entry => entry.salt),
    },
  ]
}
