import ./layout { plot_count }
import ./stores { Store }

fn line_of(island: Island, name: Str, ids: [Store]) -> Line {
  held = island.ledger.held
  Line { name, litres: ids.sum(id => held[id].litres), salt: ids.sum(id => held[id].salt) }
}

test "in a storm, each line has the water and the salt of its own stores" {
  set_time_limit(120s)

  // The first and last plots' stores are next to those of other lines.
  (pond, cistern) = each((0, plot_count - 1), (plot_count - 1, 0))
  var island = Island()
  island.build(pond, :pond)
  island.build(cistern, :cistern)
  island.sink_well(4, 12)
  while island.day < 4 * 360 + 312 { island.pass_day() }

  soil = List.filled_by(104 * 3, at => Store(stores.soil(at / 3, at % 3)))
  expected = [
    line_of(island, "In the rock", List.filled_by(104 * 27, id => Store(id))),
    line_of(island, "In the soil", soil),
    line_of(island, "In ponds", [stores.pond(pond)]),
    line_of(island, "In cisterns", [stores.cistern(cistern)]),
    line_of(island, "Given to gardens", List.filled_by(5, id => stores.garden(id))),
    line_of(island, "Dried by the sun", [air]),
    line_of(island, "Gone to the sea", [stores.sea]),
  ]
  expect destinations(island)[..7] == expected
  expect expected.all(entry => entry.litres > 0)
  expect expected.map(entry => entry.salt > 0) == [true, true, false, false, true, false, true]
  expect sources(island)[0] == Line { name: "Rain", litres: island.ledger.rain, salt: 0 }
}
