// The whole island, a day at a time.
import json { Json }
import ./aquifer { Aquifer }
import ./challenge { Mode }
import ./garden { Crop, Garden, Ration }
import ./layout { GardenId, PlotId, garden_count, holding_width, plot_count }
import ./ledger { Ledger }
import ./lens
import ./pipes { Rations }
import ./plots { Plot, Plots, Rests }
import ./runoff
import ./soil
import ./stores
import ./weather { Millimetres, days_a_year }
import ./well { Depth, Rate, Well }

// A column has 40 square metres of ground, so it gets 40 litres for each millimetre of rain.
const soaking_litres = 24
const running_litres = 16

// The baskets of a year in which no garden wants for anything.
pub const full_harvest = garden_count * days_a_year / garden.days_to_ripen

// `harvests` has the baskets of each year that's over, and `baskets` has this year's so far.
// `rations` is what each garden got on the latest day.
pub type Island {
  pub readonly day: Int = 0,
  pub readonly ledger: Ledger,
  pub readonly aquifer: Aquifer,
  pub readonly plots: Plots = [Plot.empty; plot_count],
  pub readonly rests: Rests = [0; plot_count],
  pub readonly gardens: List<Garden>,
  pub readonly rations: Rations = [Ration(); garden_count],
  pub readonly harvests: List<Int> = [],
  pub readonly baskets: Int = 0,
}
  claim are_works_in_order(@ledger, @plots, @rests)
  claim are_gardens_in_order(@gardens, @rations)
  claim are_harvests_in_order(@day, @harvests, @baskets)
  // An island keeps one ledger for good.
  claim every method { @ledger.follows(old @ledger) }
  // A player's move takes no time, brings in no water, and leaves the gardens alone.
  claim every pub method except [pass_day] {
    (@day, @ledger.rain, @ledger.seawater) == old (@day, @ledger.rain, @ledger.seawater)
      and identical((@gardens, @baskets, @harvests), old (@gardens, @baskets, @harvests))
  }
  // No move changes any plot's rest.
  claim every pub method except [pass_day] { @rests == old @rests }
  // Short of clearing a plot, it moves no water, and shuts or opens no well.
  claim every pub method except [pass_day, clear] {
    @ledger == old @ledger
      and every id, was in old @plots { was == :empty or @plots[id].is_adjusted_from(was) }
  }

// Every cistern and pond is within its size, and one that's removed leaves no water behind. No
// water waits in a spout overnight, the sun takes no salt, and a resting plot has no open well.
spec fn are_works_in_order(ledger: Ledger, built: Plots, rests: Rests) -> Bool {
  runoff.tanks_fit(ledger, built)
    and pipes.are_spouts_empty(ledger)
    and ledger.held[stores.air].salt == 0
    and plots.are_shut_when_due(built, rests)
}

// The gardens are in the order of their crops, and none has had more than its thirst.
spec fn are_gardens_in_order(gardens: [Garden], rations: Rations) -> Bool {
  gardens.size == garden_count
    and pipes.are_within_thirst(rations)
    and every id, garden in gardens { garden.crop == Crop.all[id] }
}

// There's a harvest for each year that's over, and no count is negative.
spec fn are_harvests_in_order(day: Int, harvests: [Int], baskets: Int) -> Bool {
  day >= 0
    and harvests.size == day / 360
    and baskets >= 0
    and every harvest in harvests { harvest >= 0 }
}

// An island on which nothing has been built.
pub fn Island.new() -> Island {
  Island {
    ledger: lens.opening_ledger(),
    aquifer: Aquifer(),
    gardens: Crop.all.map(crop => Garden(crop)),
  }
}

// ## Saving

// All of an island but its aquifer, which is the same on every island, apart from the latest day's
// flows, and those are only drawn. A save is tested against these claims as it's read, and against
// those of its parts. Only `mode` can be left out, as it is for free play, which was once the only
// kind.
type Save {
  day: Int,
  ledger: Ledger,
  plots: Plots,
  rests: Rests,
  gardens: List<Garden>,
  rations: Rations,
  harvests: List<Int>,
  baskets: Int,
  mode: Mode? = none,
}
  claim if @mode is some(mode) { mode.fits(@day, @harvests, @baskets, @plots) }
  claim are_works_in_order(@ledger, @plots, @rests)
  claim are_gardens_in_order(@gardens, @rations)
  claim are_harvests_in_order(@day, @harvests, @baskets)

Save is Json { is_saved = true }

pub fn Island.to_save(self, mode: Mode = :free) -> Text {
  proved require mode.fits(@day, @harvests, @baskets, @plots)

  json.encode(Save {
    day: @day,
    ledger: @ledger,
    plots: @plots,
    rests: @rests,
    gardens: @gardens,
    rations: @rations,
    harvests: @harvests,
    baskets: @baskets,
    mode: if mode == :free { none } else { mode },
  })
}

// This is none if the text can't be read, or if what it describes breaks a rule.
pub fn Island.from_save(text: Str) -> (Island, Mode)? {
  claim if result is some((found, mode)) {
    mode.fits(found.day, found.harvests, found.baskets, found.plots)
  }

  save = json.decode_saved<Save>(text) catch _ { return none }
  Save { day, ledger, plots: built, rests, gardens, rations, harvests, baskets, mode } = take save
  found = Island {
    day,
    ledger,
    aquifer: Aquifer(),
    plots: built,
    rests,
    gardens,
    rations,
    harvests,
    baskets,
  }

  (found, mode else :free)
}

pub spec fn Island.is_same_but_for_aquifer(self, other: Island) -> Bool {
  identical(self, Island { ..other, aquifer: @aquifer })
}

pub proof fn comes_back_the_same(saved: Island, mode: Mode) {
  require mode.fits(saved.day, saved.harvests, saved.baskets, saved.plots)
  claim if saved.to_save(mode: mode) returns text and Island.from_save(text) returns found {
    found is some((back, kept)) and back.is_same_but_for_aquifer(saved) and identical(kept, mode)
  }
}

// ## Building

pub fn Island.build(edit self, id: PlotId, plot: Plot) {
  // A new well starts shut just when its plot is resting.
  claim if (old @plots)[id] == :empty and plot is :well(_) {
    @plots[id] is :well(well) and well.is_shut == (@rests[id] > 0)
  }

  claim every at, was in old @plots {
    @plots[at].is_built_like(if at == id and was == :empty { plot } else { was })
  }

  if @plots[id] != :empty { return }
  built = match plot {
    :well(planned) => Plot.well(Well(planned.depth, planned.rate, is_shut: @rests[id] > 0))
    else => plot
  }

  plots.rebuild(edit @plots, id, built)
}

// Unlike a new well, one that's put back keeps its pump's setting, and is shut just if it was.
pub fn Island.put_back(edit self, id: PlotId, plot: Plot) {
  proved require plot.is_shut_when_due(@rests[id])

  if @plots[id] != :empty { return }
  plots.rebuild(edit @plots, id, plot)
  @plots[id] = plot
}

pub fn Island.sink_well(edit self, plot: PlotId, depth: Depth) {
  @build(plot, :well(Well(depth, 0)))
}

pub fn Island.set_depth(edit self, plot: PlotId, depth: Depth) {
  claim every id, was in old @plots { id == plot or @plots[id] == was }
  claim if (old @plots)[plot] is :well(was) {
    @plots[plot] is :well(now) and (now.depth, now.rate) == (depth, was.rate)
  }

  if edit @plots[plot] is :well(well) { well.depth = depth }
}

pub fn Island.set_rate(edit self, plot: PlotId, rate: Rate) {
  claim every id, was in old @plots { id == plot or @plots[id] == was }
  claim @plots[plot].is_built_like((old @plots)[plot])
  claim if (old @plots)[plot] is :well(was) {
    @plots[plot] is :well(now) and (now.depth, now.rate) == (was.depth, rate)
  }

  if edit @plots[plot] is :well(well) { well.rate = rate }
}

// The water in a plot's cistern or pond.
pub fn Island.litres_on(self, plot: PlotId) -> Int {
  claim if @plots[plot] is :empty | :well(_) { result == 0 }

  @ledger.held[stores.cistern(plot)].litres + @ledger.held[stores.pond(plot)].litres
}

pub fn Island.clear(edit self, plot: PlotId) {
  claim every id, was in old @plots {
    meant = if id == plot { Plot.empty } else { was }
    @plots[id].is_adjusted_from(meant) and @plots[id].is_built_like(meant)
  }

  // The only water that moves is this plot's, which goes to the sea.
  claim @ledger.held[stores.sea].litres == old (@ledger.held[stores.sea].litres + @litres_on(plot))
  claim every store, was in old @ledger.held {
    store == stores.cistern(plot)
      or store == stores.pond(plot)
      or store == stores.sea
      or @ledger.held[store] == was
  }

  plots.rebuild(edit @plots, plot, :empty)
  @ledger.empty_into_sea(stores.cistern(plot))
  @ledger.empty_into_sea(stores.pond(plot))
}

// ## Time

pub fn Island.pass_day(edit self) {
  // An open well shuts exactly when what it drew that day is over the limit.
  claim every id, plot in old @plots {
    if plot is :well(was) and not was.is_shut {
      @plots[id] is :well(well) and well.is_shut == (well.drawn.salt > 2 * well.drawn.litres)
    }
  }

  claim every id, was in old @plots { @plots[id].is_day_after(was) }

  // That starts 75 days of rest for its plot. Any other plot's rest gets a day shorter.
  claim every id, was in old @rests {
    has_shut = @plots[id] is :well(well) and well.drawn.salt > 2 * well.drawn.litres
    @rests[id] == (if has_shut { 75 } else { max(was - 1, 0) })
  }

  // No well draws on a plot before the day that its rest runs out.
  claim every id, was in old @rests {
    if was > 1 and @plots[id] is :well(well) { well.drawn.litres == 0 }
  }

  // The ledger takes in just the rain that falls on the land, which is 320 metres by 10.
  claim @ledger.rain == old @ledger.rain + 3200 * weather.rainfall(old @day)
    and @day == old @day + 1

  // No basket is taken back, and a year's are entered as its harvest after its last day.
  claim if @day % 360 == 0 {
    @harvests.last() is some(harvest)
      and harvest >= old @baskets
      and @harvests == old @harvests + [harvest]
      and @baskets == 0
  } else {
    @harvests == old @harvests and @baskets >= old @baskets
  }

  // The wells are run once, and so is the groundwater.
  claim pipes.run_wells.calls.size == 1 and Aquifer.flow.calls.size == 1
  claim never uses Well.pump except [pipes.run_wells]

  // The wells go by today's rests, so none is kept shut for a day too long.
  claim before pipes.run_wells(rests: left) {
    every id, was in old @rests { left[id] == max(was - 1, 0) }
  }

  // Each garden grows once, on just the water and the salt that the ledger gave it that day.
  claim every id, was in old @gardens {
    any ration: Ration {
      ration.is_within_thirst(was.crop)
        and ration.pumped.is_sweet()
        and is_entered(ration, id, @ledger, old @ledger)
        and identical(@gardens[id], was.grown_on(ration))
    }
  }

  for id in 0..plot_count { @rests[id] = max(@rests[id] - 1, 0) }
  rations = @move_water()
  for id, plot in @plots {
    if plot is :well(well) and not well.drawn.is_sweet() { @rests[id] = plots.rest_days }
  }

  @grow_gardens(rations)
  @rations = rations
  @day += 1
  if @day % days_a_year == 0 { @harvests.push(replace(edit @baskets, 0)) }
}

spec fn is_entered(ration: Ration, garden: GardenId, evening: Ledger, morning: Ledger) -> Bool {
  ration.rainwater + ration.pumped.litres == evening.litres_given(garden, morning)
    and ration.pumped.salt == evening.salt_given(garden, morning)
}

// Returns what each garden got.
fn Island.move_water(edit self) -> Rations {
  claim every id, was in old @plots { @plots[id].is_day_after(was) }
  claim every id, plot in @plots {
    if @rests[id] > 0 and plot is :well(well) { well.drawn.litres == 0 }
  }

  claim every id, ration in result { is_entered(ration, id, @ledger, old @ledger) }
  claim pipes.are_within_thirst(result)
  claim @harvests == old @harvests and @baskets == old @baskets and @rests == old @rests
  claim pipes.run_wells.calls.size == 1 and Aquifer.flow.calls.size == 1
  claim @ledger.rain == old @ledger.rain + 3200 * weather.rainfall(old @day) and @day == old @day

  if weather.storm(F32(@day)) > 0.8 { soil.flood(edit @ledger) }
  rain = weather.rainfall(@day)
  var rations: Rations = [Ration(); garden_count]
  for holding in 0..garden_count {
    invariant @ledger.rain == old @ledger.rain + 640 * rain * holding
    invariant every id, ration in rations { is_entered(ration, id, @ledger, old @ledger) }

    rations[holding].rainwater = @rain_on(holding, rain)
  }

  pipes.run_wells(edit @ledger, edit @plots, @rests, edit rations)
  @aquifer.flow(edit @ledger)
  rations
}

fn Island.grow_gardens(edit self, rations: Rations) {
  proved require pipes.are_within_thirst(rations)
  proved require every ration in rations { ration.pumped.is_sweet() }
  claim every id, was in old @gardens { identical(@gardens[id], was.grown_on(rations[id])) }
  claim @baskets >= old @baskets

  for id, ration in rations {
    if @gardens[id].grow(ration) { @baskets += 1 }
  }
}

// Returns the litres that the holding's garden got.
fn Island.rain_on(edit self, holding: GardenId, rain: Millimetres) -> Int {
  claim @plots == old @plots
  claim @ledger.rain == old @ledger.rain + 640 * rain
  claim runoff.has_watered(@ledger, old @ledger, holding, result)
  claim 0 <= result <= Crop.all[holding].thirst

  first = layout.west_shore + holding * holding_width
  for column in first..first + holding_width {
    invariant @ledger.is_same_outside(old @ledger, [:soil, :air, :rock])
    invariant @ledger.follows(old @ledger)
    invariant @ledger.rain == old @ledger.rain + rain * soaking_litres * (column - first)

    @ledger.rain_on(stores.soil(column, 0), rain * soaking_litres)
    soil.soak(edit @ledger, column)
  }

  runoff.collect(edit @ledger, @plots, holding, rain * running_litres * holding_width)
}
