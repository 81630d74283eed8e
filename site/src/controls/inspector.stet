// The panel for the selected plot, which is where a well's pump and depth are set.
import icons { Icon }
import ../game
import ../rules/challenge { well_price }
import ../rules/condition { Condition, condition_of }
import ../rules/garden { Crop }
import ../rules/layout { PlotId }
import ../rules/plots { demand_on, gardens_of }
import ../rules/runoff { cistern_litres, pond_litres }
import ../rules/stores { Store }
import ../rules/water { salt_limit }
import ../rules/well { Depth, Well, max_depth, max_rate, min_depth }
import ./hand { Tool }
import ./names
import ./presses
import ./prices
import ./questions

pub view Inspector() {
  <section class="panel inspector" aria-label="Selected plot">
    if hand.selected is some(id) and game.session.island.plots[id] != :empty {
      <Details key={id} id={id}/>
    } else if game.is_over {
      <p class="hint">"The challenge is over. Open the Record to start another, or to carry on."</p>
    } else {
      <p class="hint">
        match hand.tool {
          :well => "Click under a + to sink a well to that depth, or click a well to set its pump."
          else => "Click a + to build. {hand.tool.purpose}."
        }
      </p>
      if game.challenge is some(playing) {
        <p class="hint price">
          if hand.plan is some((_, plot)) {
            {prices.quote_building(plot, playing.barn)}
          } else if hand.tool == :well {
            "A well costs {prices.baskets(well_price)}, plus 1 for each metre."
          } else {
            {prices.quote_building(hand.usual, playing.barn)}
          }
        </p>
      }
      <div class="legend">
        <span>"Sweet"</span><span>"Salt limit, {salt_limit} g/L"</span><span>"Brine"</span>
      </div>
    }
  </section>
}

view Details(id: PlotId) {
  live plot = game.session.island.plots[id]

  <header>
    <h2>{names.name_of(id, @plot)}</h2>
    <button class="ghost small" disabled={game.is_over} on.click={questions.remove(id)}>
      "Remove"
    </button>
    <button class="ghost small icon" aria-label="Deselect" on.click={hand.deselect()}>
      <Icon name={icons.x}/>
    </button>
  </header>
  match @plot {
    :well(well) => <WellControls id={id} well={well}/>
    :cistern => <Level tool={:cistern} store={stores.cistern(id)} capacity={cistern_litres}/>
    :pond => <Level tool={:pond} store={stores.pond(id)} capacity={pond_litres}/>
    :empty => {}
  }
}

view Level(tool: Tool, store: Store, capacity: Int) {
  <p class="report">
    "It holds {game.session.island.ledger.held[store].litres.with_commas()} of {capacity.with_commas()} L."
  </p>
  <p class="muted">"{tool.purpose}."</p>
}

view WellControls(id: PlotId, well: Well) {
  live demand = demand_on(game.session.island.plots, id)
  live condition = condition_of(
    well,
    id,
    game.session.island.rests[id],
    game.session.island.plots,
    game.session.island.ledger,
    game.session.island.rations,
  )
  live crops =
    gardens_of(game.session.island.plots, id).map(garden => Crop.all[garden].label).join(", ")
  live depth = if hand.trial is some((tried, depth)) and tried == id { depth } else { well.depth }

  <div class="sliders" key={presses.sliders_key}>
    <label>
      <span>"Pump " <b>"{well.rate.with_commas()} L a day"</b></span>
      <input
        type="range"
        aria-label="Pump"
        disabled={game.is_over}
        min="0"
        max="{max_rate}"
        step="100"
        value={well.rate}
        on.input={game.set_rate(id, value)}
      />
    </label>
    <DepthSlider id={id} depth={@depth}/>
    <button
      class="small"
      disabled={well.rate == @demand or game.is_over}
      on.click={game.set_rate(id, @demand)}
    >
      "Match gardens"
    </button>
  </div>
  if game.challenge is some(playing) {
    <p class="price" id="depth-price" aria-live="polite">
      if @depth == well.depth {
        "Free down to {playing.holes[id]} m, and 1 basket for each metre below."
      } else {
        {prices.quote("Going to {@depth} m", playing.price_of_depth(id, @depth), playing.barn)}
      }
    </p>
  }
  <p class="muted demand">"Its gardens ({@crops}) want {@demand.with_commas()} L a day."</p>
  <p class="report" class.salty={well.is_shut}>{report(@condition)}</p>
}

view DepthSlider(id: PlotId, depth: Depth) {
  // A browser reports a change as soon as a key goes down, which is too early to count as letting
  // go.
  var is_key_held = false

  <label>
    <span>"Depth " <b>"{depth} m"</b></span>
    <input
      type="range"
      aria-label="Depth"
      disabled={game.is_over}
      aria-describedby={if game.challenge is none { none } else { "depth-price" }}
      min="{min_depth}"
      max="{max_depth}"
      value={depth}
      on.input={hand.try_depth(id, value)}
      on.change={if not @is_key_held { hand.end(:slider_let_go) }}
      on.pointerup={hand.end(:slider_let_go)}
      on.pointercancel={hand.end(:slider_taken)}
      on.touchcancel={hand.end(:slider_left)}
      on.keydown={if is_sliding(event.key) { @is_key_held = true }}
      on.keyup={
        if is_sliding(event.key) {
          @is_key_held = false
          hand.end(:slider_let_go)
        }
      }
      on.blur={if replace(edit @is_key_held, false) { hand.end(:slider_left) }}
    />
  </label>
}

fn is_sliding(key: Str) -> Bool {
  key.starts_with("Arrow") or key is "Home" | "End" | "PageUp" | "PageDown"
}

fn report(condition: Condition) -> Text {
  match condition {
    :resting(days) => "Shut off by salt. It rests for {days.with_noun("more day", "more days")}."
    :shut(true) => "Shut off until its water clears. Try raising it."
    :shut(false) => "Shut off until its water clears."
    :brackish(true) => "Its water is brackish. Ease the pump, or raise the well."
    :brackish(false) => "Its water is brackish. Ease the pump."
    :spilling(litres) => "It spills {litres.with_commas()} L a day into the sea."
    :too_shallow(litres) => "At this depth it can give only {litres.with_commas()} L a day."
    :short(litres) => "Its gardens are {litres.with_commas()} L a day short in dry weather."
    :helped => "Another well is making up for it."
    :eased(litres) => "Rainwater has eased it to {litres.with_commas()} L a day."
    :enough => "It's giving its gardens all that they want."
  }
}
