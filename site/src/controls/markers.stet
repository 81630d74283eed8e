// Labels that are pinned to places in the picture: a button over each plot, and a scale of depth.
import icons { Icon }
import shading { Vec2, vec2 }
import ../game
import ../rules/challenge { price_of }
import ../rules/layout { PlotId, plot_count }
import ../rules/plots { Plot, Rest }
import ../scene/stage { metre }
import ./hand { Preview }
import ./names
import ./prices

pub view Markers() {
  for depth in [5, 10, 15, 20] {
    <Pinned at={vec2(6, F32(depth) * metre)}><span class="depth-mark">"{depth} m"</span></Pinned>
  }
  for id in 0..plot_count { <PlotButton id={id}/> }
  if hand.preview is some(preview) { <PreviewTag preview={preview}/> }
}

view PreviewTag(preview: Preview) {
  live y = if preview.plot is :well(well) { F32(well.depth) * metre - 1 } else { 1 }

  if preview.plot is :well(_) or preview.price is not none {
    <Pinned at={vec2(stage.plot_place(preview.id).x + 3.2, @y)}>
      <span class="tag planned">
        if preview.plot is :well(well) { <span>"{well.depth} m"</span> }
        if preview.price is some(price) {
          <span class="cost">
            {if price == 0 { "Free" } else { prices.baskets(price) }}
          </span>
        }
      </span>
    </Pinned>
  }
}

view Pinned(at: Vec2, children: view()) {
  live percent = (at - hand.camera.top_left) / hand.camera.size * 100

  <div class="pinned" style.left="{F64(@percent.x)}%" style.top="{F64(@percent.y)}%">
    children()
  </div>
}

view PlotButton(id: PlotId) {
  live plot = game.session.island.plots[id]
  live rest = game.session.island.rests[id]
  live shows_rest = @plot == :empty and @rest > 0
  live quote = if @plot == :empty and not game.is_over and game.challenge is some(playing) {
    some(prices.quote_building(hand.usual, playing.barn))
  } else {
    none
  }

  live tips =
    [@quote, if @shows_rest { some(rest_warning(@rest)) } else { none }].filter_map(tip => tip)

  <Pinned at={stage.plot_place(id) - vec2(0, button_height(@plot))}>
    <button
      class="plain tag"
      class.vacant={@plot == :empty}
      class.resting={@shows_rest}
      class.salty={@plot is :well(well) and well.is_shut}
      disabled={game.is_over and @plot == :empty}
      aria-label={names.name_of(id, @plot)}
      aria-pressed={hand.selected == id}
      data-tip={if @tips.is_empty() { none } else { @tips.join(" ") }}
      on.click={hand.use_on(id)}
    >
      match @plot {
        :empty if @shows_rest => "{@rest.with_noun("day", "days")}"
        :empty => <Icon name={icons.plus}/>
        :well(well) if well.is_shut => "Salt!"
        :well(well) if well.drawn.litres == 0 => "Idle"
        :well(well) => "{well.drawn.salinity().to_fixed(1)} g/L"
        :cistern => <Icon name={icons.cylinder}/>
        :pond => <Icon name={icons.droplets}/>
      }
      if @quote is not none { <span class="badge-price">"{price_of(hand.usual)}"</span> }
    </button>
  </Pinned>
}

fn rest_warning(rest: Rest) -> Text {
  "This plot is resting. A well here would stay shut for {rest.with_noun("more day", "more days")}."
}

table button_height(plot: Plot) -> F32 {
  :empty   => 1.6
  :well(_) => stage.label_height
  :cistern => 6.6
  :pond    => 4
}
