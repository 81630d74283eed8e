// The buttons that choose what to build.
import icons { Icon }
import ../game
import ../rules/challenge { cistern_price, pond_price, well_price }
import ./hand { Tool }

pub view Toolbox() {
  <div class="panel toolbox" role="group" aria-label="What to build">
    for tool in Tool.all {
      <button
        class="plain"
        aria-pressed={hand.tool == tool}
        data-tip={tool.purpose}
        on.click={hand.pick_up(tool)}
      >
        match tool {
          :well => <Icon name={icons.fan}/>
          :cistern => <Icon name={icons.cylinder}/>
          :pond => <Icon name={icons.droplets}/>
        }
        {tool.label}
        if game.challenge is not none {
          <span class="badge-price" aria-hidden="true">{price_tag(tool)}</span>
        }
      </button>
    }
  </div>
}

fn price_tag(tool: Tool) -> Text {
  match tool {
    :well => "{well_price}+1/m"
    :cistern => "{cistern_price}"
    :pond => "{pond_price}"
  }
}
