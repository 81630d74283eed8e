// The buttons that choose what to build.
import icons { Icon }
import ./hand { Tool }

pub view Toolbox() {
  <div class="panel toolbox" role="group" aria-label="What to build">
    for tool in Tool.all {
      <button
        class="plain"
        aria-pressed={hand.tool == tool}
        data-tip={tool.purpose}
        on.click={hand.pick_up(tool)}
      >
        match tool {
          :well => <Icon name={icons.fan}/>
          :cistern => <Icon name={icons.cylinder}/>
          :pond => <Icon name={icons.droplets}/>
        }
        {tool.label}
      </button>
    }
  </div>
}
