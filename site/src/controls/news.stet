// Tells the player when a well shuts off, and how each year went.
import widgets/toasts
import ../game
import ../rules/island { full_harvest }
import ./markers

live rests = game.island.rests
live harvests = game.island.harvests

var known_rests = game.island.rests

// Only a shut-off lengthens a rest. A well that starts shut is no news.
task report_wells {
  restart on @rests

  for id, plot in game.island.plots {
    if @rests[id] > @known_rests[id] {
      toasts.show("{markers.name_of(id, plot)} shut off by salt.", kind: :warning)
    }
  }

  @known_rests = @rests
}

task report_harvest {
  restart on @harvests

  baskets = @harvests.last() else return
  if baskets >= full_harvest {
    toasts.show("Year {@harvests.size} gave a full harvest!", kind: :success)
  } else {
    toasts.show("Year {@harvests.size} gave {baskets} of {full_harvest} baskets.")
  }
}

pub view News() {
  <toasts.ToastList/>
}
