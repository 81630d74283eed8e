// Tells the player when a well shuts off, and how each year went.
import widgets/toasts
import ../game
import ../rules/island { full_harvest }
import ./markers

live shut = game.island.plots.map(plot => plot is :well(well) and well.is_shut)
live harvests = game.island.harvests

var was_shut: List<Bool> = []

task report_wells {
  restart on @shut

  for id, plot in game.island.plots {
    if @shut[id] and @was_shut.get(id) != true {
      toasts.show("{markers.name_of(id, plot)} shut off by salt.", kind: :warning)
    }
  }

  @was_shut = @shut
}

task report_harvest {
  restart on @harvests

  baskets = @harvests.last() else return
  if baskets >= full_harvest {
    toasts.show("Year {@harvests.size} gave a full harvest!", kind: :success)
  } else {
    toasts.show("Year {@harvests.size} gave {baskets} of {full_harvest} baskets.")
  }
}

pub view News() {
  <toasts.ToastList/>
}
