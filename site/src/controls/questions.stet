// The moves that can't be undone ask first.
import widgets/dialog
import ../game
import ../rules/layout { PlotId }
import ./hand

pub live is_open = remove.running or start_again.running

pub action remove(id: PlotId) {
  skip if running

  litres = game.island.litres_on(id)
  if litres != 0 {
    is_sure = await dialog.confirm(
      "Remove this {if game.island.plots[id] == :pond { "pond" } else { "cistern" }}?",
      detail: "Its {litres.with_commas()} L would go to the sea.",
      accept: "Remove it",
      is_destructive: true,
    )
    if not is_sure { return }
  }

  game.clear(id)
  hand.deselect()
}

pub action start_again() {
  skip if running

  is_sure = await dialog.confirm(
    "Start again?",
    detail: "This island and its harvests would be gone for good.",
    accept: "Start a new island",
    is_destructive: true,
  )
  if not is_sure { return }
  game.start_again()
  hand.deselect()
}
