// Whatever would lose water or an island for good asks first.
import widgets/dialog
import ../game
import ../rules/barn { challenge_years }
import ../rules/layout { PlotId }
import ../rules/session { Kind }
import ./hand
import ./names

pub live is_open = remove.running or undo.running or start_again.running or new_challenge.running

type Choice = unasked | awaited | made(Kind?)

var choice = Choice.unasked

pub action remove(id: PlotId) {
  skip if running

  litres = game.session.island.litres_on(id)
  if litres != 0 and not await agrees_to_spill(litres, id, "Remove", "Remove it") { return }
  game.clear(id)
  hand.deselect()
}

pub action undo() {
  skip if running

  move = game.session.undoable() else return
  hand.end(:undo)
  litres = game.session.litres_at_stake()
  if litres != 0 and not await agrees_to_spill(litres, move.plot, "Undo building", "Undo it") {
    return
  }

  game.undo()
  if move.was == :empty and hand.selected == move.plot { hand.deselect() }
}

// Asks before a `deed` that takes away the cistern or the pond on this plot.
fn agrees_to_spill(litres: Int, id: PlotId, deed: Str, accept: Str) -> Bool {
  await dialog.confirm(
    "{deed} this {names.noun_for(game.session.island.plots[id])}?",
    detail: "Its {litres.with_commas()} L would go to the sea.",
    accept: accept,
    is_destructive: true,
  )
}

pub action start_again() {
  skip if running

  kind = await ask_kind() else return
  game.start_again(kind)
  hand.deselect()
}

pub action new_challenge() {
  skip if running

  is_sure = await dialog.confirm(
    "Start a new challenge?",
    detail: "This island and its Record would be gone for good.",
    accept: "Start it",
    is_destructive: true,
  )
  if not is_sure { return }
  game.start_again(:challenge)
  hand.deselect()
}

// This is none if the player keeps the island. dialog.confirm can't offer two ways to accept.
pub fn ask_kind() -> Kind? {
  @choice = :awaited
  await until @choice != :awaited
  if @choice is :made(kind) { kind } else { none }
}

pub view Questions() {
  <dialog.ConfirmDialog/>
  if @choice == :awaited {
    <dialog.AlertDialog class="confirm" aria-label="Start again?" on.close={@choice = :made(none)}>
      <h2>"Start again?"</h2>
      <p>"This island and its harvests would be gone for good."</p>
      <p class="muted">
        "In free play, nothing costs anything. In the challenge, you pay in baskets for what you build, "
        "and have to feed the village for {challenge_years} years."
      </p>
      <div class="confirm-buttons">
        <button autofocus on.click={@choice = :made(none)}>"Cancel"</button>
        <button class="primary" on.click={@choice = :made(:free_play)}>"Free play"</button>
        <button class="primary" on.click={@choice = :made(:challenge)}>"Challenge"</button>
      </div>
    </dialog.AlertDialog>
  }
}
