// Whatever would lose water or an island for good asks first.
import widgets/dialog
import ../game
import ../rules/barn { challenge_years }
import ../rules/layout { PlotId }
import ../rules/session { Kind }
import ./hand

pub live is_open = remove.running or undo.running or start_again.running or new_challenge.running

type Choice = unasked | awaited | made(Kind?)

var choice = Choice.unasked

pub action remove(id: PlotId) {
  skip if running

  litres = game.session.island.litres_on(id)
  if litres != 0 {
    is_sure = await dialog.confirm(
      "Remove this {tank_on(id)}?",
      detail: "Its {litres.with_commas()} L would go to the sea.",
      accept: "Remove it",
      is_destructive: true,
    )
    if not is_sure { return }
  }

  game.clear(id)
  hand.deselect()
}

pub action undo() {
  skip if running

  move = game.session.undoable() else return
  hand.end(:undo)
  litres = game.session.litres_at_stake()
  if litres != 0 {
    is_sure = await dialog.confirm(
      "Undo building this {tank_on(move.plot)}?",
      detail: "Its {litres.with_commas()} L would go to the sea.",
      accept: "Undo it",
      is_destructive: true,
    )
    if not is_sure { return }
  }

  game.undo()
  if move.was == :empty and hand.selected == move.plot { hand.deselect() }
}

fn tank_on(id: PlotId) -> Str {
  if game.session.island.plots[id] == :pond { "pond" } else { "cistern" }
}

pub action start_again() {
  skip if running

  kind = await ask_kind() else return
  game.start_again(kind)
  hand.deselect()
}

pub action new_challenge() {
  skip if running

  is_sure = await dialog.confirm(
    "Start a new challenge?",
    detail: "This island and its Record would be gone for good.",
    accept: "Start it",
    is_destructive: true,
  )
  if not is_sure { return }
  game.start_again(:challenge)
  hand.deselect()
}

// This is none if the player keeps the island. dialog.confirm can't offer two ways to accept.
pub fn ask_kind() -> Kind? {
  @choice = :awaited
  await until @choice != :awaited
  if @choice is :made(kind) { kind } else { none }
}

pub view Questions() {
  <dialog.ConfirmDialog/>
  if @choice == :awaited {
    <dialog.AlertDialog class="confirm" aria-label="Start again?" on.close={@choice = :made(none)}>
      <h2>"Start again?"</h2>
      <p>"This island and its harvests would be gone for good."</p>
      <p class="muted">
        "In free play, nothing costs anything. In the challenge, you pay in baskets for what you build, "
        "and have to feed the village for {challenge_years} years."
      </p>
      <div class="confirm-buttons">
        <button autofocus on.click={@choice = :made(none)}>"Cancel"</button>
        <button class="primary" on.click={@choice = :made(:free_play)}>"Free play"</button>
        <button class="primary" on.click={@choice = :made(:challenge)}>"Challenge"</button>
      </div>
    </dialog.AlertDialog>
  }
}
