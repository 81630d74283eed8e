// The Undo button, which says what it would take back.
import icons { Icon }
import ../game
import ../rules/plots { Plot }
import ./names
import ./questions

pub view UndoButton() {
  // What was done, and where.
  live deed = game.session.undoable().map(move => {
    (deed_of(move.was, game.session.island.plots[move.plot]), names.whereabouts(move.plot))
  })

  <div class="panel undo">
    <button
      class="plain"
      disabled={@deed is none}
      aria-keyshortcuts="Control+Z Meta+Z"
      on.click={questions.undo()}
    >
      <Icon name={icons.undo_2}/>
      "Undo"
      if @deed is some((what, place)) { " " <small>{what} <span>" {place}"</span></small> }
    </button>
  </div>
}

fn deed_of(was: Plot, now: Plot) -> Text {
  match (was, now) {
    (:well(from), :well(to)) => if to.depth > from.depth { "lowering well" } else { "raising well" }
    (:empty, :well(_)) => "sinking well"
    (:empty, _) => "building {names.noun_for(now)}"
    else => "removing {names.noun_for(was)}"
  }
}
