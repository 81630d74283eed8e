// Tells the player when a well shuts off, how each year went, and of any trouble with saving.
import widgets/toasts
import ../game
import ../rules/barn { Entry, feast }
import ../rules/island { full_harvest }
import ./names
import ./prices

live rests = game.session.island.rests
live harvests = game.session.island.harvests

// What the island had when the page opened is old news.
var known_rests = game.session.island.rests
var known_years = game.session.island.harvests.size

// A repeat replaces the earlier warning. Only a toast with a button goes when its caller is
// stopped, so this one has a blank button, which the style sheet hides.
pub action warn(text: Text) {
  restart if running for text

  _ = await toasts.show_with_button(text, "", kind: :warning, duration: 5s)
}

// Only a shut-off lengthens a rest. A well that starts shut is no news.
task report_wells {
  restart on @rests

  for id, plot in game.session.island.plots {
    if @rests[id] > @known_rests[id] { warn("{names.name_of(id, plot)} shut off by salt.") }
  }

  @known_rests = @rests
}

task report_harvest {
  restart on @harvests

  if replace(edit @known_years, @harvests.size) >= @harvests.size { return }
  baskets = @harvests.last() else return
  if game.challenge is some(playing) and playing.barn.record.last() is some(entry) {
    toasts.show(
      feast_report(@harvests.size, entry),
      kind: if entry.is_hungry { :warning } else { :success },
      duration: 8s,
    )
  } else if baskets >= full_harvest {
    toasts.show("Year {@harvests.size} gave a full harvest!", kind: :success)
  } else {
    toasts.show("Year {@harvests.size} gave {baskets} of {full_harvest} baskets.")
  }
}

fn feast_report(year: Int, entry: Entry) -> Text {
  meal = if entry.is_hungry {
    "A hungry year: the village ate {entry.eaten} of {feast(year)}"
  } else {
    "The village feasted on {entry.eaten}"
  }

  "Year {year} gave {prices.baskets(entry.picked)}. {meal}, {entry.spoiled} spoiled, and the barn has {entry.left}."
}

task report_unusable_save {
  run while game.was_save_unusable

  toasts.show(
    "Your saved island couldn't be used, so this is a new one.",
    kind: :error,
    duration: 0s,
  )
}

task report_failed_save {
  run while game.has_save_failed

  toasts.show("This browser wouldn't save your island.", kind: :error, duration: 0s)
}

pub view News() {
  <toasts.ToastList/>
}
