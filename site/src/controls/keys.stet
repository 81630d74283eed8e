// The keyboard's shortcuts.
import widgets/shortcuts { Command }
import ../game { Speed }
import ./hand { Tool }
import ./questions

pub type Order = pick_up(Tool) | toggle(Speed) | undo | deselect

pub live commands: List<Command<Order>> = [
  Command { id: :pick_up(:well), label: "Build wells", keys: "1" },
  Command { id: :pick_up(:cistern), label: "Build cisterns", keys: "2" },
  Command { id: :pick_up(:pond), label: "Build ponds", keys: "3" },
  Command { id: :toggle(:paused), label: "Pause or play", keys: "p" },
  Command { id: :toggle(:fast), label: "Hurry or slow down", keys: "h" },
  Command { id: :undo, label: "Undo", keys: "mod+z" },
  Command { id: :deselect, label: "Deselect", keys: "escape" },
]

var listener = shortcuts.Listener()

pub fn press(event: KeyEvent) {
  order = @listener.press(event, @commands) else return
  match order {
    :pick_up(tool) => hand.pick_up(tool)
    :toggle(speed) => game.set_speed(if game.speed == speed { :steady } else { speed })
    :undo => questions.undo()
    :deselect => hand.deselect()
  }
}
