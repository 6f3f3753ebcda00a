// The keyboard's shortcuts.
import widgets/shortcuts { Command }
import ./clock
import ./keeper
import ./panels/forecast

pub type Order = feed | inlet_a | inlet_b | inlet_c | paths | pause | hurry

pub const all: List<Command<Order>> = [
  Command { id: :feed, label: "Release a pinch", keys: "f" },
  Command { id: :inlet_a, label: "Choose inlet A", keys: "a" },
  Command { id: :inlet_b, label: "Choose inlet B", keys: "b" },
  Command { id: :inlet_c, label: "Choose inlet C", keys: "c" },
  Command { id: :paths, label: "Show or hide the paths", keys: "s" },
  Command { id: :pause, label: "Pause or go on", keys: "p" },
  Command { id: :hurry, label: "Speed up or slow down", keys: "h" },
]

var listener = shortcuts.Listener()

pub fn press(event: KeyEvent) {
  // A key that's held down would spend the day's food in a moment.
  if event.repeat { return }
  order = @listener.press(event, all) else return
  match order {
    :feed => keeper.feed()
    :inlet_a => keeper.choose_inlet(0)
    :inlet_b => keeper.choose_inlet(1)
    :inlet_c => keeper.choose_inlet(2)
    :paths => forecast.toggle_paths()
    :pause => clock.toggle_pace(:paused)
    :hurry => clock.toggle_pace(:hurried)
  }
}
