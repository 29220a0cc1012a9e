// The keyboard, and the sheet that explains the game.
import shading { vec2 }
import widgets/dialog
import widgets/shortcuts { Command }
import ../commands { Pace }
import ../rules/hand { Tool }
import ../session { send }

type Key =
  | nudge(x: F32, y: F32)
  | reach(x: F32, y: F32)
  | grab
  | bend(F32)
  | escape
  | choose(Tool)
  | follow
  | toggle(Pace)
  | look_back
  | look_forward
  | heat
  | help

const keys: List<Command<Key>> = [
  Command { id: :nudge(-2.0, 0.0), label: "Move the light, or what's held, left", keys: "left" },
  Command { id: :nudge(2.0, 0.0), label: "Move it right", keys: "right" },
  Command { id: :nudge(0.0, -2.0), label: "Move it up", keys: "up" },
  Command { id: :nudge(0.0, 2.0), label: "Move it down", keys: "down" },
  Command { id: :reach(-1.0, 0.0), label: "Move the hand left", keys: "shift+left" },
  Command { id: :reach(1.0, 0.0), label: "Move the hand right", keys: "shift+right" },
  Command { id: :reach(0.0, -1.0), label: "Move the hand up", keys: "shift+up" },
  Command { id: :reach(0.0, 1.0), label: "Move the hand down", keys: "shift+down" },
  Command { id: :grab, label: "Grab, strew, rake or baste, or stop", keys: "g" },
  Command { id: :bend(0.2), label: "Bend the dish", keys: "]" },
  Command { id: :bend(-0.2), label: "Flatten the dish", keys: "[" },
  Command { id: :escape, label: "Let go, or go back to now", keys: "escape" },
  Command { id: :choose(:hand), label: "Hand", keys: "1" },
  Command { id: :choose(:straw), label: "Straw", keys: "2" },
  Command { id: :choose(:rake), label: "Rake", keys: "3" },
  Command { id: :choose(:baste), label: "Baste", keys: "4" },
  Command { id: :follow, label: "Follow the sun", keys: "f" },
  Command { id: :toggle(:paused), label: "Pause", keys: "p" },
  Command { id: :toggle(:hurried), label: "Hurry", keys: "." },
  Command { id: :look_back, label: "Look back", keys: "z" },
  Command { id: :look_forward, label: "Step forward", keys: "x" },
  Command { id: :heat, label: "Heat view", keys: "h" },
  Command { id: :help, label: "How to cook", keys: "?" },
]

var listener = shortcuts.Listener()

pub fn hear(event: KeyEvent) {
  if session.asked_for is not none { return }
  report = session.latest else return
  match (@listener.press(event, keys) else return) {
    :nudge(x, y) => send(:nudge(vec2(x, y)))
    :reach(x, y) => send(:reach(vec2(x, y)))
    // A key that's held down repeats, which would drop what it had just taken.
    :grab => if not event.repeat { send(:press_or_release) }
    // So would the Escape that has just closed a dialog.
    :escape => if not event.repeat { send(:escape) }
    :bend(pull) => send(:bend(pull))
    :choose(tool) => send(:choose(tool))
    :follow => send(:follow(not report.is_following))
    :toggle(pace) => send(:set_pace(if report.pace == pace { :steady } else { pace }))
    :look_back => send(:look_back)
    :look_forward => send(:look_forward)
    :heat => session.toggle_heat_view()
    :help => session.show_help(true)
  }
}

pub view Help() {
  <dialog.Dialog class="help" aria-label="How to cook" on.close={session.show_help(false)}>
    <h2>"How to cook"</h2>
    <p>"Dinner is sliced open at sunset. It should be cooked through, not burnt, and still hot."</p>
    <ul>
      <li>
        "Drag in the open air to aim the dish, or pull a red grip to bend it. The light is tightest at the ring, and wanders as the sun moves."
      </li>
      <li>
        "Light heats only the first thing that it lands on. Food is slow to pass heat inward, so a tight spot chars it around a raw heart."
      </li>
      <li>"Iron spreads heat, and stone stores it. Glass lets light in and keeps the wind out."</li>
      <li>"Straw holds heat in long after the clouds have come."</li>
      <li>
        "Food browns only once it's dry. With Baste, press a food to give back the water it has lost, even in a pot or under straw. There are three spoonfuls an afternoon. They undo no burning, and a scorching crust boils its share away, so baste early."
      </li>
    </ul>
    <h3>"Looking back"</h3>
    <ul>
      <li>
        "The camp is remembered every five minutes. Drag along the forecast bar, or press Look back, to see it as it was. The afternoon waits until you press Back to now."
      </li>
      <li>
        "The chart follows each food's heart and its hottest cell, and the food is tagged with its line's color. At sunset, press a time in a verdict to see the camp just before it."
      </li>
      <li>
        "Cook on from here makes that moment the present, paused, and forgets what came after. Stars are earned as ever."
      </li>
    </ul>
    <shortcuts.Sheet commands={keys}/>
    <button class="primary" on.click={session.show_help(false)}>"Back to the camp"</button>
  </dialog.Dialog>
}
