// Whether a press on the scene counts. Two places decide that, each from what only it can know.
//
// The page decides first, here, by what the browser tells it. It follows one press at a time, of
// the main button or a finger, and sends the world nothing of one that closes the list of
// afternoons. So the world hears a single pointer, whose presses begin and end in turn.
//
// The world then decides what such a press does, in `World.obey`. It sets aside one that goes down
// on the past, since the page only learns of a look a frame after it has begun.
import browser
import ./panels/header

// `pointer` is the browser's number for the mouse or the finger that's down.
data Press { pointer: Int, is_closing_list: Bool }

var current: Press? = none
var was_list_open = false

// The list has gone by the time that a press reaches the canvas. The window's first capturing
// listener hears it before all others, so call this just once, before there's any list.
pub fn watch_list() {
  window.on_pointerdown(_ => @was_list_open = header.is_list_drawn(), capture: true)
}

// Returns whether the world should hear that this pointer has gone down.
pub fn begin(event: PointerEvent) -> Bool {
  // A second finger would snatch what the first is holding.
  if event.button != 0 or @current is not none { return false }

  @current = Press { pointer: event.id, is_closing_list: @was_list_open }
  not @was_list_open
}

// Whether the world should hear where this pointer is. Between presses, it hears any of them.
pub fn is_followed(event: PointerEvent) -> Bool {
  down = @current else return true
  down.pointer == event.id and not down.is_closing_list
}

// Returns whether the world should hear that this pointer's press is over.
pub fn end(event: PointerEvent) -> Bool {
  if @current?.pointer != event.id { return false }

  was_followed = is_followed(event)
  @current = none
  was_followed
}
