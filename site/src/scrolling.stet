// Keeps the toolbar under the finger, and a hint in view. The elements that this measures and
// scrolls are all drawn here, and scrolling.css has the styles that it relies on.
import browser
import ./game

// An evening's desk, which holds the hint and the toolbar. Monday's has neither, so it's a plain
// box.
pub view EveningDesk(children: view(), ...div) {<div id="evening-desk" ...>children()</div>}

pub view HintBox(children: view(), ...div) {<div id="hint-box" ...>children()</div>}

pub fn show_any_hint() {
  if game.whisper is not none { Window.scroll_into_view("hint-box") }
}

// The pixels that scrolling couldn't make up for, when the page shrank to fit the window.
var offset = 0.0

// Monday takes the row away, and it comes back in its own place.
task forget_offset {
  run while game.day == :monday

  @offset = 0.0
}

// A row of `SteadyButton`s.
pub view SteadyRow(children: view(), ...div) {
  <div id="steady-row" style.top="{@offset}px" ...>children()</div>
}

// Each button of the toolbar changes the height of what's above it, which would slide it from under
// the finger, and might put "Say it" there. This one stays where it was pressed.
pub view SteadyButton(children: view(), ...button) {
  <button on.click={stay_put()} ...>children()</button>
}

fn row_top() -> F64 {
  document.element("#steady-row").get_bounding_client_rect().top
}

// This starts before the caller's own handler, and finishes once that has been drawn.
action stay_put() {
  overlap if running

  top = row_top()
  if top >= F64(Window.size().1) { return }  // It was pressed by a key, from out of sight.
  @offset = 0.0
  await next_draw()
  if game.day == :monday { return }  // Another tab had opened it, and the row has gone.

  // It's the desk that scrolls in a wide window, and else the page.
  for scroller in ["#evening-desk", "html"] {
    document.element(scroller).scroll_by(0, row_top() - top)
  }

  @offset = top - row_top()
}
