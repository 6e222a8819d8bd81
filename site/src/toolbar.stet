// The buttons that step outside the conversation.
import browser
import icons { Icon }
import ./game
import ./hint { Hint }
import ./remark { Move }
import ./saved_names
import ./stage/portrait { VoicePortrait }
import ./wording { manner }

fn suggestion(move: Move) -> Text {
  "Psst. Try “{game.night.beat(move.remark).title}” {manner(:daughter, move.voice, saved_names.current)}."
}

fn remarks(count: Int) -> Text { count.with_noun("remark", "remarks") }

fn whispered(hint: Hint) -> Text {
  match hint {
    :say(move) => suggestion(move)
    :make_do(move, count) =>
      "{suggestion(move)} The best ending is out of reach unless you take back {remarks(count)}."
    :take_back(count) => "It can't be done from here. Take back {remarks(count)}."
  }
}

fn toolbar_top() -> F64 { document.element("#toolbar").get_bounding_client_rect().top }

pub view Toolbar() {
  live is_fresh = game.spoken.is_empty()

  // The pixels that scrolling couldn't make up for, when the page shrank to fit the window.
  var offset = 0.0

  // Each button changes the height of what's above it, which would slide it from under the finger,
  // and might put "Say it" there. It's the desk that scrolls in a wide window, and else the page.
  action stay_put() {
    overlap if running

    top = toolbar_top()
    if top >= F64(Window.size().1) { return }  // It was pressed by a key, from out of sight.
    @offset = 0.0
    await next_draw()
    if game.day == :monday { return }  // Another tab had opened it, and the toolbar has gone.
    for scroller in ["#desk", "html"] {
      document.element(scroller).scroll_by(0, toolbar_top() - top)
    }

    @offset = top - toolbar_top()
  }

  <div class="whisper" id="whisper" role="status">
    if game.whisper is some(hint) {
      <VoicePortrait voice={:pantry}/>
      <p>{whispered(hint)}</p>
    }
  </div>
  <div class="toolbar" id="toolbar" style.top="{@offset}px">
    <button
      class="ghost small"
      disabled={game.shown.now.has_admitted_in(:room)}
      on.click={
        stay_put()
        game.ask_the_mouse()
      }
    >
      <Icon name={icons.rat}/>
      "Ask the smaller puppet"
    </button>
    <button
      class="ghost small"
      disabled={@is_fresh}
      on.click={
        stay_put()
        game.take_back()
      }
    >
      <Icon name={icons.undo_2}/>
      "Take it back"
    </button>
    <button
      class="ghost small"
      disabled={@is_fresh}
      on.click={
        stay_put()
        game.start_over()
      }
    >
      <Icon name={icons.rotate_ccw}/>
      "Start over"
    </button>
  </div>
}
