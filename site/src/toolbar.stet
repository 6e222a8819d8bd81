// The buttons that step outside the conversation.
import icons { Icon }
import ./game
import ./hint { Hint }
import ./naming
import ./remark { Move }
import ./stage/portrait { VoicePortrait }
import ./wording { manner }

fn suggestion(move: Move) -> Text {
  "Psst. Try “{game.night.beat(move.remark).title}” {manner(:daughter, move.voice, naming.current)}."
}

fn remarks(count: Int) -> Text { count.with_noun("remark", "remarks") }

fn whispered(hint: Hint) -> Text {
  match hint {
    :say(move) => suggestion(move)
    :make_do(move, count) =>
      "{suggestion(move)} The best ending is out of reach unless you take back {remarks(count)}."
    :take_back(count) => "It can't be done from here. Take back {remarks(count)}."
  }
}

pub view Toolbar() {
  live is_fresh = game.spoken.is_empty()

  <div class="whisper" role="status">
    if game.whisper is some(hint) {
      <VoicePortrait voice={:pantry}/>
      <p>{whispered(hint)}</p>
    }
  </div>
  <div class="toolbar">
    <button
      class="ghost small"
      disabled={game.shown.now.has_admitted_in(:room)}
      on.click={game.ask_the_mouse()}
    >
      <Icon name={icons.rat}/>
      "Ask the smaller puppet"
    </button>
    <button class="ghost small" disabled={@is_fresh} on.click={game.take_back()}>
      <Icon name={icons.undo_2}/>
      "Take it back"
    </button>
    <button class="ghost small" disabled={@is_fresh} on.click={game.start_over()}>
      <Icon name={icons.rotate_ccw}/>
      "Start over"
    </button>
  </div>
}
