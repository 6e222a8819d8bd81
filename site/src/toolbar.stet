// The buttons that step outside the conversation.
import icons { Icon }
import ./game

pub view Toolbar() {
  live is_fresh = game.talk.exchanges.is_empty()

  <div class="toolbar">
    <button class="ghost small" disabled={@is_fresh} on.click={game.take_back()}>
      <Icon name={icons.undo_2}/>
      "Take it back"
    </button>
    <button class="ghost small" disabled={@is_fresh} on.click={game.start_over()}>
      <Icon name={icons.rotate_ccw}/>
      "Start over"
    </button>
  </div>
}
