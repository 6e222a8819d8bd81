// The buttons that step outside the conversation, and the hint above them.
import icons { Icon }
import ./game
import ./hint { Hint }
import ./remark { Move }
import ./saved_names
import ./scrolling { HintBox, SteadyButton, SteadyRow }
import ./stage/portrait { VoicePortrait }
import ./wording

pub view Toolbar() {
  live is_fresh = game.spoken.is_empty()
  live is_won = game.shown.now.has_admitted_in(:room)

  <HintBox class="whisper" role="status">
    if game.whisper is some(hint) {
      <VoicePortrait voice={:pantry}/>
      <p>{wording.whisper(hint, game.night, saved_names.current)}</p>
    }
  </HintBox>
  <SteadyRow class="toolbar">
    <SteadyButton class="ghost small" disabled={@is_won} on.click={game.ask_the_mouse()}>
      <Icon name={icons.rat}/>
      "Ask the smaller puppet"
    </SteadyButton>
    <SteadyButton class="ghost small" disabled={@is_fresh} on.click={game.take_back()}>
      <Icon name={icons.undo_2}/>
      "Take it back"
    </SteadyButton>
    <SteadyButton class="ghost small" disabled={@is_fresh} on.click={game.start_over()}>
      <Icon name={icons.rotate_ccw}/>
      "Start over"
    </SteadyButton>
  </SteadyRow>
}
