// How the evening ended. This takes the place of the remarks.
import ./game
import ./names { Names }
import ./placard { Placard, Ways }
import ./saved_names
import ./story/script { Script }
import ./talk { Ending, Talk }
import ./wording { closing_paragraphs, headline, verdict }
import ./words { Narration }

pub view Curtain(ending: Ending) {
  live is_won = game.shown.now.has_admitted_in(:room)

  <Placard class="curtain {ending.name}" title={headline(ending)} title_id="ending">
    for i, paragraph in closing_paragraphs(game.shown, ending, game.night.script()) key i {
      <p class="epilogue"><Narration source={paragraph}/></p>
    }
    <p class="verdict">{verdict(game.shown, saved_names.current)}</p>
    <Ways>
      if not @is_won {
        <button class="primary" on.click={game.start_over()}>"Try the evening again"</button>
      }
      <button class.primary={@is_won} on.click={game.open(game.next_day)}>
        "Go on to {game.next_day.weekday()}"
      </button>
    </Ways>
  </Placard>
}
