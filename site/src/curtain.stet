// How the evening ended. This takes the place of the remarks.
import ./game
import ./names { Names }
import ./saved_names
import ./story/script { Script }
import ./talk { Ending, Talk }
import ./wording { closing_paragraphs, headline, verdict }
import ./words { Narration }

pub view Curtain(ending: Ending) {
  live is_won = game.shown.now.has_admitted_in(:room)

  <section class="curtain {ending.name}" aria-labelledby="ending">
    <h2 id="ending">{headline(ending)}</h2>
    for i, paragraph in closing_paragraphs(game.shown, ending, game.night.script()) key i {
      <p class="epilogue"><Narration source={paragraph}/></p>
    }
    <p class="verdict">{verdict(game.shown, saved_names.current)}</p>
    <div class="ways">
      if not @is_won {
        <button class="primary" on.click={game.start_over()}>"Try the evening again"</button>
      }
      <button class.primary={@is_won} on.click={game.open(game.next_day)}>
        "Go on to {game.next_day.title()}"
      </button>
    </div>
  </section>
}
