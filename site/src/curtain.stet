// How the evening ended. This takes the place of the remarks.
import ./game
import ./names { Names }
import ./saved_names
import ./story/script { Script }
import ./talk { Ending, Talk }
import ./wording
import ./words { Narration }

table headline(ending: Ending) -> Str {
  :both_admitted => "Four bare hands"
  :he_admitted   => "He said it himself"
  :walked_out    => "He has gone up to bed"
  :midnight      => "Midnight"
}

fn paragraphs(talk: Talk, ending: Ending, script: Script) -> List<Text> {
  match ending {
    :both_admitted => [script.epilogue, script.coda]
    :he_admitted => [script.epilogue]
    :walked_out => [
      "He takes his puppets with him. Nell listens to the stairs, all fourteen of them, and the door.",
    ]
    :midnight => [
      "The clock strikes, and he says that the boxes won't pack themselves. " + leftover(talk),
    ]
  }
}

fn leftover(talk: Talk) -> Str {
  if talk.now.admitted_in is none {
    "It's as it always was."
  } else {
    "It very nearly wasn't a story."
  }
}

// Says what counts between the two of them, and what doesn't.
fn verdict(talk: Talk, names: Names) -> Text {
  his = match talk.now.admitted_in {
    none => "He never said it outright."
    :room => "His admission counts."
    some(layer) =>
      "He only admitted it {wording.manner(:father, layer, names)}, so it doesn't count."
  }

  hers = match talk.confessed_in() {
    none => "Nell kept her own to herself."
    :room => "Nell made hers with bare hands, so it counts."
    some(layer) =>
      "Nell only made hers {wording.manner(:daughter, layer, names)}, so it doesn't count."
  }

  "{his} {hers}"
}

pub view Curtain(ending: Ending) {
  live is_won = game.shown.now.has_admitted_in(:room)

  <section class="curtain {ending.name}" aria-labelledby="ending">
    <h2 id="ending">{headline(ending)}</h2>
    for i, paragraph in paragraphs(game.shown, ending, game.night.script()) key i {
      <p class="epilogue"><Narration source={paragraph}/></p>
    }
    <p class="verdict">{verdict(game.shown, saved_names.current)}</p>
    <div class="ways">
      if not @is_won {
        <button class="primary" on.click={game.start_over()}>"Try the evening again"</button>
      }
      <button class.primary={@is_won} on.click={game.open(game.next_day)}>
        "Go on to {game.next_day.title()}"
      </button>
    </div>
  </section>
}
