// Where the player chooses a remark and a voice, and says it.
import ./game
import ./layer { Layer }
import ./remark { Move, Remark }
import ./wording { manner, voice_name }
import ./words { Words }

pub view Composer() {
  <section class="composer" aria-label="Nell's next remark">
    <div class="voices" role="group" aria-label="Who says it">
      for voice in Layer.all {
        <button
          class="plain voice"
          data-layer={voice.name}
          aria-pressed={game.voice == voice}
          on.click={game.choose_voice(voice)}
        >
          {voice_name(:daughter, voice)}
        </button>
      }
    </div>
    <div class="remarks" id="remarks" role="group" aria-label="What to say" tabindex="-1">
      for remark in Remark.all { <RemarkCard move={Move { remark, voice: game.voice }}/> }
    </div>
    if game.move is some(move) {
      <Rehearsal move={move}/>
    } else {
      <p class="rehearsal blank">"Choose a remark, and try it in each voice before you say it."</p>
    }
  </section>
}

view RemarkCard(move: Move) {
  live obstacle = game.talk.now.obstacle_to(move)
  live title = game.night.beat(move.remark).title

  <button
    class="plain remark {move.remark.tone.name}"
    class.daunting={@obstacle == :too_little_nerve}
    aria-label={@title}
    aria-pressed={game.remark == move.remark}
    disabled={@obstacle is :already_said | :evening_over}
    on.click={game.choose_remark(move.remark)}
  >
    <span class="title">{@title}</span>
  </button>
}

view Rehearsal(move: Move) {
  <div class="rehearsal" data-layer={move.voice.name}>
    <Words line={game.night.her_line(move)}/>
    <button class="primary say" disabled={game.forecast is none} on.click={game.say()}>
      "Say it {manner(:daughter, move.voice)}"
    </button>
  </div>
}
