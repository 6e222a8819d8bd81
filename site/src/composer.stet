// Where the player chooses a remark and a voice, and says it.
import icons { Icon }
import ./game
import ./keepsake { keepsake_for }
import ./layer { outward }
import ./remark { Move, Tone }
import ./saved_names
import ./stage/portrait { VoicePortrait }
import ./wording { manner, signed, voice_name }
import ./words { Narration, Words }

table tone_name(tone: Tone) -> Str {
  :warm      => "Warm"
  :hard      => "Hard"
  :owning_up => "Her admission"
  :asking    => "The question"
  :keepsake  => "Keepsake"
}

pub view Composer() {
  <section class="composer" aria-label="Nell's next remark">
    <div class="voices" role="group" aria-label="Who says it">
      for voice in outward {
        <button
          class="plain voice"
          class.named={saved_names.current.has_named(:daughter, voice)}
          data-layer={voice.name}
          aria-pressed={game.voice == voice}
          on.click={game.choose_voice(voice)}
        >
          <VoicePortrait voice={voice}/>
          {voice_name(:daughter, voice, saved_names.current)}
        </button>
      }
    </div>
    <div class="remarks" id="remarks" role="group" aria-label="What to say" tabindex="-1">
      for remark in game.night.remarks() {
        <RemarkCard move={Move { remark, voice: game.voice }}/>
      }
    </div>
    if game.move is some(move) {
      <Rehearsal move={move}/>
    } else if game.unanswered is not none {
      <p class="rehearsal blank">"He's listening…"</p>
    } else if game.spoken.is_empty() {
      <Welcome/>
    } else {
      <p class="rehearsal blank">"Choose a remark, and try it in each voice before you say it."</p>
    }
  </section>
}

view Welcome() {
  <div class="rehearsal blank welcome">
    <p>
      "You are Nell. " <b>"Choose a remark, and who says it:"</b>
      <Narration source=" you, [your Fox], or [the Fox]'s tiny [Mouse]. "/>
      "The smaller the puppet, the safer it is to hear, and the easier to wave off."
    </p>
    <p>
      <Narration source="Dad hides behind [a Bear], who hides behind [a Moth]. "/>
      "Nothing that they admit counts."
    </p>
  </div>
}

view RemarkCard(move: Move) {
  live obstacle = game.shown.now.obstacle_to(move)
  live is_held = game.held.allow(move.remark)
  live is_being_used_up = game.unanswered?.remark == move.remark and move.remark != :question
  live is_spent = @obstacle == :already_said or @is_being_used_up
  live title = game.night.beat(move.remark).title

  <button
    class="plain remark {move.remark.tone.name}"
    class.daunting={@obstacle == :too_little_nerve}
    class.missing={not @is_held}
    class.spent={@is_spent}
    aria-label={@title}
    aria-describedby="effects-{move.remark.name}"
    aria-pressed={game.remark == move.remark}
    disabled={@is_spent or not @is_held}
    on.click={game.choose_remark(move.remark)}
  >
    <small class="tone">{tone_name(move.remark.tone)}</small>
    <span class="title">{@title}</span>
    <span class="effects" id="effects-{move.remark.name}">
      if not @is_held and keepsake_for(move.remark) is some(keepsake) {
        "Win it on {keepsake.won_on.weekday}"
      } else {
        <Effect icon={icons.heart} name="comfort" change={move.warmth()}/>
        <Effect icon={icons.anchor} name="sunk in" change={move.weight()}/>
        <Effect icon={icons.flame} name="nerve" change={-move.nerve_cost()}/>
      }
    </span>
  </button>
}

view Effect(icon: icons.Drawing, name: Str, change: Int) {
  if change != 0 {
    <span class="effect" class.loss={change < 0}>
      <Icon name={icon}/>
      <span class="sr-only">"{name} "</span>
      {signed(change)}
    </span>
  }
}

view Rehearsal(move: Move) {
  <div class="rehearsal" data-layer={move.voice.name}>
    <Words line={game.night.her_line(move)}/>
    if game.forecast is some(exchange) {
      <p
        class="forecast {exchange.reply.name}"
        class.wasteful={move.wastes_her_admission()}
        role="status"
      >
        {wording.forecast(exchange, saved_names.current)}
      </p>
    } else {
      <p class="forecast" role="status">
        {wording.shortfall(move, game.shown.now, saved_names.current)}
      </p>
    }
    <button class="primary say" disabled={game.forecast is none} on.click={game.say()}>
      "Say it {manner(:daughter, move.voice, saved_names.current)}"
    </button>
  </div>
}
