// Monday, the morning that the van comes.
import icons { Icon }
import ./cast { Figure }
import ./game
import ./layer { Layer }
import ./line { Telling }
import ./meters { ComfortGauge }
import ./morning { Admissions, Morning, all_admissions }
import ./placard { Placard, Ways }
import ./speech { Speech }
import ./story/monday { goodbye, last_passage, parting }
import ./words { Narration }

pub view Waiting() {
  <Placard class="waiting" title="The van hasn't come yet" title_id="waiting">
    <p>"It comes once every evening has ended, won or lost."</p>
    <Ways>
      for night in game.unfinished {
        <button class="primary" on.click={game.open(:evening(night))}>
          "Go to {night.weekday}"
        </button>
      }
    </Ways>
  </Placard>
}

pub view Reckoning(evenings: [Admissions]) {
  <section class="reckoning" aria-label="The six admissions" tabindex="0">
    for evening in evenings {
      night = evening.night
      <h2>{night.weekday} <span>{night.script().title}</span></h2>
      <Quotation speaker={:father} words={night.script().admission} made_in={evening.his}/>
      <Quotation speaker={:daughter} words={night.beat(:confession).says} made_in={evening.hers}/>
    }
  </section>
}

// An admission, in the shallowest layer in which it was made.
view Quotation(speaker: Figure, words: Telling, made_in: Layer?) {
  <Speech
    class="admission"
    speaker={speaker}
    line={made_in.map(layer => words.told_in(layer))}
    is_highlighted={made_in == :room}
  >
    <span class="mark">
      match made_in {
        none => "Never said"
        :room => {
          <Icon name={icons.hand}/>
          "It counts"
        }
        :wood | :pantry => "Only a story"
      }
    </span>
  </Speech>
}

pub view Farewell(morning: Morning) {
  live layer = morning.goodbye_layer()

  <section class="comfort" aria-label="How things stand">
    <ComfortGauge value={morning.comfort} next={morning.comfort}/>
    <p>"It's 1, plus 2 for each of his admissions that counts, and 1 for each of hers."</p>
  </section>
  <Placard
    class="farewell"
    data-layer={@layer.name}
    title={parting(@layer).title}
    title_id="farewell"
  >
    <p class="narration"><Narration source={parting(@layer).before}/></p>
    <Speech class="goodbye" speaker={:father} line={goodbye.told_in(@layer)}/>
    <p class="narration"><Narration source={parting(@layer).after}/></p>
    if morning.tally == all_admissions { <p class="narration last-passage">{last_passage}</p> }
    <p class="tally">
      "The end. Of the weekend's {all_admissions} admissions, {morning.tally} came without a puppet."
    </p>
  </Placard>
}
