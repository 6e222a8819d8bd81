// Monday, the morning that the van comes.
import icons { Icon }
import ./cast { Figure }
import ./game
import ./layer { Layer }
import ./line { Telling }
import ./meters { ComfortGauge }
import ./morning { Admissions, Morning, all_admissions }
import ./story/monday { goodbye, last_passage, parting }
import ./words { Name, Narration, Words }

pub view Waiting() {
  <section class="waiting" aria-labelledby="waiting">
    <h2 id="waiting">"The van hasn't come yet"</h2>
    <p>"It comes once every evening has ended, won or lost."</p>
    <div class="ways">
      for night in game.unfinished {
        <button class="primary" on.click={game.open(:evening(night))}>"Go to {night.day}"</button>
      }
    </div>
  </section>
}

pub view Reckoning(evenings: [Admissions]) {
  <section class="reckoning" aria-label="The six admissions" tabindex="0">
    for evening in evenings {
      night = evening.night
      <h2>{night.day} <span>{night.script().title}</span></h2>
      <Admission speaker={:father} words={night.script().admission} made_in={evening.his}/>
      <Admission speaker={:daughter} words={night.beat(:confession).says} made_in={evening.hers}/>
    }
  </section>
}

view Admission(speaker: Figure, words: Telling, made_in: Layer?) {
  <div class="quote admission" class.counts={made_in == :room} data-layer={made_in?.name}>
    <div class="cue">
      <b class="speaker"><Name figure={speaker} layer={made_in else :room}/></b>
      <span class="mark">
        match made_in {
          none => "Never said"
          :room => {
            <Icon name={icons.hand}/>
            "It counts"
          }
          :wood | :pantry => "Only a story"
        }
      </span>
    </div>
    if made_in is some(layer) { <Words line={words.told_in(layer)}/> }
  </div>
}

pub view Farewell(morning: Morning) {
  live layer = morning.goodbye_layer()

  <section class="comfort" aria-label="How things stand">
    <ComfortGauge value={morning.comfort} next={morning.comfort}/>
    <p>"It's 1, plus 2 for each of his admissions that counts, and 1 for each of hers."</p>
  </section>
  <section class="farewell" data-layer={@layer.name} aria-labelledby="farewell">
    <h2 id="farewell">{parting(@layer).title}</h2>
    <p class="narration"><Narration source={parting(@layer).before}/></p>
    <div class="quote goodbye">
      <b class="speaker"><Name figure={:father} layer={@layer}/></b>
      <Words line={goodbye.told_in(@layer)}/>
    </div>
    <p class="narration"><Narration source={parting(@layer).after}/></p>
    if morning.tally == all_admissions { <p class="narration last-passage">{last_passage}</p> }
    <p class="tally">
      "The end. Of the weekend's {all_admissions} admissions, {morning.tally} came without a puppet."
    </p>
  </section>
}
