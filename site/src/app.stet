// Ask the Smaller Puppet. This file lays the page out, and has the claims about the whole page,
// which cover every handler only if they're at its top level.
import icons { Icon }
import widgets/dialog
import widgets/tabs
import ./composer { Composer }
import ./curtain { Curtain }
import ./game
import ./how_to_play { HowToPlay }
import ./keys
import ./meters { Meters }
import ./monday { Farewell, Reckoning, Waiting }
import ./music_box
import ./night_tabs { NightTabs }
import ./progress { Progress }
import ./scrolling { EveningDesk }
import ./stage/stage { Stage }
import ./stage/street { Street }
import ./toolbar { Toolbar }
import ./transcript { Transcript }
import ./whos_who { WhosWho }

// No handler starts an evening over unless the player has agreed, or that evening was lost anyway.
claim before Progress.start_over(_, seen) { dialog.confirm returned true or seen.is_lost() }

// Nor does one erase an admission that counts without a yes, even from a lost evening.
claim before Progress.start_over(_, seen) {
  dialog.confirm returned true or seen.talk(seen.night).admissions_that_count() == 0
}

type Leaflet = how_to_play | whos_who

view Page() {
  var leaflet: Leaflet? = none

  <div class="page dark" on.keydown={keys.press(event)}>
    <header>
      <h1>"Ask the Smaller Puppet"</h1>
      <NightTabs/>
      <div class="extras">
        <button
          class="ghost small"
          aria-label="Sound"
          aria-pressed={music_box.is_on}
          on.click={music_box.toggle()}
        >
          <Icon name={if music_box.is_on { icons.volume_2 } else { icons.volume_x }}/>
          <span>"Sound"</span>
        </button>
        <button class="ghost small" aria-label="Who's who" on.click={@leaflet = :whos_who}>
          <Icon name={icons.drama}/>
          <span>"Who's who"</span>
        </button>
        <button class="ghost small" aria-label="How to play" on.click={@leaflet = :how_to_play}>
          <Icon name={icons.book_open}/>
          <span>"How to play"</span>
        </button>
      </div>
    </header>
    <main>
      <tabs.Panel id="nights" class="day">
        if game.day == :monday { <Monday/> } else { <Evening/> }
      </tabs.Panel>
    </main>
    if @leaflet is :how_to_play { <HowToPlay on.close={@leaflet = none}/> }
    if @leaflet is :whos_who { <WhosWho on.close={@leaflet = none}/> }
    <dialog.ConfirmDialog/>
  </div>
}

view Evening() {
  <div class="play" id="play">
    <Stage/>
    <Transcript key={game.night.name}/>
  </div>
  <EveningDesk class="desk">
    <Meters/>
    if game.shown.ending() is some(ending) { <Curtain ending={ending}/> } else { <Composer/> }
    <Toolbar/>
  </EveningDesk>
}

view Monday() {
  <div class="play">
    <Street goodbye={game.morning?.goodbye_layer()}/>
    if game.morning is some(morning) { <Reckoning evenings={morning.evenings}/> }
  </div>
  <div class="desk">
    if game.morning is some(morning) { <Farewell morning={morning}/> } else { <Waiting/> }
  </div>
}
