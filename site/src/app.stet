import widgets/dialog
import widgets/tabs
import ./composer { Composer }
import ./curtain { Curtain }
import ./game
import ./meters { Meters }
import ./night_tabs { NightTabs }
import ./stage/stage { Stage }
import ./toolbar { Toolbar }
import ./transcript { Transcript }

view Page() {
  <div class="page dark">
    <header>
      <h1>"Ask the Smaller Puppet"</h1>
      <NightTabs/>
    </header>
    <main>
      <tabs.Panel id="nights" class="evening">
        <div class="play">
          <Stage/>
          <Transcript key={game.night.name}/>
        </div>
        <div class="desk">
          <Meters/>
          if game.shown.ending() is some(ending) { <Curtain ending={ending}/> } else { <Composer/> }
          <Toolbar/>
        </div>
      </tabs.Panel>
    </main>
    <dialog.ConfirmDialog/>
  </div>
}
