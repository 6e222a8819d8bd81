import widgets/dialog
import ./composer { Composer }
import ./curtain { Curtain }
import ./game
import ./meters { Meters }
import ./stage/stage { Stage }
import ./toolbar { Toolbar }
import ./transcript { Transcript }

view Page() {
  <div class="page dark">
    <header>
      <h1>"Ask the Smaller Puppet"</h1>
    </header>
    <main>
      <div class="play">
        <Stage/>
        <Transcript/>
      </div>
      <div class="desk">
        <Meters/>
        if game.shown.ending() is some(ending) { <Curtain ending={ending}/> } else { <Composer/> }
        <Toolbar/>
      </div>
    </main>
    <dialog.ConfirmDialog/>
  </div>
}
