import ./composer { Composer }
import ./meters { Meters }
import ./stage/stage { Stage }
import ./transcript { Transcript }

view Page() {
  <div class="page dark">
    <header>
      <h1>"Ask the Smaller Puppet"</h1>
    </header>
    <main>
      <div class="play">
        <Stage/>
        <Transcript/>
      </div>
      <div class="desk">
        <Meters/>
        <Composer/>
      </div>
    </main>
  </div>
}
