import ./composer { Composer }
import ./meters { Meters }
import ./transcript { Transcript }

view Page() {
  <div class="page dark">
    <header>
      <h1>"Ask the Smaller Puppet"</h1>
    </header>
    <main>
      <div class="play">
        <Transcript/>
      </div>
      <div class="desk">
        <Meters/>
        <Composer/>
      </div>
    </main>
  </div>
}
