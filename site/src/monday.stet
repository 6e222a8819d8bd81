// Monday, the morning that the van comes.
import ./game

pub view Waiting() {
  <section class="waiting" id="play" aria-labelledby="waiting">
    <h2 id="waiting">"The van hasn't come yet"</h2>
    <p>"It comes once every evening has ended, won or lost."</p>
    <div class="ways">
      for night in game.unfinished {
        <button class="primary" on.click={game.open(:evening(night))}>"Go to {night.day}"</button>
      }
    </div>
  </section>
}
