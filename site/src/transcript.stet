// Everything that has been said this evening.
import ./cast { Figure }
import ./game
import ./line { Line }
import ./speech { Speech }
import ./standing { Exchange }
import ./wording

pub view Transcript() {
  <div
    class="transcript"
    role="log"
    aria-label="The conversation"
    tabindex="0"
    follow={game.spoken.size}
  >
    <p class="prologue">{game.night.script().prologue}</p>
    <Speech class="father" speaker={:father} line={game.night.greeting()}/>
    for i, move in game.spoken key i {
      <Speech class="daughter" speaker={:daughter} line={game.night.her_line(move)}/>
      if game.shown.exchanges.get(i) is some(exchange) { <Answer exchange={exchange}/> }
    }
  </div>
}

view Answer(exchange: Exchange) {
  <Speech
    class="father"
    speaker={:father}
    line={game.night.his_line(exchange)}
    is_highlighted={exchange.reply == :admitted}
  >
    if wording.direction(exchange) is some(how) { <i class="direction">{how}</i> }
  </Speech>
}
