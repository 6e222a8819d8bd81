// Everything that has been said this evening.
import ./cast { Figure }
import ./game
import ./line { Line }
import ./words { Name, Words }
import ./wording

pub view Transcript() {
  <div
    class="transcript"
    role="log"
    aria-label="The conversation"
    tabindex="0"
    follow={game.spoken.size}
  >
    <p class="prologue">{game.night.script().prologue}</p>
    <Speech speaker={:father} line={game.night.greeting()}/>
    for i, move in game.spoken key i {
      <Speech speaker={:daughter} line={game.night.her_line(move)}/>
      if game.shown.exchanges.get(i) is some(exchange) {
        <Speech
          speaker={:father}
          line={game.night.his_line(exchange)}
          direction={wording.direction(exchange)}
          is_admission={exchange.reply == :admitted}
        />
      }
    }
  </div>
}

view Speech(speaker: Figure, line: Line, direction: Str? = none, is_admission: Bool = false) {
  <div class="speech {speaker.name}" class.admission={is_admission} data-layer={line.layer.name}>
    <div class="cue">
      <b class="speaker"><Name figure={speaker} layer={line.layer}/></b>
      if direction is some(how) { <i class="direction">{how}</i> }
    </div>
    <Words line={line}/>
  </div>
}
