// One evening's conversation, from its first remark to its ending.
import ./layer { Comfort, Layer, answering_layer }
import ./remark { Move }
import ./standing { Exchange, Needs, Nerve, Standing, Turns }

// How an evening begins.
pub data Terms { comfort: Comfort, nerve: Nerve, turns: Turns, needs: Needs }

pub type Ending = both_admitted | he_admitted | walked_out | midnight

pub type Talk { pub readonly now: Standing, pub readonly exchanges: List<Exchange> }
  // Every answer came from the shallowest layer that his comfort allowed at the time.
  claim every exchange in @exchanges { exchange.layer == answering_layer(exchange.after.comfort) }
  claim @exchanges.is_empty() or @now == @exchanges[@exchanges.size - 1].after
  // The admission has come as far as a layer only if he has made it there, and in every deeper one.
  claim every layer: Layer {
    @now.has_admitted_in(layer)
      == any exchange in @exchanges { exchange.reply == :admitted and exchange.layer == layer }
  }

pub fn Talk.new(terms: Terms) -> Talk {
  Terms { comfort, nerve, turns, needs } = terms
  Talk { now: Standing { comfort, nerve, turns_left: turns, needs }, exchanges: [] }
}

// Only the moves are saved, so a saved game can't hold anything that the rules wouldn't give. It
// stops short at a move that they refuse.
pub fn Talk.replayed(terms: Terms, moves: [Move]) -> Talk {
  var talk = Talk(terms)
  for move in moves {
    if not talk.say(move) { break }
  }

  talk
}

// Returns false, and changes nothing, if she can't make this move.
pub fn Talk.say(edit self, move: Move) -> Bool {
  claim result == ((old @now).obstacle_to(move) is none)
  claim if not result { identical(self, old self) }

  exchange = @now.respond(move) else return false
  @now = exchange.after
  @exchanges.push(exchange)
  true
}

pub fn Talk.moves(self) -> List<Move> { @exchanges.map(exchange => exchange.move) }

// The voice in which she made her own admission, if she has.
pub fn Talk.confessed_in(self) -> Layer? {
  @exchanges.first_where(exchange => exchange.move.remark == :confession)?.move.voice
}

// Returns none while the evening goes on.
pub fn Talk.ending(self) -> Ending? {
  // An admission counts only once it has been made without a puppet, and his always does then.
  claim (result is :he_admitted | :both_admitted)
    == any exchange in @exchanges { exchange.reply == :admitted and exchange.layer == :room }
  claim if result is :both_admitted {
    any exchange in @exchanges { exchange.move == Move { remark: :confession, voice: :room } }
  }

  claim (result is none) == not @now.is_over()

  if @now.admitted_in is :room {
    return if @confessed_in() is :room { :both_admitted } else { :he_admitted }
  }

  if @now.comfort == 0 { return :walked_out }
  if @now.turns_left == 0 { :midnight } else { none }
}

// There are two to be had in an evening, his and hers.
pub fn Talk.admissions_that_count(self) -> Int {
  spec his = any exchange in @exchanges { exchange.reply == :admitted and exchange.layer == :room }
  spec hers = any exchange in @exchanges {
    exchange.move == Move { remark: :confession, voice: :room }
  }

  claim result <= (if his { 1 } else { 0 }) + (if hers { 1 } else { 0 })

  [@now.admitted_in, @confessed_in()].count(layer => layer is :room)
}
