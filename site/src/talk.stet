// One evening's conversation, from its first remark to its ending.
import ./keepsake { Keepsakes, no_keepsakes }
import ./layer { Comfort, Layer, answering_layer }
import ./remark { Move }
import ./standing { Exchange, Needs, Nerve, Standing, Turns, max_turns }

// How an evening begins.
pub data Terms {
  comfort: Comfort,
  nerve: Nerve,
  turns: Turns,
  needs: Needs,
  // The evening has a place for these. A talk doesn't know which of them she holds, so that losing
  // one can't change what has been said.
  keepsakes: Keepsakes = no_keepsakes,
}

pub type Ending = both_admitted | he_admitted | walked_out | midnight

pub type Talk { pub readonly now: Standing, pub readonly exchanges: List<Exchange> }
  // Every answer came from the shallowest layer that his comfort allowed at the time.
  claim every exchange in @exchanges { exchange.layer == answering_layer(exchange.after.comfort) }
  claim @exchanges.is_empty() or @now == @exchanges[@exchanges.size - 1].after
  // The admission has come as far as a layer only if he has made it there, and in every deeper one.
  claim every layer: Layer {
    @now.has_admitted_in(layer)
      == any exchange in @exchanges { exchange.reply == :admitted and exchange.layer == layer }
  }
  // Only the question is ever said twice, so she can't make her admission again in another voice.
  claim @now.said == @exchanges.map(exchange => exchange.move.remark)
  claim every later in 0..@now.said.size {
    every earlier in 0..later {
      @now.said[earlier] != @now.said[later] or @now.said[later] == :question
    }
  }
  // Each remark uses up a turn.
  claim @now.said.size + @now.turns_left <= max_turns
  // His comfort is gone after a remark only if he left at it.
  claim every exchange in @exchanges {
    (exchange.reply == :walked_out) == (exchange.after.comfort == 0)
  }
  // Once he has said it himself, nothing can drive him from the table.
  claim if @now.admitted_in is :room { @now.comfort > 0 }

pub fn Talk.new(terms: Terms) -> Talk {
  Terms { comfort, nerve, turns, needs, keepsakes } = terms
  Talk { now: Standing { comfort, nerve, turns_left: turns, needs, keepsakes }, exchanges: [] }
}

// Only the moves are saved, so a saved game can't hold anything that the rules wouldn't give. It
// stops short at a move that they refuse.
pub fn Talk.replayed(terms: Terms, moves: [Move]) -> Talk {
  spec played = result.exchanges.size
  claim result.is_played_from(terms)
  claim played <= moves.size and every i in 0..played { result.exchanges[i].move == moves[i] }
  claim played == moves.size or result.now.obstacle_to(moves[played]) is not none

  var talk = Talk(terms)
  for at, move in moves {
    invariant talk.is_played_from(terms) and talk.exchanges.size == at

    if not talk.say(move) { break }
  }

  talk
}

// How things stood after this many remarks.
spec fn Talk.standing_at(self, terms: Terms, count: Int) -> Standing {
  Terms { comfort, nerve, turns, needs, keepsakes } = terms
  if count > 0 { return @exchanges[count - 1].after }
  Standing { comfort, nerve, turns_left: turns, needs, keepsakes }
}

// The evening began on these terms, and every exchange in it is the one that the rules gave.
pub spec fn Talk.is_played_from(self, terms: Terms) -> Bool {
  @now == @standing_at(terms, @exchanges.size) and every i in 0..@exchanges.size {
    @standing_at(terms, i).respond(@exchanges[i].move) == @exchanges[i]
  }
}

// Saving only the moves loses nothing: replaying the first of a talk's moves gives back just those
// of its exchanges.
pub proof fn replaying_loses_nothing(terms: Terms, talk: Talk, count: Int) {
  require talk.is_played_from(terms) and 0 <= count <= talk.exchanges.size
  claim if talk.moves() returns moves and Talk.replayed(terms, moves[..count]) returns again {
    again.exchanges == talk.exchanges[..count]
  }

  if talk.moves() returns moves and Talk.replayed(terms, moves[..count]) returns again {
    same_moves_same_answers(terms, talk, again, again.exchanges.size)
  }
}

proof fn same_moves_same_answers(terms: Terms, a: Talk, b: Talk, count: Int) {
  require a.is_played_from(terms) and b.is_played_from(terms)
  require 0 <= count <= min(a.exchanges.size, b.exchanges.size)
  require every i in 0..count { a.exchanges[i].move == b.exchanges[i].move }
  claim every i in 0..count { a.exchanges[i] == b.exchanges[i] }

  if count > 0 { same_moves_same_answers(terms, a, b, count - 1) }
}

// Returns false, and changes nothing, if she can't make this move.
pub fn Talk.say(edit self, move: Move) -> Bool {
  claim result == ((old @now).obstacle_to(move) is none)
  claim if not result { identical(self, old self) }
  claim if result {
    (old @now).respond(move) is some(added) and @exchanges == old @exchanges + [added]
  }

  exchange = @now.respond(move) else return false
  @now = exchange.after
  @exchanges.push(exchange)
  true
}

pub fn Talk.moves(self) -> List<Move> { @exchanges.map(exchange => exchange.move) }

// The voice in which she made her own admission, if she has.
pub fn Talk.confessed_in(self) -> Layer? {
  claim every voice: Layer {
    (result == voice)
      == any exchange in @exchanges { exchange.move == Move { remark: :confession, voice } }
  }

  @exchanges.first_where(exchange => exchange.move.remark == :confession)?.move.voice
}

pub spec fn Talk.he_said_it_himself(self) -> Bool {
  any exchange in @exchanges { exchange.reply == :admitted and exchange.layer == :room }
}

pub spec fn Talk.she_said_it_herself(self) -> Bool {
  any exchange in @exchanges { exchange.move == Move { remark: :confession, voice: :room } }
}

// Returns none while the evening goes on.
pub fn Talk.ending(self) -> Ending? {
  // An admission counts only once it has been made without a puppet, and always does then.
  spec his = @he_said_it_himself()
  claim (result is :both_admitted) == (his and @she_said_it_herself())
  claim (result is :he_admitted) == (his and not @she_said_it_herself())

  // If he leaves, that's how it ended, even on the last remark. Midnight finds him at the table.
  claim if @exchanges.last()?.reply == :walked_out { result is :walked_out }
  claim (result is :walked_out) == (not his and @now.comfort == 0)
  claim (result is :midnight) == (not his and @now.comfort > 0 and @now.turns_left == 0)
  claim (result is none) == not @now.is_over()

  if @now.admitted_in is :room {
    return if @confessed_in() is :room { :both_admitted } else { :he_admitted }
  }

  if @now.comfort == 0 { return :walked_out }
  if @now.turns_left == 0 { :midnight } else { none }
}

// There are two to be had in an evening, his and hers.
pub fn Talk.admissions_that_count(self) -> Int {
  spec his = if @he_said_it_himself() { 1 } else { 0 }
  spec hers = if @she_said_it_herself() { 1 } else { 0 }
  claim result == his + hers

  [@now.admitted_in, @confessed_in()].count(layer => layer is :room)
}
