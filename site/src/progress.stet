// What's kept between visits: the evening that's open, and the moves made in each.
import json { Json }
import ./remark { Move }
import ./story/night { Night }
import ./talk { Talk }

pub data Progress { night: Night = :friday, moves: Map<Night, List<Move>> = Map() }
pub Progress is Json

pub fn Progress.talk(self, night: Night) -> Talk {
  Talk.replayed(night.script().terms, @moves.get(night) else [])
}

// Returns false if she can't make this move in the evening that's open.
pub fn Progress.say(edit self, move: Move) -> Bool {
  var talk = @talk(@night)
  if not talk.say(move) { return false }
  @moves[@night] = talk.moves()
  true
}

pub fn Progress.take_back(edit self) {
  var moves = @talk(@night).moves()
  _ = moves.pop()
  @moves[@night] = moves
}

pub fn Progress.start_over(edit self, night: Night) { @moves[night] = [] }
