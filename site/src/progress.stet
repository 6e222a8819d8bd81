// What's kept between visits: the evening that's open, and the moves made in each.
import json { Json }
import ./remark { Move }
import ./story/night { Night }
import ./talk { Talk, replaying_loses_nothing }

pub data Progress { night: Night = :friday, moves: Map<Night, List<Move>> = Map() }
pub Progress is Json

pub fn Progress.talk(self, night: Night) -> Talk {
  claim never panics

  Talk.replayed(night.script().terms, @moves.get(night) else [])
}

// The same evening is open, and no other than this one has gained or lost a move.
spec fn changes_only(night: Night, before: Progress, after: Progress) -> Bool {
  after.night == before.night and every other: Night {
    other == night or after.moves.get(other) == before.moves.get(other)
  }
}

// Returns false if she can't make this move in the evening that's open.
pub fn Progress.say(edit self, move: Move) -> Bool {
  spec before = (old self).talk(old @night)
  claim changes_only(@night, old self, self)
  claim result == (before.now.obstacle_to(move) is none)
  claim if not result { identical(self, old self) }
  claim if result {
    before.now.respond(move) is some(added)
      and @talk(@night).exchanges == before.exchanges + [added]
  }

  var talk = @talk(@night)
  if not talk.say(move) { return false }
  @moves[@night] = talk.moves()
  proof replaying_loses_nothing(@night.script().terms, talk, talk.exchanges.size)
  true
}

// Unsays the last remark of the evening that's open, if there is one.
pub fn Progress.take_back(edit self) {
  spec before = (old self).talk(old @night).exchanges
  claim changes_only(@night, old self, self)
  claim @talk(@night).exchanges == before[..max(before.size - 1, 0)]

  var moves = @talk(@night).moves()
  _ = moves.pop()
  proof replaying_loses_nothing(@night.script().terms, @talk(@night), moves.size)
  @moves[@night] = moves
}

pub fn Progress.start_over(edit self, night: Night) {
  claim changes_only(night, old self, self)
  claim @talk(night).exchanges.is_empty()

  @moves[night] = []
}
