// What's kept between visits: the day that's open, and the moves made in each evening.
import json { Json }
import ./day { Day }
import ./keepsake { Keepsake, Keepsakes, keepsake_for }
import ./remark { Move, Remark }
import ./story/night { Night }
import ./talk { Talk, replaying_loses_nothing }

// Other files can't write the fields, so a remark can be lost only by the methods below.
pub type Progress {
  // On Monday, this is the evening that was open last.
  pub readonly night: Night = :friday,
  is_monday: Bool = false,
  moves: Map<Night, List<Move>> = Map(),
}

pub Progress is Json

pub fn Progress.new() -> Progress { Progress {} }

pub fn Progress.day(self) -> Day {
  if @is_monday { :monday } else { :evening(@night) }
}

pub fn Progress.open(edit self, day: Day) {
  claim @day() == day and identical(@moves, old @moves)

  @is_monday = day == :monday
  if day is :evening(night) { @night = night }
}

pub fn Progress.talk(self, night: Night) -> Talk {
  claim never panics

  Talk.replayed(night.script().terms, @moves.get(night) else [])
}

// This isn't saved, so a keepsake lasts just as long as the admission that gave it.
fn Progress.holds(self, keepsake: Keepsake) -> Bool {
  @talk(keepsake.won_on).now.has_admitted_in(:room)
}

pub fn Progress.held(self) -> Keepsakes {
  // These two don't go by the table of keepsakes, so they would catch a slip in it.
  spec friday = @talk(:friday).he_said_it_himself()
  spec saturday = @talk(:saturday).he_said_it_himself()
  claim result.has(:diary) == friday and result.allow(:book) == friday
  claim result.has(:letter) == saturday and result.allow(:envelope) == saturday
  claim every remark: Remark {
    result.allow(remark)
      == if keepsake_for(remark)?.won_on is some(night) {
        @talk(night).he_said_it_himself()
      } else {
        true
      }
  }

  Keepsakes.those(keepsake => @holds(keepsake))
}

// The keepsake that Nell would lose if the open evening were started over.
pub fn Progress.keepsake_at_stake(self) -> Keepsake? {
  Keepsake.all.first_where(keepsake => keepsake.won_on == @night and @holds(keepsake))
}

// The evenings that have been neither won nor lost.
pub fn Progress.unfinished(self) -> List<Night> {
  claim every night: Night { result.has(night) == (@talk(night).ending() is none) }

  var nights = List<Night>()
  for at, night in Night.all {
    invariant every other: Night {
      nights.has(other) == (Int(other) < at and @talk(other).ending() is none)
    }

    if @talk(night).ending() is none { nights.push(night) }
  }

  nights
}

// Where an evening's ending leads: to the earliest evening that hasn't ended, or else to Monday.
pub fn Progress.next_day(self) -> Day {
  claim (result == :monday) == every night: Night { @talk(night).ending() is not none }
  claim if result is :evening(next) {
    @talk(next).ending() is none
      and every night: Night { Int(night) >= Int(next) or @talk(night).ending() is not none }
  }

  for night in Night.all {
    if @talk(night).ending() is none { return :evening(night) }
  }

  :monday
}

pub fn Progress.is_lost(self) -> Bool {
  spec now = @talk(@night).now
  claim result == (now.is_over() and now.admitted_in is not :room)

  @talk(@night).ending() is :walked_out | :midnight
}

// The same day is open, and no other than this one has gained or lost a move, or is replayed
// any differently.
spec fn changes_only(night: Night, before: Progress, after: Progress) -> Bool {
  after.day() == before.day() and every other: Night {
    other == night
      or (after.moves.get(other) == before.moves.get(other)
        and after.talk(other) == before.talk(other))
  }
}

// Another tab may have changed the save since the player saw it. So each change to an evening is
// given what they had `seen`, and is made to that very conversation or not at all.
fn Progress.has_talk_of(self, seen: Progress) -> Bool { @talk(seen.night) == seen.talk(seen.night) }

// Nothing is said or taken back on Monday.
fn Progress.is_on_evening_of(self, seen: Progress) -> Bool {
  @day() == seen.day() and @day() != :monday
}

// Returns false if she can't make this move, or the page is out of date.
pub fn Progress.say(edit self, move: Move, seen: Progress) -> Bool {
  spec before = seen.talk(seen.night)
  spec is_open = (old self).day() == :evening(seen.night) and seen.day() != :monday
  spec is_as_seen = is_open and (old self).talk(seen.night) == before
  claim changes_only(seen.night, old self, self)
  spec is_hers = (old self).held().allow(move.remark)
  claim result == (is_as_seen and is_hers and before.now.obstacle_to(move) is none)
  claim if not result { identical(self, old self) }
  claim if result {
    before.now.respond(move) is some(added)
      and @talk(@night).exchanges == before.exchanges + [added]
  }

  if not @is_on_evening_of(seen) or not @has_talk_of(seen) { return false }
  if not @held().allow(move.remark) { return false }
  var talk = @talk(@night)
  if not talk.say(move) { return false }
  @moves[@night] = talk.moves()
  proof replaying_loses_nothing(@night.script().terms, talk, talk.exchanges.size)
  true
}

// Unsays the last remark, if there is one. Returns false if the page is out of date.
pub fn Progress.take_back(edit self, seen: Progress) -> Bool {
  spec before = seen.talk(seen.night)
  claim changes_only(seen.night, old self, self)
  spec is_open = (old self).day() == :evening(seen.night) and seen.day() != :monday
  claim result == (is_open and (old self).talk(seen.night) == before)
  claim if not result { identical(self, old self) }
  claim if result {
    @talk(@night).exchanges == before.exchanges[..max(before.exchanges.size - 1, 0)]
  }

  if not @is_on_evening_of(seen) or not @has_talk_of(seen) { return false }
  var moves = @talk(@night).moves()
  _ = moves.pop()
  proof replaying_loses_nothing(@night.script().terms, @talk(@night), moves.size)
  @moves[@night] = moves
  true
}

// Empties the evening that the player saw, even if another has been opened since.
pub fn Progress.start_over(edit self, seen: Progress) {
  spec is_as_seen = (old self).talk(seen.night) == seen.talk(seen.night)
  claim changes_only(seen.night, old self, self)
  claim if is_as_seen { @talk(seen.night).exchanges.is_empty() } else { identical(self, old self) }

  // She loses just the keepsake that the player was warned of.
  spec had = (old self).held()
  spec lost = seen.keepsake_at_stake()?.thing
  claim if is_as_seen {
    (lost is :diary) == (had.has(:diary) and not @held().has(:diary))
      and (lost is :letter) == (had.has(:letter) and not @held().has(:letter))
  }

  if @has_talk_of(seen) { @moves[seen.night] = [] }
}
