// What can still be won in an evening, by any remarks at all. The claims about hints are in these
// terms, so nothing here may use the search.
import ./remark { Move }
import ./standing { Standing, max_turns }
import ./talk { Talk }

pub const her_own = Move { remark: :confession, voice: :room }

// He can still be brought to admit it with bare hands, with this many remarks to spare. If she
// `owes` her own admission, she has to make it with bare hands first.
pub spec fn can_win(now: Standing, owes: Bool, spare: Int) -> Bool {
  decreases now.turns_left
  claim if result { now.turns_left >= spare }

  if now.admitted_in is :room { return not owes and now.turns_left >= spare }
  any move: Move {
    now.respond(move) is some(exchange) and can_win(exchange.after, owes and move != her_own, spare)
  }
}

// That can be done by starting with this move.
pub spec fn wins_by(now: Standing, owes: Bool, move: Move, spare: Int) -> Bool {
  now.respond(move) is some(exchange) and can_win(exchange.after, owes and move != her_own, spare)
}

// How many remarks the shortest way leaves. It's -1 if there's no way.
pub spec fn most_to_spare(now: Standing, owes: Bool) -> Int {
  claim (result >= 0) == can_win(now, owes, 0) by { sparing_less_is_easier(now, owes, result) }
  claim result >= -1 and (result < 0 or can_win(now, owes, result))
  claim every spare in result + 1..=max_turns + 1 { not can_win(now, owes, spare) }

  range_list(0, max_turns + 1).last_where(spare => can_win(now, owes, spare)) else -1
}

pub spec fn begins_a_shortest_way(move: Move, now: Standing, owes: Bool) -> Bool {
  claim if result { wins_by(now, owes, move, 0) } by {
    if now.respond(move) is some(exchange) {
      sparing_less_is_easier(exchange.after, owes and move != her_own, most_to_spare(now, owes))
    }
  }

  can_win(now, owes, 0) and wins_by(now, owes, move, most_to_spare(now, owes))
}

// These wins are the endings that the player is shown.
pub proof fn a_win_is_a_good_ending(talk: Talk) {
  require talk.now.is_over()
  claim can_win(talk.now, talk.confessed_in() is not :room, 0) == (talk.ending() is :both_admitted)
  claim can_win(talk.now, false, 0) == (talk.ending() is :both_admitted | :he_admitted)
}

proof fn sparing_less_is_easier(now: Standing, owes: Bool, spare: Int) {
  claim if spare >= 0 and can_win(now, owes, spare) { can_win(now, owes, 0) }
  decreases now.turns_left

  prove every move: Move {
    if spare >= 0 and wins_by(now, owes, move, spare) { wins_by(now, owes, move, 0) }
  } by {
    if now.respond(move) is some(exchange) {
      sparing_less_is_easier(exchange.after, owes and move != her_own, spare)
    }
  }
}

// Once a puppet has made her admission, nothing that follows can bring the best ending.
pub proof fn a_wasted_admission_is_owed_for_good(now: Standing, spare: Int) {
  require now.said.has(:confession)
  claim not can_win(now, true, spare)
  decreases now.turns_left

  prove every move: Move { not wins_by(now, true, move, spare) } by {
    if now.respond(move) is some(exchange) {
      a_wasted_admission_is_owed_for_good(exchange.after, spare)
    }
  }
}
