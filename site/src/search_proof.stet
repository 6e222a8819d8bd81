// Why the search finds a shortest way whenever there is one. None of this runs.
//
// `best_move` takes an `Aim`: to win with as many remarks to spare as outlook.stet's shortest way.
// Its loops keep two things true. `Aim.describes` says that every route and every nerve on record
// is real, and `Aim.is_kept_by_any` that some route can still meet the aim. So the first win that
// it finds is a shortest one, and if the routes run out, there never was one.
//
// The aim comes first below, with `a_step_stays_true`, which carries it over one more remark. Then
// each of the search's three short cuts has a lemma to show that it loses no shortest way:
// - it never wastes her admission: `wasting_misses_the_aim`;
// - it drops a route that has too little time left: `no_win_is_quicker`;
// - it drops a route that another outdoes: `dropping_keeps_the_aim`, which rests on all that
//   follows it.
part of search

// The search has to reach its goal with as many remarks to spare as the shortest way does.
spec data Aim { start: Standing, goal: Goal, spare: Int }

// An evening could stand like this before he has admitted it with bare hands.
spec fn is_midway(now: Standing) -> Bool {
  now.admitted_in is not :room
    and now.said.size + now.turns_left <= max_turns
    and every remark: Remark { remark == :question or times(now.said, remark) <= 1 }
}

// No route to the best ending wastes her admission, so on a route it's owed until it's said.
spec fn Goal.owes(self, now: Standing) -> Bool {
  self == :best_ending and not now.said.has(:confession)
}

spec fn Aim.can_be_met(self, now: Standing) -> Bool { can_win(now, @goal.owes(now), @spare) }

spec fn Aim.is_met_by(self, now: Standing, move: Move) -> Bool {
  wins_by(now, @goal.owes(now), move, @spare)
}

spec fn Aim.is_kept_by_any(self, routes: [Route]) -> Bool {
  any route in routes { @can_be_met(route.end) }
}

// Nothing that follows from the start can beat the shortest way.
spec fn Aim.could_reach(self, now: Standing) -> Bool {
  is_midway(now)
    and now.needs == @start.needs
    and now.keepsakes == @start.keepsakes
    and not can_win(now, @goal.owes(now), @spare + 1)
}

// The route has this much time left, and its first move is as good as its end.
spec fn Aim.is_true_of(self, route: Route, time: Int) -> Bool {
  @could_reach(route.end)
    and route.end.turns_left == time
    and if route.first is some(move) {
      not @can_be_met(route.end) or @is_met_by(@start, move)
    } else {
      route.end == @start
    }
}

// Each nerve on record is that of a standing that was `kept`, on this turn or an earlier one.
spec fn Aim.describes(
  self,
  routes: [Route],
  time: Int,
  most_nerve: Map<Position, Int>,
  kept: SpecMap<Position, Standing>,
) -> Bool {
  (every route in routes { @is_true_of(route, time) }) and every position, nerve in most_nerve {
    kept.get(position) is some(standing)
      and position_of(standing) == position
      and standing.nerve == nerve
      and @could_reach(standing)
      and standing.turns_left >= time
      and if standing.turns_left == time and @can_be_met(standing) { @is_kept_by_any(routes) }
  }
}

proof fn a_step_stays_true(aim: Aim, route: Route, time: Int, move: Move, end: Standing) {
  require aim.is_true_of(route, time) and route.end.respond(move)?.after == end
  require aim.goal == :his_admission or not move.wastes_her_admission()

  spec first = route.first else move
  claim aim.can_be_met(end) == aim.is_met_by(route.end, move)
  claim if aim.can_be_met(end) { aim.is_met_by(aim.start, first) }
  claim end.admitted_in is :room or aim.is_true_of(Route { first, end }, time - 1)
  claim not can_win(end, aim.goal.owes(end), aim.spare + 1)
  claim end.turns_left == time - 1

  owes = aim.goal.owes(route.end)
  prove aim.goal.owes(end) == (owes and move != her_own)
  prove not wins_by(route.end, owes, move, aim.spare + 1)
}

proof fn wasting_misses_the_aim(aim: Aim, now: Standing, move: Move) {
  claim if aim.goal == :best_ending and move.wastes_her_admission() { not aim.is_met_by(now, move) }

  if move.wastes_her_admission() and now.respond(move) is some(exchange) {
    a_wasted_admission_is_owed_for_good(exchange.after, aim.spare)
  }
}

proof fn no_win_is_quicker(now: Standing, owes: Bool, spare: Int) {
  require now.admitted_in is not :room
  claim if can_win(now, owes, spare) { now.turns_left >= least_remarks(now) }
  decreases now.turns_left

  prove every move: Move {
    if wins_by(now, owes, move, spare) { now.turns_left >= least_remarks(now) }
  } by {
    if now.respond(move) is some(exchange) and exchange.after.admitted_in is not :room {
      no_win_is_quicker(exchange.after, owes and move != her_own, spare)
    }
  }
}

// A shortest way can't be outdone from an earlier turn, so its rival is among this turn's routes.
proof fn dropping_keeps_the_aim(
  aim: Aim,
  routes: [Route],
  end: Standing,
  most_nerve: Map<Position, Int>,
  kept: SpecMap<Position, Standing>,
) {
  require aim.describes(routes, end.turns_left, most_nerve, kept) and aim.could_reach(end)

  spec is_dropped = most_nerve.get(position_of(end)) is some(nerve) and end.nerve <= nerve
  claim if is_dropped and aim.can_be_met(end) { aim.is_kept_by_any(routes) }

  if is_dropped and kept.get(position_of(end)) is some(rival) {
    positions_leave_nothing_out(rival, end)
    owes = aim.goal.owes(end)
    outdoing_keeps_the_win(rival, end, owes, aim.spare, 0)
    if rival.turns_left > end.turns_left { outdoing_keeps_the_win(rival, end, owes, aim.spare, 1) }
  }
}

// Nothing but nerve and time tells these two moments of an evening apart.
spec fn are_alike(a: Standing, b: Standing) -> Bool {
  a.comfort == b.comfort
    and a.sunk_in == b.sunk_in
    and a.admitted_in == b.admitted_in
    and every remark: Remark {
      remark == :question or a.said.has(remark) == b.said.has(remark)
    }
}

spec fn outdoes(kept: Standing, dropped: Standing) -> Bool {
  are_alike(kept, dropped)
    and kept.needs == dropped.needs
    and kept.keepsakes == dropped.keepsakes
    and kept.nerve >= dropped.nerve
    and kept.turns_left >= dropped.turns_left
}

// Dropping a route loses no win. Whatever could have been said next can be said on the route that
// was kept, and leaves that one as far ahead.
pub proof fn more_nerve_and_time_never_hurt(kept: Standing, dropped: Standing, move: Move) {
  require outdoes(kept, dropped)
  claim if dropped.respond(move) is some(lost) {
    kept.respond(move) is some(instead) and outdoes(instead.after, lost.after)
  }
}

// So a route that's kept can win as the dropped one could, and as much sooner as it's shorter.
proof fn outdoing_keeps_the_win(
  kept: Standing,
  dropped: Standing,
  owes: Bool,
  spare: Int,
  sooner: Int,
) {
  require outdoes(kept, dropped) and kept.turns_left - dropped.turns_left >= sooner
  require kept.said.size + kept.turns_left <= max_turns
  claim if can_win(dropped, owes, spare) { can_win(kept, owes, spare + sooner) }
  decreases dropped.turns_left

  prove every move: Move {
    if wins_by(dropped, owes, move, spare) { wins_by(kept, owes, move, spare + sooner) }
  } by {
    prove kept.respond(move) returns _
    more_nerve_and_time_never_hurt(kept, dropped, move)
    if kept.respond(move) is some(instead) and dropped.respond(move) is some(lost) {
      outdoing_keeps_the_win(instead.after, lost.after, owes and move != her_own, spare, sooner)
    }
  }

  if dropped.admitted_in is not :room and can_win(dropped, owes, spare) {
    prove any move: Move { wins_by(dropped, owes, move, spare) }
    prove any move: Move { wins_by(kept, owes, move, spare + sooner) }
  }
}

// The search never mistakes one position for another.
pub proof fn positions_leave_nothing_out(a: Standing, b: Standing) {
  require a.admitted_in is not :room and b.admitted_in is not :room
  require every remark: Remark {
    remark == :question or (times(a.said, remark) <= 1 and times(b.said, remark) <= 1)
  }

  claim if position_of(a) == position_of(b) { are_alike(a, b) }

  bits_are_counts(a.said)
  bits_are_counts(b.said)
  if position_of(a) == position_of(b) {
    prove every remark: Remark {
      remark == :question or times(a.said, remark) == times(b.said, remark)
    }
  }
}

spec fn times(said: [Remark], remark: Remark) -> Int { said.count(other => other == remark) }

proof fn bits_are_counts(said: [Remark]) {
  claim said.sum(remark => if remark == :question { 0 } else { 1 << Int(remark) })
    == Remark.all.sum(remark => if remark == :question {
      0
    } else {
      times(said, remark) * (1 << Int(remark))
    })

  if said.size > 0 { bits_are_counts(said[..said.size - 1]) }
}
