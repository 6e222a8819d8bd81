// The search for a shortest way from here to an ending.
import ./layer { Layer }
import ./remark { Move, Remark }
import ./standing { Standing }
import ./talk { Talk }

pub type Goal = best_ending | his_admission

pub const every_move: List<Move> =
  Remark.all.flat_map(remark => { Layer.all.map(voice => Move { remark, voice }) })

type Route { first: Move?, end: Standing }

spec fn Route.sets_out_from(self, start: Standing) -> Bool {
  if @first is some(move) { start.obstacle_to(move) is none } else { @end == start }
}

// A standing has what she has said, but only the talk has the voice that she said it in.
pub fn next_move(talk: Talk, goal: Goal) -> Move? {
  if goal == :best_ending and talk.confessed_in() is :wood | :pantry { return none }
  best_move(talk.now, goal)
}

// This searches a turn at a time. More nerve and more time never hurt, so a route is dropped if one
// that's no longer has reached the same position with as much nerve.
fn best_move(start: Standing, goal: Goal) -> Move? {
  claim if result is some(move) { start.obstacle_to(move) is none }

  var routes: List<Route> = [Route { first: none, end: start }]
  var most_nerve = Map<Position, Int>()
  while not routes.is_empty() {
    invariant every route in routes { route.sets_out_from(start) }

    var longer = List<Route>()
    for route in routes {
      for move in every_move {
        if goal == :best_ending and move.wastes_her_admission() { continue }
        end = (route.end.respond(move) else continue).after
        first = route.first else move
        if end.has_admitted_in(:room) {
          if goal == :his_admission or end.said.has(:confession) { return first }
          continue
        }

        edit nerve = most_nerve.get_or_insert(position_of(end), -1)
        if end.nerve <= nerve { continue }
        nerve = end.nerve
        longer.push(Route { first, end })
      }
    }

    routes = longer
  }

  none
}

// This is all that matters of a standing but her nerve and the time. `used` has a bit for each
// remark that can't be said again.
type Position { comfort: Int, sunk_in: Int, next_depth: Int, used: Int }

fn position_of(standing: Standing) -> Position {
  Position {
    comfort: standing.comfort,
    sunk_in: standing.sunk_in,
    next_depth: standing.next_layer().depth,
    used: standing.said.sum(remark => if remark == :question { 0 } else { 1 << Int(remark) }),
  }
}

// Nothing but nerve and time tells these two moments of an evening apart.
spec fn are_alike(a: Standing, b: Standing) -> Bool {
  a.comfort == b.comfort
    and a.sunk_in == b.sunk_in
    and a.admitted_in == b.admitted_in
    and every remark: Remark {
      remark == :question or a.said.has(remark) == b.said.has(remark)
    }
}

// The search never mistakes one position for another.
pub proof fn positions_leave_nothing_out(a: Standing, b: Standing) {
  require a.admitted_in is not :room and b.admitted_in is not :room
  require every remark: Remark {
    remark == :question or (times(a.said, remark) <= 1 and times(b.said, remark) <= 1)
  }

  claim if position_of(a) == position_of(b) { are_alike(a, b) }

  bits_are_counts(a.said)
  bits_are_counts(b.said)
  if position_of(a) == position_of(b) {
    prove every remark: Remark {
      remark == :question or times(a.said, remark) == times(b.said, remark)
    }
  }
}

spec fn times(said: [Remark], remark: Remark) -> Int { said.count(other => other == remark) }

proof fn bits_are_counts(said: [Remark]) {
  claim said.sum(remark => if remark == :question { 0 } else { 1 << Int(remark) })
    == Remark.all.sum(remark => if remark == :question {
      0
    } else {
      times(said, remark) * (1 << Int(remark))
    })

  if said.size > 0 { bits_are_counts(said[..said.size - 1]) }
}

spec fn outdoes(kept: Standing, dropped: Standing) -> Bool {
  are_alike(kept, dropped)
    and kept.needs == dropped.needs
    and kept.nerve >= dropped.nerve
    and kept.turns_left >= dropped.turns_left
}

// Dropping a route loses no win. Whatever could have been said next can be said on the route that
// was kept, and leaves that one as far ahead.
pub proof fn more_nerve_and_time_never_hurt(kept: Standing, dropped: Standing, move: Move) {
  require outdoes(kept, dropped)
  claim if dropped.respond(move) is some(lost) {
    kept.respond(move) is some(instead) and outdoes(instead.after, lost.after)
  }
}
