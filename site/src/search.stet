// The search for a shortest way from here to an ending. Start at `next_move`, which says what it
// promises, and go on to `best_move`, which does the work. Lines that begin with `spec`,
// `invariant` or `proof` never run, and search_proof.stet tells how they fit together.
import ./keepsake { Keepsakes }
import ./layer { Layer }
import ./outlook {
  a_wasted_admission_is_owed_for_good, begins_a_shortest_way, can_win, her_own, most_to_spare,
  wins_by,
}
import ./remark { Move, Remark }
import ./standing { Standing, max_turns }
import ./talk { Talk }

part search_proof

pub type Goal = best_ending | his_admission

pub const every_move: List<Move> =
  Remark.all.flat_map(remark => { Layer.all.map(voice => Move { remark, voice }) })

// The goal isn't met yet, and some run of remarks would meet it with the keepsakes that she holds.
pub spec fn Goal.is_open(self, talk: Talk, held: Keepsakes) -> Bool {
  not talk.now.is_over() and can_win(talk.now.holding(held), @is_owed_in(talk), 0)
}

pub spec fn Goal.is_owed_in(self, talk: Talk) -> Bool {
  self == :best_ending and talk.confessed_in() is not :room
}

// A standing has what she has said, but only the talk has the voice that she said it in.
pub fn next_move(talk: Talk, held: Keepsakes, goal: Goal) -> Move? {
  claim (result is not none) == goal.is_open(talk, held)
  claim if result is some(move) {
    begins_a_shortest_way(move, talk.now.holding(held), goal.is_owed_in(talk))
  }

  if talk.now.is_over() { return none }
  prove talk.now.said.has(:confession) == (talk.confessed_in() is not none)
  if goal == :best_ending and talk.confessed_in() is :wood | :pantry {
    proof a_wasted_admission_is_owed_for_good(talk.now.holding(held), 0)
    return none
  }

  best_move(talk.now.holding(held), goal)
}

type Route { first: Move?, end: Standing }

// This searches a turn at a time. More nerve and more time never hurt, so a route is dropped if one
// that's no longer has reached the same position with as much nerve. So is one that has
// too little time left to win.
fn best_move(start: Standing, goal: Goal) -> Move? {
  proved require is_midway(start)
  claim (result is not none) == can_win(start, goal.owes(start), 0)
  claim if result is some(move) { begins_a_shortest_way(move, start, goal.owes(start)) }

  spec aim = Aim { start, goal, spare: most_to_spare(start, goal.owes(start)) }
  spec var time: Int = start.turns_left
  spec var kept = SpecMap<Position, Standing>()
  var routes: List<Route> = [Route { first: none, end: start }]
  var most_nerve = Map<Position, Int>()
  while not routes.is_empty() {
    // If there's a way at all, one of the routes is still on a shortest one.
    invariant aim.describes(routes, time, most_nerve, kept)
    invariant if aim.spare >= 0 { aim.is_kept_by_any(routes) }

    var longer = List<Route>()
    for at, route in routes {
      invariant aim.describes(longer, time - 1, most_nerve, kept)
      invariant if aim.is_kept_by_any(routes[..at]) { aim.is_kept_by_any(longer) }

      spec was_kept = aim.is_kept_by_any(longer)
      for tried, move in every_move {
        invariant aim.describes(longer, time - 1, most_nerve, kept)
        invariant if not aim.is_kept_by_any(longer) {
          not was_kept
            and every earlier in every_move[..tried] { not aim.is_met_by(route.end, earlier) }
        }

        proof wasting_misses_the_aim(aim, route.end, move)
        if goal == :best_ending and move.wastes_her_admission() { continue }
        end = (route.end.respond(move) else continue).after
        first = route.first else move
        proof a_step_stays_true(aim, route, time, move, end)
        if end.has_admitted_in(:room) {
          if goal == :his_admission or end.said.has(:confession) { return first }
          continue
        }

        proof no_win_is_quicker(end, goal.owes(end), aim.spare)
        if end.turns_left < least_remarks(end) { continue }

        proof dropping_keeps_the_aim(aim, longer, end, most_nerve, kept)
        edit nerve = most_nerve.get_or_insert(position_of(end), -1)
        if end.nerve <= nerve { continue }
        nerve = end.nerve
        spec kept = kept.with_entry(position_of(end), end)
        longer.push(Route { first, end })
      }
    }

    routes = longer
    spec time -= 1
  }

  none
}

// A win takes a question for each layer that's left, and before each, a remark that puts him enough
// at his ease to answer from there. Most routes have too little time for that.
fn least_remarks(now: Standing) -> Int {
  layer = now.next_layer()
  2 * Int(layer.depth) + (if layer.is_bearable(now.comfort) { 1 } else { 2 })
}

// This is all that matters of a standing but her nerve and the time. `used` has a bit for each
// remark that can't be said again.
type Position { comfort: Int, sunk_in: Int, next_depth: Int, used: Int }

fn position_of(standing: Standing) -> Position {
  Position {
    comfort: standing.comfort,
    sunk_in: standing.sunk_in,
    next_depth: standing.next_layer().depth,
    used: standing.said.sum(remark => if remark == :question { 0 } else { 1 << Int(remark) }),
  }
}
