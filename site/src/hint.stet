// What the Mouse knows: the shortest way from here to an admission with bare hands.
import ./layer { Layer }
import ./remark { Move, Remark }
import ./standing { Standing }
import ./talk { Talk, Terms }

pub type Hint = say(Move) | take_back(Int)

const every_move: List<Move> =
  Remark.all.flat_map(remark => { Layer.all.map(voice => Move { remark, voice }) })

type Route { first: Move?, end: Standing }

// Returns none if the evening is already won, or never could have been.
pub fn hint(terms: Terms, moves: [Move]) -> Hint? {
  now = Talk.replayed(terms, moves).now
  if now.has_admitted_in(:room) { return none }
  if best_move(now) is some(move) { return :say(move) }
  for count in 1..=moves.size {
    earlier = Talk.replayed(terms, moves[..moves.size - count])
    if best_move(earlier.now) is not none { return :take_back(count) }
  }

  none
}

// This searches a turn at a time. More nerve and more time never hurt, so a route is dropped if one
// that's no longer has reached the same position with as much nerve.
fn best_move(start: Standing) -> Move? {
  var routes: List<Route> = [Route { first: none, end: start }]
  var most_nerve = Map<Position, Int>()
  while not routes.is_empty() {
    var longer = List<Route>()
    for route in routes {
      for move in every_move {
        end = (route.end.respond(move) else continue).after
        first = route.first else move
        if end.has_admitted_in(:room) { return first }
        edit nerve = most_nerve.get_or_insert(position_of(end), -1)
        if end.nerve <= nerve { continue }
        nerve = end.nerve
        longer.push(Route { first, end })
      }
    }

    routes = longer
  }

  none
}

// This is all that matters of a standing but her nerve and the time. `used` has a bit for each
// remark that can't be said again.
type Position { comfort: Int, sunk_in: Int, next_depth: Int, used: Int }

fn position_of(standing: Standing) -> Position {
  Position {
    comfort: standing.comfort,
    sunk_in: standing.sunk_in,
    next_depth: standing.next_layer().depth,
    used: standing.said.sum(remark => if remark == :question { 0 } else { 1 << Int(remark) }),
  }
}
