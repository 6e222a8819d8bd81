import ./layer { Comfort }
import ./standing { Needs, Nerve }

test "the search finds a way through when there is no nerve or time to spare" {
  needs = Needs { pantry: 2, wood: 4, room: 6 }
  expect best_move(Standing { comfort: 2, nerve: 4, turns_left: 10, needs }, :his_admission)
    is not none
  expect best_move(Standing { comfort: 2, nerve: 4, turns_left: 9, needs }, :his_admission) is none
}

// This tries everything, with no short cuts.
fn is_winnable(standing: Standing) -> Bool {
  standing.admitted_in is :room
    or every_move.any(
      move => standing.respond(move) is some(exchange) and is_winnable(exchange.after)
    )
}

type Few = Int where 0 <= it <= 3

test "the search agrees with trying everything" (
  comfort: Comfort,
  nerve: Nerve,
  turns_left: Few,
  sunk_in: Few,
  is_halfway: Bool,
  said: List<Remark>,
) {
  standing = Standing {
    comfort,
    nerve,
    turns_left,
    sunk_in,
    needs: Needs { pantry: 1, wood: 2, room: 3 },
    admitted_in: if is_halfway { :wood } else { :pantry },
    said: Remark.all.filter(remark => said.count(other => other == remark) == 1),
  }

  move = best_move(standing, :his_admission)
  expect (move is not none) == is_winnable(standing)
  if move is some(first) {
    expect standing.respond(first) is some(next) and is_winnable(next.after)
  }
}
