import ./layer { Comfort }
import ./standing { Needs, Nerve }
import ./story/night { Night }

test "doing as the Mouse says wins every evening, in the fewest remarks" {
  set_time_limit(2m)
  for (night, fewest) in [(Night.friday, 6), (Night.saturday, 7), (Night.sunday, 9)] {
    terms = night.script().terms
    var moves = List<Move>()
    while hint(terms, moves) is :say(move) { moves.push(move) }
    expect Talk.replayed(terms, moves).now.has_admitted_in(:room) and moves.size == fewest
  }
}

test "the Mouse says how far back the evening was lost" {
  terms = Terms { comfort: 3, nerve: 6, turns: 7, needs: Needs { pantry: 1, wood: 2, room: 3 } }
  stall = Move { remark: :question, voice: :pantry }
  expect hint(terms, [stall]) is :say(_)
  expect hint(terms, [stall, stall]) == :take_back(1)
  expect hint(terms, [stall, stall, stall, stall]) == :take_back(3)
}

// This tries everything, with no short cuts.
fn can_win(standing: Standing) -> Bool {
  standing.admitted_in is :room
    or every_move.any(move => standing.respond(move) is some(exchange) and can_win(exchange.after))
}

type Few = Int where 0 <= it <= 3

test "the search agrees with trying everything" (
  comfort: Comfort,
  nerve: Nerve,
  turns_left: Few,
  sunk_in: Few,
  is_halfway: Bool,
  said: List<Remark>,
) {
  standing = Standing {
    comfort,
    nerve,
    turns_left,
    sunk_in,
    needs: Needs { pantry: 1, wood: 2, room: 3 },
    admitted_in: if is_halfway { :wood } else { :pantry },
    said: Remark.all.filter(remark => said.count(other => other == remark) == 1),
  }

  move = best_move(standing)
  expect (move is not none) == can_win(standing)
  if move is some(first) {
    expect standing.respond(first) is some(next) and can_win(next.after)
  }
}
