// What the Mouse knows: the shortest way from here to the best ending that's left.
import ./keepsake { Keepsakes }
import ./outlook { begins_a_shortest_way, can_win, wins_by }
import ./remark { Move }
import ./search { Goal, next_move }
import ./talk { Talk, Terms }

pub type Hint =
  | say(Move)
  // This leads to his admission alone. The best ending is open again that many remarks back.
  | make_do(move: Move, count: Int)
  | take_back(Int)

pub fn Hint.move(self) -> Move? {
  match self {
    :say(move) | :make_do(move, _) => move
    :take_back(_) => none
  }
}

// Returns none if the evening is already won, or never could have been. It counts only on the
// keepsakes that are `held`, so one that she has said and lost is gone once it's taken back.
pub fn hint(terms: Terms, moves: [Move], held: Keepsakes) -> Hint? {
  // The Mouse never suggests what Nell can't say, or to take back more than she has said.
  spec so_far = Talk.replayed(terms, moves)
  spec now = so_far.now.holding(held)
  claim if result?.move() is some(move) { now.obstacle_to(move) is none }
  claim if result?.move() is some(move) { held.allow(move.remark) }
  claim if result is :take_back(count) | :make_do(_, count) { 1 <= count <= moves.size }
  claim if now.has_admitted_in(:room) { result is none }

  // Following the Mouse never costs the best ending while it can still be had.
  spec owes = so_far.confessed_in() is not :room
  claim if can_win(now, owes, 0) and not now.has_admitted_in(:room) {
    result is :say(move) and wins_by(now, owes, move, 0)
  }

  // It leads by a shortest way to the best that's left, and counts back to what isn't.
  claim if Goal.best_ending.is_open(so_far, held) {
    result is :say(move) and begins_a_shortest_way(move, now, owes)
  } else if Goal.his_admission.is_open(so_far, held) {
    result?.move() is some(move)
      and begins_a_shortest_way(move, now, false)
      and reopens(
        :best_ending,
        terms,
        moves,
        held,
        if result is :make_do(_, count) { some(count) } else { none },
      )
  } else if not now.has_admitted_in(:room) {
    result?.move() is none
      and reopens(
        :his_admission,
        terms,
        moves,
        held,
        if result is :take_back(count) { some(count) } else { none },
      )
  }

  talk = Talk.replayed(terms, moves)
  if talk.now.has_admitted_in(:room) { return none }
  if next_move(talk, held, :best_ending) is some(move) { return :say(move) }
  if next_move(talk, held, :his_admission) is some(move) {
    // On terms that never allowed the best ending, there's none to miss.
    count = fewest_to_take_back(terms, moves, held, :best_ending) else return :say(move)
    return :make_do(move, count)
  }

  :take_back(try fewest_to_take_back(terms, moves, held, :his_admission))
}

// Taking back this many remarks reopens the goal, and no fewer would. With none, no number would.
spec fn reopens(goal: Goal, terms: Terms, moves: [Move], held: Keepsakes, fewest: Int?) -> Bool {
  every count in 1..=(fewest else moves.size) {
    goal.is_open(Talk.replayed(terms, moves[..moves.size - count]), held) == (fewest == count)
  }
}

fn fewest_to_take_back(terms: Terms, moves: [Move], held: Keepsakes, goal: Goal) -> Int? {
  claim if result is some(count) { 1 <= count <= moves.size }
  claim reopens(goal, terms, moves, held, result)

  for count in 1..=moves.size {
    earlier = Talk.replayed(terms, moves[..moves.size - count])
    if next_move(earlier, held, goal) is not none { return count }
  }

  none
}
