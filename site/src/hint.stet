// What the Mouse knows: the shortest way from here to the best ending that's left.
import ./remark { Move }
import ./search { Goal, next_move }
import ./talk { Talk, Terms }

pub type Hint =
  | say(Move)
  // This leads to his admission alone. The best ending is open again that many remarks back.
  | make_do(move: Move, count: Int)
  | take_back(Int)

pub fn Hint.move(self) -> Move? {
  match self {
    :say(move) | :make_do(move, _) => move
    :take_back(_) => none
  }
}

// Returns none if the evening is already won, or never could have been.
pub fn hint(terms: Terms, moves: [Move]) -> Hint? {
  // The Mouse never suggests what Nell can't say, or to take back more than she has said.
  spec now = Talk.replayed(terms, moves).now
  claim if result?.move() is some(move) { now.obstacle_to(move) is none }
  claim if result is :take_back(count) | :make_do(_, count) { 1 <= count <= moves.size }
  claim if now.has_admitted_in(:room) { result is none }

  talk = Talk.replayed(terms, moves)
  if talk.now.has_admitted_in(:room) { return none }
  if next_move(talk, :best_ending) is some(move) { return :say(move) }
  if next_move(talk, :his_admission) is some(move) {
    // On terms that never allowed the best ending, there's none to miss.
    count = fewest_to_take_back(terms, moves, :best_ending) else return :say(move)
    return :make_do(move, count)
  }

  :take_back(try fewest_to_take_back(terms, moves, :his_admission))
}

fn fewest_to_take_back(terms: Terms, moves: [Move], goal: Goal) -> Int? {
  for count in 1..=moves.size {
    earlier = Talk.replayed(terms, moves[..moves.size - count])
    if next_move(earlier, goal) is not none { return count }
  }

  none
}
