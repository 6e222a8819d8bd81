import ./keepsake { Keepsakes }
import ./search { every_move }
import ./standing { Needs, Standing }
import ./story/night { Night }
import ./story/plays { best_play }
import ./talk { Ending }

test "doing as the Mouse says gives every evening its best ending, in the fewest remarks" {
  set_time_limit(2m)
  for (night, fewest) in [(Night.friday, 6), (Night.saturday, 9), (Night.sunday, 9)] {
    terms = night.script().terms
    var moves = List<Move>()
    while hint(terms, moves) is :say(move) { moves.push(move) }
    expect Talk.replayed(terms, moves).ending() == :both_admitted and moves.size == fewest
  }
}

test "the Mouse says how far back the evening was lost" {
  terms = Terms { comfort: 3, nerve: 6, turns: 7, needs: Needs { pantry: 1, wood: 2, room: 3 } }
  stall = Move { remark: :question, voice: :pantry }
  expect hint(terms, [stall]) is :say(_)
  expect hint(terms, [stall, stall]) == :take_back(1)
  expect hint(terms, [stall, stall, stall, stall]) == :take_back(3)
}

test "on terms that never allowed the best ending, the Mouse just leads to his admission" {
  terms = Terms { comfort: 3, nerve: 2, turns: 6, needs: Needs { pantry: 0, wood: 0, room: 0 } }
  expect fewest_remarks(Talk(terms), true) is none and hint(terms, []) is :say(_)
  expect outcome_of_hints(terms, Talk(terms)).0 == :he_admitted
}

test "the Mouse never gives up on an evening that can still be won" {
  set_time_limit(2m)
  for night in Night.all {
    moves = best_play(night).map(((remark, voice)) => Move { remark, voice })
    for played in 0..moves.size {
      expect hint(night.script().terms, moves[..played]) is :say(_)
    }
  }
}

// How few remarks can win from here, with or without her admission counting too. This tries
// everything as well, and only skips exact repeats.
fn fewest_remarks(talk: Talk, with_hers: Bool) -> Int? {
  counted = Move { remark: :confession, voice: :room }
  var reached = Set.of([(talk.now.holding(Keepsakes {}), talk.moves().has(counted))])
  for count in 1..=talk.now.turns_left {
    var next = Set<(Standing, Bool)>()
    for (standing, had_hers) in reached {
      for move in every_move {
        var after = (standing.respond(move) else continue).after
        has_hers = had_hers or move == counted
        if after.admitted_in is :room and (has_hers or not with_hers) { return count }
        after.said.sort_by(remark => Int(remark))
        next.add((after, has_hers))
      }
    }

    reached = next
  }

  none
}

// How the evening ends for a player who says whatever is hinted, and after how many more remarks.
fn outcome_of_hints(terms: Terms, start: Talk) -> (Ending?, Int) {
  var talk = start
  while hint(terms, talk.moves())?.move() is some(move) { expect talk.say(move) }
  (talk.ending(), talk.exchanges.size - start.exchanges.size)
}

// Taking back a keepsake that she has lost can close a way, so this tries every smaller count.
fn is_fewest_to_take_back(terms: Terms, moves: [Move], count: Int, with_hers: Bool) -> Bool {
  for taken in 1..=count {
    earlier = Talk.replayed(terms, moves[..moves.size - taken])
    if fewest_remarks(earlier, with_hers) is not none { return taken == count }
  }

  false
}

fn expect_the_best_that_is_left(terms: Terms, talk: Talk) {
  moves = talk.moves()
  given = hint(terms, moves)
  if talk.now.admitted_in is :room {
    expect given is none
  } else if fewest_remarks(talk, true) is some(fewest) {
    expect given is :say(_)
    expect outcome_of_hints(terms, talk) == (some(Ending.both_admitted), fewest)
  } else if fewest_remarks(talk, false) is some(fewest) {
    expect given is :make_do(_, count) and is_fewest_to_take_back(terms, moves, count, true)
    expect outcome_of_hints(terms, talk) == (some(Ending.he_admitted), fewest)
  } else {
    expect given is :take_back(count) and is_fewest_to_take_back(terms, moves, count, false)
  }
}

// Each of these strays from a winning play by one remark, which may or may not lose the evening.
test "in the real evenings, the Mouse finds a shortest way to the best ending that's left" {
  set_time_limit(4m)
  for night in Night.all {
    terms = night.script().terms
    play = best_play(night).map(((remark, voice)) => Move { remark, voice })
    for played in 1..play.size {
      for slip in every_move {
        var talk = Talk.replayed(terms, play[..played])
        if talk.say(slip) { expect_the_best_that_is_left(terms, talk) }
      }
    }
  }
}

test "whatever has been said, the hints lead soonest to the best ending that's left" (
  night: Night,
  moves: List<Move>,
) {
  set_time_limit(5m)
  terms = night.script().terms
  var talk = Talk(terms)
  for move in moves { _ = talk.say(move) }
  expect_the_best_that_is_left(terms, talk)
}
