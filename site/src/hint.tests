import ./keepsake { Keepsakes }
import ./search { every_move }
import ./standing { Needs, Standing }
import ./story/night { Night }
import ./story/plays { best_play, moves_of, stall, sunday_with_both, talk_after_trying }
import ./talk { Ending }

const nothing = Keepsakes.of([])
const diary = Keepsakes.of([:diary])
const letter = Keepsakes.of([:letter])
const both = Keepsakes.of([:diary, :letter])

test "doing as the Mouse says gives every evening its best ending, in the fewest remarks" {
  set_time_limit(2m)
  for (night, fewest) in [(Night.friday, 6), (Night.saturday, 9), (Night.sunday, 9)] {
    terms = night.script().terms
    var moves = List<Move>()
    while hint(terms, moves, nothing) is :say(move) { moves.push(move) }
    expect Talk.replayed(terms, moves).ending() == :both_admitted and moves.size == fewest
  }
}

test "the Mouse says how far back the evening was lost" {
  terms = Terms { comfort: 3, nerve: 6, turns: 7, needs: Needs { pantry: 1, wood: 2, room: 3 } }
  expect hint(terms, [stall], nothing) is :say(_)
  expect hint(terms, [stall, stall], nothing) == :take_back(1)
  expect hint(terms, [stall, stall, stall, stall], nothing) == :take_back(3)
}

test "on terms that never allowed the best ending, the Mouse just leads to his admission" {
  terms = Terms { comfort: 3, nerve: 2, turns: 6, needs: Needs { pantry: 0, wood: 0, room: 0 } }
  expect fewest_remarks(Talk(terms), nothing, true) is none and hint(terms, [], nothing) is :say(_)
  expect outcome_of_hints(terms, Talk(terms), nothing).0 == :he_admitted
}

test "the Mouse never gives up on an evening that can still be won" {
  set_time_limit(2m)
  for night in Night.all {
    moves = moves_of(best_play(night))
    for played in 0..moves.size {
      expect hint(night.script().terms, moves[..played], nothing) is :say(_)
    }
  }
}

// How few remarks can win from here, with or without her admission counting too. This tries
// everything as well, and only skips exact repeats.
fn fewest_remarks(talk: Talk, held: Keepsakes, with_hers: Bool) -> Int? {
  counted = Move { remark: :confession, voice: :room }
  var reached = Set.of([(talk.now, talk.moves().has(counted))])
  for count in 1..=talk.now.turns_left {
    var next = Set<(Standing, Bool)>()
    for (standing, had_hers) in reached {
      for move in every_move {
        if move.remark == :book and not held.has(:diary) { continue }
        if move.remark == :envelope and not held.has(:letter) { continue }
        var after = (standing.respond(move) else continue).after
        has_hers = had_hers or move == counted
        if after.admitted_in is :room and (has_hers or not with_hers) { return count }
        after.said.sort_by(remark => Int(remark))
        next.add((after, has_hers))
      }
    }

    reached = next
  }

  none
}

// How the evening ends for a player who says whatever is hinted, and after how many more remarks.
fn outcome_of_hints(terms: Terms, start: Talk, held: Keepsakes) -> (Ending?, Int) {
  var talk = start
  while hint(terms, talk.moves(), held)?.move() is some(move) { expect talk.say(move) }
  (talk.ending(), talk.exchanges.size - start.exchanges.size)
}

// Taking back a keepsake that she has lost can close a way, so this tries every smaller count.
fn is_fewest_to_take_back(
  terms: Terms,
  moves: [Move],
  held: Keepsakes,
  count: Int,
  with_hers: Bool,
) -> Bool {
  for taken in 1..=count {
    earlier = Talk.replayed(terms, moves[..moves.size - taken])
    if fewest_remarks(earlier, held, with_hers) is not none { return taken == count }
  }

  false
}

fn expect_the_best_that_is_left(terms: Terms, talk: Talk, held: Keepsakes) {
  moves = talk.moves()
  given = hint(terms, moves, held)
  if talk.now.admitted_in is :room {
    expect given is none
  } else if fewest_remarks(talk, held, true) is some(fewest) {
    expect given is :say(_)
    expect outcome_of_hints(terms, talk, held) == (some(Ending.both_admitted), fewest)
  } else if fewest_remarks(talk, held, false) is some(fewest) {
    expect given is :make_do(_, count) and is_fewest_to_take_back(terms, moves, held, count, true)
    expect outcome_of_hints(terms, talk, held) == (some(Ending.he_admitted), fewest)
  } else {
    expect given is :take_back(count) and is_fewest_to_take_back(terms, moves, held, count, false)
  }
}

// Each of these strays from a winning play by one remark, which may or may not lose the evening.
test "in the real evenings, the Mouse finds a shortest way to the best ending that's left" {
  set_time_limit(4m)
  for night in Night.all {
    terms = night.script().terms
    play = moves_of(best_play(night))
    for played in 1..play.size {
      for slip in every_move {
        var talk = Talk.replayed(terms, play[..played])
        if talk.say(slip) { expect_the_best_that_is_left(terms, talk, nothing) }
      }
    }
  }
}

test "whatever has been said, the hints lead soonest to the best ending that's left" (
  night: Night,
  moves: List<Move>,
) {
  set_time_limit(5m)
  terms = night.script().terms
  talk = talk_after_trying(terms, moves)
  expect_the_best_that_is_left(terms, talk, nothing)
}

// She may have said a keepsake that she no longer holds.
test "with any keepsakes, the hints lead soonest to the best ending that's left" {
  set_time_limit(4m)
  terms = Night.sunday.script().terms
  play = moves_of(sunday_with_both)
  for held in [nothing, diary, letter, both] {
    for played in 3..play.size {
      for slip in every_move {
        var talk = Talk.replayed(terms, play[..played])
        if talk.say(slip) { expect_the_best_that_is_left(terms, talk, held) }
      }
    }
  }
}

// Trying everything takes too long from the very start of an evening that has both keepsakes.
test "whatever she holds and has said, the hints lead soonest to the best ending that's left" (
  is_sunday: Bool,
  held: Keepsakes,
  opening: [Move; 3],
  moves: List<Move>,
) {
  set_time_limit(5m)
  terms = (if is_sunday { Night.sunday } else { Night.saturday }).script().terms
  talk = talk_after_trying(terms, opening + moves)
  expect_the_best_that_is_left(terms, talk, held)
}

test "taking back a keepsake that she has lost doesn't give it to her again" {
  terms = Night.sunday.script().terms
  praise = Move { remark: :praise, voice: :pantry }
  moves = [stall, stall, stall, praise, Move { remark: :book, voice: :room }]
  for (held, count) in [(diary, 2), (nothing, 3)] {
    expect hint(terms, moves, held) == :take_back(count)
    expect is_fewest_to_take_back(terms, moves, held, count, false)
  }
}
