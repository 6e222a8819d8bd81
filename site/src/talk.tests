import ./remark { Remark }
import ./story/plays {
  Play, friday_up_to_the_bear, friday_with_hers_unsaid, moves_of, stalling, talk_after_trying,
}

const terms = Terms { comfort: 3, nerve: 6, turns: 7, needs: Needs { pantry: 1, wood: 2, room: 3 } }

fn played(play: Play) -> Talk { Talk.replayed(terms, moves_of(play)) }

test "an admission from the Bear doesn't count, however the evening ends" {
  expect played(friday_up_to_the_bear).now.admitted_in == :wood
  expect played(friday_up_to_the_bear).ending() is none

  dawdling: Play = [(:joke, :wood), (:praise, :wood), (:question, :pantry)]
  expect played(friday_up_to_the_bear + dawdling).ending() == :midnight
  expect played(friday_up_to_the_bear + [(:wound, :room)]).ending() == :walked_out
}

test "an admission with bare hands counts, even on the last turn" {
  finish: Play = [(:joke, :pantry), (:care, :room), (:question, :room)]
  talk = played(friday_up_to_the_bear + finish)
  expect talk.now.turns_left == 0 and talk.ending() == :he_admitted
}

test "leaving on the last remark isn't midnight" {
  talk = played(stalling(6) + [(:complaint, :room)])
  expect talk.now.turns_left == 0 and talk.ending() == :walked_out
}

test "her own admission counts only with bare hands too" {
  bare: Play = [(:sorrow, :pantry), (:question, :pantry), (:confession, :room)]
  gloved: Play = [(:sorrow, :wood), (:question, :pantry), (:confession, :wood), (:joke, :room)]
  finish: Play = [(:question, :wood), (:care, :room), (:question, :room)]
  expect played(bare + finish).ending() == :both_admitted
  expect played(gloved + finish).ending() == :he_admitted
}

test "a replay stops at the first move that the rules refuse" {
  expect played([(:joke, :room), (:joke, :wood), (:praise, :room)]).exchanges.size == 1
}

test "any talk is the same when its moves are replayed" (moves: List<Move>) {
  talk = talk_after_trying(terms, moves)
  expect Talk.replayed(terms, talk.moves()) == talk
}

test "each admission that was made with bare hands is counted, even if the other wasn't" {
  expect played(friday_up_to_the_bear + [(:confession, :wood)]).admissions_that_count() == 0
  expect played(friday_up_to_the_bear + [(:confession, :room)]).admissions_that_count() == 1
  expect played(friday_with_hers_unsaid).admissions_that_count() == 1
}
