import ./remark { Remark }

const terms = Terms { comfort: 3, nerve: 6, turns: 7, needs: Needs { pantry: 1, wood: 2, room: 3 } }

fn played(moves: [(Remark, Layer)]) -> Talk {
  Talk.replayed(terms, moves.map(((remark, voice)) => Move { remark, voice }))
}

const up_to_the_bear: List<(Remark, Layer)> = [
  (:sorrow, :room), (:question, :pantry), (:memory, :room), (:question, :wood),
]

test "an admission from the Bear doesn't count, however the evening ends" {
  expect played(up_to_the_bear).now.admitted_in == :wood
  expect played(up_to_the_bear).ending() is none

  stalling: List<(Remark, Layer)> = [(:joke, :wood), (:praise, :wood), (:question, :pantry)]
  expect played(up_to_the_bear + stalling).ending() == :midnight
  expect played(up_to_the_bear + [(:wound, :room)]).ending() == :walked_out
}

test "an admission with bare hands counts, even on the last turn" {
  finish: List<(Remark, Layer)> = [(:joke, :pantry), (:care, :room), (:question, :room)]
  talk = played(up_to_the_bear + finish)
  expect talk.now.turns_left == 0 and talk.ending() == :he_admitted
}

test "leaving on the last remark isn't midnight" {
  stalling = List.filled(6, (Remark.question, Layer.pantry))
  talk = played(stalling + [(:complaint, :room)])
  expect talk.now.turns_left == 0 and talk.ending() == :walked_out
}

test "her own admission counts only with bare hands too" {
  bare: List<(Remark, Layer)> = [(:sorrow, :pantry), (:question, :pantry), (:confession, :room)]
  gloved: List<(Remark, Layer)> = [
    (:sorrow, :wood), (:question, :pantry), (:confession, :wood), (:joke, :room),
  ]
  finish: List<(Remark, Layer)> = [(:question, :wood), (:care, :room), (:question, :room)]
  expect played(bare + finish).ending() == :both_admitted
  expect played(gloved + finish).ending() == :he_admitted
}

test "a replay stops at the first move that the rules refuse" {
  expect played([(:joke, :room), (:joke, :wood), (:praise, :room)]).exchanges.size == 1
}

test "any talk is the same when its moves are replayed" (moves: List<Move>) {
  var talk = Talk(terms)
  for move in moves { _ = talk.say(move) }
  expect Talk.replayed(terms, talk.moves()) == talk
}

test "each admission that was made with bare hands is counted, even if the other wasn't" {
  expect played(up_to_the_bear + [(:confession, :wood)]).admissions_that_count() == 0
  expect played(up_to_the_bear + [(:confession, :room)]).admissions_that_count() == 1
  expect played(up_to_the_bear + [(:care, :room), (:question, :room)]).admissions_that_count() == 1
}
