import json

const joke = Move { remark: :joke, voice: :wood }
const praise = Move { remark: :praise, voice: :room }

fn moves_by_night(progress: Progress) -> List<List<Move>> {
  Night.all.map(night => progress.talk(night).moves())
}

test "each evening is played on its own terms" {
  openings = Night.all.map(night => Progress {}.talk(night).now)
  expect openings.map(now => (Int(now.comfort), Int(now.nerve), Int(now.turns_left)))
    == [(3, 6, 12), (8, 5, 10), (2, 6, 11)]
  expect openings.map(now => "{now.needs.pantry} {now.needs.wood} {now.needs.room}")
    == ["1 2 3", "3 4 6", "2 4 6"]
}

test "taking back stops at the start of the evening, and never reaches into another" {
  var progress = Progress {}
  expect progress.say(joke, copy progress)
  progress.night = :saturday
  expect progress.say(joke, copy progress) and progress.say(praise, copy progress)
  expect progress.take_back(copy progress)
  expect moves_by_night(progress) == [[joke], [joke], []]
  expect progress.take_back(copy progress)
  expect progress.take_back(copy progress)
  expect moves_by_night(progress) == [[joke], [], []]
}

test "in a save that breaks the rules, it's the last remark that was heard that's taken back" {
  var progress = Progress {}
  progress.moves[:friday] = [praise, joke, joke, praise]
  expect progress.take_back(copy progress)
  expect moves_by_night(progress) == [[praise], [], []]
}

test "any progress reads back as it was saved" (progress: Progress) {
  expect json.decode<Progress>(json.encode(progress)) == progress
}

test "a save is followed only up to a keepsake that its evening has no place for" {
  (book, envelope) =
    (Move { remark: :book, voice: :wood }, Move { remark: :envelope, voice: :wood })
  var progress = Progress {}
  for night in Night.all { progress.moves[night] = [joke, book, envelope] }
  expect moves_by_night(progress) == [[joke], [joke, book], [joke, book, envelope]]
}

test "nothing is said or taken back on Monday, even from a page that still shows the evening" {
  var progress = Progress {}
  expect progress.say(joke, copy progress)
  evening = copy progress
  progress.open(:monday)
  for seen in [evening, copy progress] {
    expect not progress.say(praise, seen) and not progress.take_back(seen)
  }

  expect moves_by_night(progress) == [[joke], [], []]
}
