import ./keepsake { Keepsakes }
import ./layer { max_comfort }
import ./remark { Remark }
import ./standing { Needs }
import ./story/plays { stall, talk_after_trying }

// Advice that names none of her voices allows them all.
fn voices_allowed_by(words: Str) -> List<Layer> {
  named = Layer.all.filter(voice => words.contains(manner(:daughter, voice, Names())))
  if named.is_empty() { Layer.all } else { named }
}

test "doing as the advice says gets his admission, and it rules out no voice that would" {
  needs = Needs { pantry: 1, wood: 2, room: 3 }
  stages: List<Layer?> = [none, :pantry, :wood]
  for admitted_in in stages {
    for sunk_in in 0..=3 {
      now = Standing { comfort: 5, nerve: 5, turns_left: 5, needs, sunk_in, admitted_in }
      words = advice(now, Names())
      (low, high) = now.next_layer().comfort_span()
      expect words.ends_with("his comfort at {low} to {high}.")
      for voice in Layer.all {
        for comfort in 1..=max_comfort {
          ready = Standing { ..now, comfort, sunk_in: 3 }
          asked = ready.respond(Move { remark: :question, voice }) else panic("she can't ask")
          if low <= asked.after.comfort <= high {
            expect (asked.reply == :admitted) == voices_allowed_by(words).has(voice)
          }
        }
      }
    }
  }
}

test "whatever he'd answer, she's warned just when a puppet would make her admission" {
  needs = Needs { pantry: 1, wood: 2, room: 3 }
  keepsakes = Keepsakes.of([:diary, :letter])
  for comfort in 1..=max_comfort {
    now = Standing { comfort, nerve: 5, turns_left: 5, needs, keepsakes }
    for remark in Remark.all {
      for voice in Layer.all {
        words =
          forecast(now.respond(Move { remark, voice }) else panic("she can't say it"), Names())
        is_wasted = remark == :confession and voice is :wood | :pantry
        expect words.contains("won't count") == is_wasted
        expect words.contains("can't make it again tonight") == is_wasted
      }
    }
  }
}

test "in the narration, a name replaces just the words that are marked" {
  source = "[The Bear] has [a Moth], and [the Fox]'s tiny [Mouse] has better mice."
  var names = Names()
  expect narrate(source, names) == "The Bear has a Moth, and the Fox's tiny Mouse has better mice."
  expect names.rename(:bear, "old Moth")
    and names.rename(:moth, "Zoé")
    and names.rename(:mouse, "Hush")
  expect narrate(source, names) == "old Moth has Zoé, and the Fox's tiny Hush has better mice."
}

// Any of his answers may be a slip, so the verdict can only speak of his answer to the question.
test "however an evening ends without his admission, the verdict says only that" (
  night: Night,
  moves: List<Move>,
) {
  var talk = talk_after_trying(night.script().terms, moves)
  while talk.ending() is none { expect talk.say(stall) }
  expect verdict(talk, Names()).starts_with("He never said it outright. Nell ")
    == not talk.exchanges.any(exchange => exchange.reply == :admitted)
}
