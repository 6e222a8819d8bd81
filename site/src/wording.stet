// How the page puts the rules' answers into words.
import ./cast { Figure, counterpart }
import ./hint { Hint }
import ./keepsake { Keepsake }
import ./layer { Layer, outward }
import ./line { capitalized, split_at_marks }
import ./names { Names, Puppet, Refusal, bare_hands }
import ./remark { Move }
import ./spelling { max_name_length }
import ./standing { Exchange, Standing }
import ./story/night { Night }
import ./story/script { Script }
import ./talk { Ending, Talk }

// This finishes a sentence such as "He answers…".
pub fn manner(figure: Figure, layer: Layer, names: Names) -> Text {
  if layer == :room { "with bare hands" } else { "through {names.called(figure, layer)}" }
}

// A name that stands by itself. One that the player gave keeps the capitals that it was typed with.
pub fn heading(figure: Figure, layer: Layer, names: Names) -> Text {
  names.given_for(figure, layer) else capitalized(counterpart(figure, layer))
}

pub fn voice_name(figure: Figure, layer: Layer, names: Names) -> Text {
  if layer == :room { bare_hands } else { heading(figure, layer, names) }
}

// Outside the spoken lines, a puppet is marked as in "behind [a Bear]" or "the tiny [Mouse]". The
// last word says which one it is, and its name, if it has one, replaces all that's in the brackets.
pub fn narrate(source: Str, names: Names) -> Text {
  var text = ""
  for (words, marked) in split_at_marks(source) {
    text.add(words)
    mark = marked else break
    puppet = Puppet.all.first_where(it => mark.lower_ascii().ends_with(it.name))
      else panic("the narration marks someone who isn't a puppet")
    text.add(names.given_to(puppet) else mark)
  }

  text
}

// A change to a meter, such as "+2" or "−1".
pub fn signed(change: Int) -> Text {
  if change < 0 { "−{change.abs()}" } else { "+{change}" }
}

// The voices in which he'd take the question seriously, unless that's all of them.
fn asking_voices(answering: Layer, names: Names) -> Text {
  voices =
    outward.filter(voice => not Move { remark: :question, voice }.is_dismissed_from(answering))
  if voices == outward { return "" }
  " " + voices.map(voice => manner(:daughter, voice, names)).join(" or ")
}

// What the player has to do next.
pub fn advice(now: Standing, names: Names) -> Text {
  layer = now.next_layer()
  (low, high) = layer.comfort_span()
  missing = now.needs.of(layer) - now.sunk_in
  question = "the question{asking_voices(layer, names)}"
  if missing > 0 {
    return "Let {missing} more sink in, then ask {question}, leaving his comfort at {low} to {high}."
  }

  "Ask {question} when it will leave his comfort at {low} to {high}."
}

pub fn forecast(exchange: Exchange, names: Names) -> Text {
  if not exchange.move.wastes_her_admission() { return his_reaction(exchange, names) }
  "{his_reaction(exchange, names)} Nell's admission won't count, from a puppet, "
    + "and she can't make it again tonight."
}

fn his_reaction(exchange: Exchange, names: Names) -> Text {
  answer = "He'll answer {manner(:father, exchange.layer, names)}"
  match exchange.reply {
    :heard => "{answer}."
    :dismissed => "{answer}, and wave it off as only a story."
    :denied => "{answer}, and deny it. Too little has sunk in."
    :evaded => "{answer}, and dodge. Someone smaller has to say it first."
    :repeated => "{answer}, who has admitted it already."
    :admitted => "{answer}, and admit it."
    :walked_out => "It's more than he can bear. He'll leave the table."
  }
}

pub fn shortfall(move: Move, now: Standing, names: Names) -> Text {
  "That takes {move.nerve_cost()} nerve {manner(:daughter, move.voice, names)}, and she has {now.nerve}."
}

// A stage direction for a reply that needs one.
pub fn direction(exchange: Exchange) -> Str? {
  match exchange.reply {
    :heard => none
    :dismissed => "waving it off"
    :denied => "denying it"
    :evaded => "dodging"
    :repeated => "going no further"
    :admitted if exchange.layer == :room => "admitting it, and it counts"
    :admitted => "admitting it, in the story"
    :walked_out => "leaving"
  }
}

pub fn whisper(hint: Hint, night: Night, names: Names) -> Text {
  match hint {
    :say(move) => suggestion(move, night, names)
    :make_do(move, count) => "{suggestion(move, night, names)} "
      + "The best ending is out of reach unless you take back {remarks(count)}."
    :take_back(count) => "It can't be done from here. Take back {remarks(count)}."
  }
}

fn suggestion(move: Move, night: Night, names: Names) -> Text {
  "Psst. Try “{night.beat(move.remark).title}” {manner(:daughter, move.voice, names)}."
}

fn remarks(count: Int) -> Text { count.with_noun("remark", "remarks") }

// What the player is asked before an evening is started over.
pub data Question { title: Text, detail: Text, yes: Text }

pub fn start_over_question(night: Night, at_stake: Keepsake?) -> Question {
  var detail = "Everything that was said on {night.weekday} will be unsaid."
  if at_stake is some(keepsake) { detail.add(" Nell will lose {keepsake.thing.room}.") }
  Question { title: "Start {night.weekday} over?", detail, yes: "Unsay it all" }
}

pub table headline(ending: Ending) -> Str {
  :both_admitted => "Four bare hands"
  :he_admitted   => "He said it himself"
  :walked_out    => "He has gone up to bed"
  :midnight      => "Midnight"
}

pub fn closing_paragraphs(talk: Talk, ending: Ending, script: Script) -> List<Text> {
  match ending {
    :both_admitted => [script.epilogue, script.coda]
    :he_admitted => [script.epilogue]
    :walked_out => [
      "He takes his puppets with him. Nell listens to the stairs, all fourteen of them, and the door.",
    ]
    :midnight => [
      "The clock strikes, and he says that the boxes won't pack themselves. " + leftover(talk),
    ]
  }
}

fn leftover(talk: Talk) -> Str {
  if talk.now.admitted_in is none {
    "It's as it always was."
  } else {
    "It very nearly wasn't a story."
  }
}

// Says what counts between the two of them, and what doesn't.
pub fn verdict(talk: Talk, names: Names) -> Text {
  his = match talk.now.admitted_in {
    none => "He never said it outright."
    :room => "His admission counts."
    some(layer) => "He only admitted it {manner(:father, layer, names)}, so it doesn't count."
  }

  hers = match talk.confessed_in() {
    none => "Nell kept her own to herself."
    :room => "Nell made hers with bare hands, so it counts."
    some(layer) => "Nell only made hers {manner(:daughter, layer, names)}, so it doesn't count."
  }

  "{his} {hers}"
}

table reason(refusal: Refusal) -> Text {
  :misspelled(:stray_character) => "A name has only letters, with spaces, hyphens or apostrophes between them."
  :misspelled(:loose_end)       => "A name begins and ends with a letter."
  :misspelled(:too_long)        => "A name has at most {max_name_length} characters."
  :taken                        => "That name belongs to someone or something else in Who's who."
  :means_no_puppet              => "“{bare_hands}” means speaking without a puppet."
}

pub fn name_refused(why: Refusal, puppet: Puppet, names: Names) -> Text {
  "{reason(why)} This puppet is still {names.called(puppet.figure, puppet.layer)}."
}
