// The game as it's being played: the saved progress, what the player is in the middle of, and each
// thing that they can do. The names have their own state in saved_names.stet, and the sound in
// music_box.stet.
import storage
import widgets/dialog
import ./cast { Figure }
import ./day { Day }
import ./hint { Hint }
import ./layer { Layer }
import ./line { Line }
import ./morning { morning_after }
import ./music_box
import ./progress { Progress }
import ./remark { Move, Remark }
import ./scrolling
import ./standing { Exchange }
import ./story/night { Night }
import ./talk { Talk }
import ./tune { tune }
import ./wording

const her_speaking_time = 1.5s
const his_speaking_time = 2s

live saved = storage.slot("smaller-puppet", Progress(), on.outside_change: settle())

pub live day = @saved.value.day()
pub live night = @saved.value.night
pub live held = @saved.value.held()
pub live unfinished = @saved.value.unfinished()
pub live next_day = @saved.value.next_day()
pub live morning = morning_after(@saved.value)

// This has his answer before he has given it, so the views get `shown` instead.
live talk = @saved.value.talk(@night)

pub var voice = Layer.wood
pub var remark: Remark? = none
pub var speaker: Figure? = none
pub var whisper: Hint? = none

// This is whom the camera is on. With none, it takes in the whole room.
pub var watched: Figure? = none

pub live spoken = @talk.moves()

// A move is saved at once, but its answer is kept from the screen while she's still speaking.
pub live unanswered = if @speaker == :daughter { @spoken.last() } else { none }
pub live shown = if @unanswered is none { @talk } else { before_last_move(@talk) }

// The move that she's thinking of making, and how it would go if she's able to.
pub live move = if @unanswered is none {
  @remark.map(remark => Move { remark, voice: @voice })
} else {
  none
}

pub live forecast = if @move is some(move) { @talk.now.holding(@held).respond(move) } else { none }

fn before_last_move(whole: Talk) -> Talk {
  Talk.replayed(@night.script().terms, whole.moves()[..whole.exchanges.size - 1])
}

pub fn shown_on(evening: Night) -> Talk {
  if evening == @night { @shown } else { @saved.value.talk(evening) }
}

pub fn open(chosen: Day) {
  if chosen == @day { return }
  @saved.change(it => it.open(chosen))
  settle()
  Window.scroll_into_view(if chosen == :monday { "street" } else { "play" })
}

pub fn choose_voice(chosen: Layer) {
  @voice = chosen
  @watched = :daughter
}

pub fn choose_remark(chosen: Remark) {
  @remark = chosen
  @watched = :daughter
}

pub fn say() {
  exchange = @forecast else return
  seen = @saved.value
  if not @saved.change(it => it.say(exchange.move, seen)) {
    settle()
    return
  }

  @remark = none
  @whisper = none
  Window.focus("remarks")
  Window.scroll_into_view("play")
  perform(exchange)
}

pub fn ask_the_mouse() {
  @whisper = hint.hint(@night.script().terms, @spoken, @held)
  if @whisper?.move() is some(suggested) {
    choose_remark(suggested.remark)
    choose_voice(suggested.voice)
  }

  scrolling.show_any_hint()
}

// The move that's taken back is left chosen, ready to try in another voice, unless it needs a
// keepsake that she has lost.
pub fn take_back() {
  last = @spoken.last() else return
  seen = @saved.value
  is_unsaid = @saved.change(it => it.take_back(seen))
  settle()
  if not is_unsaid or not @held.allow(last.remark) { return }
  @remark = last.remark
  @voice = last.voice
}

// The only evening that isn't worth asking about is a lost one, in which nothing counts.
pub action start_over() {
  skip if running

  seen = @saved.value
  evening = seen.night
  is_lost = @unanswered is none and seen.is_lost()
  is_worthless = is_lost and seen.talk(evening).admissions_that_count() == 0
  question = wording.start_over_question(evening, seen.keepsake_at_stake())
  if is_worthless or await dialog.confirm(question.title, question.detail, accept: question.yes) {
    @saved.change(it => it.start_over(seen))
    settle()
  }
}

action perform(exchange: Exchange) {
  restart if running

  give_floor_to(:daughter, @night.her_line(exchange.move))
  await sleep(her_speaking_time)
  give_floor_to(:father, @night.his_line(exchange))
  scrolling.show_any_hint()  // His answer pushes down a hint that was asked for while she spoke.
  await sleep(his_speaking_time)
  @speaker = none
}

fn give_floor_to(figure: Figure, words: Line) {
  @speaker = figure
  @watched = figure
  music_box.play(tune(figure, words))
}

// Drops whatever was half done, since the talk that it belonged to has changed.
fn settle() {
  perform.stop()
  @remark = none
  @speaker = none
  @whisper = none
  @watched = none
}
