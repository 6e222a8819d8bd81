// The page's state, and everything that changes it.
import storage
import ./layer { Layer }
import ./progress { Progress }
import ./remark { Move, Remark }

live saved = storage.slot("smaller-puppet", Progress {}, on.outside_change: settle())

pub live night = @saved.value.night
pub live talk = @saved.value.talk(@night)

pub var voice = Layer.wood
pub var remark: Remark? = none

// The move that she's thinking of making, and how it would go if she's able to.
pub live move = @remark.map(remark => Move { remark, voice: @voice })
pub live forecast = if @move is some(move) { @talk.now.respond(move) } else { none }

pub fn choose_voice(chosen: Layer) { @voice = chosen }

pub fn choose_remark(chosen: Remark) { @remark = chosen }

pub fn say() {
  spoken = @move else return
  if @saved.change(it => it.say(spoken)) { @remark = none }
}

// Drops whatever was half done, since the talk that it belonged to has changed.
fn settle() { @remark = none }
