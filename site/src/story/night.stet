// The evenings, and the words that go with each move and each reply.
import json { Json }
import ../layer { answering_layer }
import ../line { Line }
import ../remark { Move, Remark }
import ../standing { Exchange }
import ./friday
import ./saturday
import ./script { Beat, Script }
import ./stock
import ./sunday

pub table Night | weekday: Str {
  friday        | "Friday"
  saturday      | "Saturday"
  sunday        | "Sunday"
}

pub Night is Json

pub fn Night.script(self) -> Script {
  match self {
    :friday => friday.evening
    :saturday => saturday.evening
    :sunday => sunday.evening
  }
}

// The remarks that this evening has words for.
pub fn Night.remarks(self) -> List<Remark> {
  keepsakes = @script().terms.keepsakes
  Remark.all.filter(remark => keepsakes.allow(remark))
}

pub fn Night.beat(self, remark: Remark) -> Beat {
  match self {
    :friday => friday.beat(remark)
    :saturday => saturday.beat(remark)
    :sunday => sunday.beat(remark)
  }
}

pub fn Night.greeting(self) -> Line {
  script = @script()
  script.greeting.told_in(answering_layer(script.terms.comfort))
}

pub fn Night.her_line(self, move: Move) -> Line { @beat(move.remark).says.told_in(move.voice) }

pub fn Night.his_line(self, exchange: Exchange) -> Line {
  layer = exchange.layer
  match exchange.reply {
    :heard | :denied => @beat(exchange.move.remark).answer.told_in(layer)
    :admitted => @script().admission.told_in(layer)
    :dismissed => stock.dismissal(layer, exchange.after.turns_left)
    :evaded => stock.evasion(layer)
    :repeated => stock.repetition(layer)
    :walked_out => stock.goodnight(layer)
  }
}
