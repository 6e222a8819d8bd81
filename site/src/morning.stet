// What the three evenings come to, on Monday morning.
import ./layer { Comfort, Layer, answering_layer }
import ./progress { Progress }
import ./story/night { Night }

// The shallowest layer in which each of them made that evening's admission, if they did.
pub data Admissions { key night: Night, his: Layer?, hers: Layer? }

pub data Morning { evenings: List<Admissions>, comfort: Comfort, tally: Int }

pub const all_admissions = Night.all.size * 2

fn admissions_on(night: Night, progress: Progress) -> Admissions {
  claim result.night == night
  claim (result.his is :room) == progress.talk(night).he_said_it_himself()
  claim (result.hers is :room) == progress.talk(night).she_said_it_herself()

  talk = progress.talk(night)
  Admissions { night, his: talk.now.admitted_in, hers: talk.confessed_in() }
}

// Returns none until every evening has ended.
pub fn morning_after(progress: Progress) -> Morning? {
  claim (result is none) == any night: Night { progress.talk(night).ending() is none }
  claim if result is some(morning) { goes_through_the_admissions(morning, progress) }

  // Only what was said with bare hands adds to his comfort, or to the tally.
  spec his_count = Night.all.count(night => progress.talk(night).he_said_it_himself())
  spec her_count = Night.all.count(night => progress.talk(night).she_said_it_herself())
  claim if result is some(morning) {
    morning.comfort == 1 + 2 * his_count + her_count and morning.tally == his_count + her_count
  }

  // Nell can't earn a goodbye with bare hands by herself, and can't be refused one once he has
  // admitted everything.
  claim if result?.goodbye_layer() is :room { his_count >= 2 }
  claim if result is some(morning) and his_count == 3 { morning.goodbye_layer() == :room }

  if not progress.unfinished().is_empty() { return none }
  evenings = Night.all.map(night => admissions_on(night, progress))
  his = evenings.count(evening => evening.his is :room)
  hers = evenings.count(evening => evening.hers is :room)
  Morning { evenings, comfort: 1 + 2 * his + hers, tally: his + hers }
}

pub fn Morning.goodbye_layer(self) -> Layer { answering_layer(@comfort) }

// Each is given in a layer in which it was really made, and was made in no shallower one. It's
// missing only if it was never made.
spec fn goes_through_the_admissions(morning: Morning, progress: Progress) -> Bool {
  morning.evenings.map(evening => evening.night) == Night.all
    and every evening in morning.evenings {
      every layer: Layer { tells_of(evening, layer, progress) }
    }
}

spec fn tells_of(evening: Admissions, layer: Layer, progress: Progress) -> Bool {
  exchanges = progress.talk(evening.night).exchanges
  he_did = any exchange in exchanges { exchange.reply == :admitted and exchange.layer == layer }
  she_did = any exchange in exchanges {
    exchange.move.remark == :confession and exchange.move.voice == layer
  }

  he_did == (evening.his is some(shallowest) and shallowest.depth <= layer.depth)
    and she_did == (evening.hers == layer)
}
