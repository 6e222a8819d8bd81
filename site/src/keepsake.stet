// What he hands over when he admits it with bare hands.
import ./cast { Figure }
import ./remark { Remark }
import ./story/night { Night }

// While his admission on that evening counts, Nell holds the thing, and can say the remark.
pub table Keepsake | remark: Remark | thing: Figure | won_on: Night {
  diary            | :book          | :diary        | :friday
  letter           | :envelope      | :letter       | :saturday
}

// This is worked out beforehand, since the search asks about every move that it tries.
const by_remark: List<Keepsake?> =
  Remark.all.map(remark => Keepsake.all.first_where(keepsake => keepsake.remark == remark))

pub fn keepsake_for(remark: Remark) -> Keepsake? { by_remark[Int(remark)] }

type Bits = Int where 0 <= it < 1 << Keepsake.all.size

// A set of keepsakes. It's a bit for each, since the search copies one for every move that it
// tries.
pub type Keepsakes { bits: Bits }

fn Keepsake.bit(self) -> Int { 1 << Int(self) }

pub fn Keepsakes.those(is_wanted: fn(Keepsake) -> Bool) -> Keepsakes {
  Keepsakes { bits: Keepsake.all.sum(it => if is_wanted(it) { it.bit() } else { 0 }) }
}

pub fn Keepsakes.of(keepsakes: [Keepsake]) -> Keepsakes { Keepsakes.those(it => keepsakes.has(it)) }

pub const no_keepsakes = Keepsakes.of([])

pub fn Keepsakes.has(self, keepsake: Keepsake) -> Bool { @bits & keepsake.bit() != 0 }

// These are enough for Nell to say this remark.
pub fn Keepsakes.allow(self, remark: Remark) -> Bool {
  claim result or remark.tone == :keepsake

  @has(keepsake_for(remark) else return true)
}

pub fn Keepsakes.shared_with(self, other: Keepsakes) -> Keepsakes {
  claim every remark: Remark {
    result.allow(remark) == (@allow(remark) and other.allow(remark))
  }

  Keepsakes { bits: @bits & other.bits }
}
