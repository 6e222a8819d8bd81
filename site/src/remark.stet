// The nine things that Nell can say in any evening, the two that need a keepsake, and what a puppet
// does to each. Every evening has its own words for them.
import json { Json }
import ./layer { Layer }

pub type Tone = warm | hard | owning_up | asking | keepsake

pub type Warmth = Int where -5 <= it <= 5
pub type Force = Int where 0 <= it <= 5

// The numbers are for bare hands. Warmth is added to his comfort, weight is how much sinks in, and
// daring is the nerve that it takes to say.
pub table Remark | tone: Tone | warmth: Warmth | weight: Force | daring: Force {
  joke           | :warm      | 2              | 0             | 0
  praise         | :warm      | 3              | 0             | 1
  memory         | :warm      | 4              | 0             | 2
  care           | :warm      | 5              | 0             | 3
  complaint      | :hard      | -3             | 3             | 1
  sorrow         | :hard      | -2             | 3             | 2
  wound          | :hard      | -4             | 5             | 3
  confession     | :owning_up | 2              | 2             | 4
  question       | :asking    | -2             | 0             | 2
  book           | :keepsake  | -1             | 3             | 0
  envelope       | :keepsake  | 3              | 2             | 2
}

pub Remark is Json

pub data Move { remark: Remark, voice: Layer }
pub Move is Json

// Each puppet in the way muffles a remark by one, for better and for worse.
fn muffled(amount: Warmth, voice: Layer) -> Warmth {
  claim result.abs() == max(amount.abs() - voice.depth, 0) and result * amount >= 0

  if amount > 0 { max(amount - voice.depth, 0) } else { min(amount + voice.depth, 0) }
}

pub fn Move.warmth(self) -> Warmth { muffled(@remark.warmth, @voice) }

pub fn Move.weight(self) -> Int { muffled(@remark.weight, @voice) }

// This is negative where hiding behind a puppet is a rest, and gives her some nerve back.
pub fn Move.nerve_cost(self) -> Int { @remark.daring - @voice.depth }

// A warm word needs no believing. Anything else is only a story to him, if it comes from deeper in
// the fable than he answers.
pub fn Move.is_dismissed_from(self, answering: Layer) -> Bool {
  @remark.tone != :warm and @voice.depth > answering.depth
}

// She makes her admission only once in an evening, and from a puppet it doesn't count.
pub fn Move.wastes_her_admission(self) -> Bool { @remark == :confession and @voice != :room }

// With bare hands, a remark does just what the table says.
pub proof fn bare_hands_muffle_nothing(move: Move) {
  require move.voice == :room
  claim move.warmth() == move.remark.warmth and move.weight() == move.remark.weight
  claim move.nerve_cost() == move.remark.daring
}

// Each puppet brings its warmth and its weight one nearer to nothing, and saves her one nerve.
pub proof fn each_puppet_takes_one_off(near: Move, far: Move) {
  require near.remark == far.remark and far.voice.depth == near.voice.depth + 1
  claim far.warmth() == near.warmth() - near.warmth().clamp(-1, 1)
  claim far.weight() == max(near.weight() - 1, 0)
  claim far.nerve_cost() == near.nerve_cost() - 1
}

pub proof fn deeper_is_safer_and_easier_to_dismiss(near: Move, far: Move, answering: Layer) {
  require near.remark == far.remark and near.voice.depth < far.voice.depth
  claim far.nerve_cost() < near.nerve_cost()
  claim if near.warmth() < 0 { near.warmth() < far.warmth() } else { far.warmth() >= 0 }
  claim if near.weight() > 0 { far.weight() < near.weight() } else { far.weight() == 0 }
  claim if near.is_dismissed_from(answering) { far.is_dismissed_from(answering) }
}
