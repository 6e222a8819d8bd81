// The three layers of the fable, and the rule for which of them the father answers from.
import json { Json }

pub const max_comfort = 10

pub type Comfort = Int where 0 <= it <= max_comfort
pub type Depth = Int where 0 <= it <= 2

// In the room they speak with bare hands. The wood is where their puppets live, and the pantry is
// where the puppets' puppets live. A layer's depth is the number of puppets in the way.
pub table Layer | depth: Depth | least_comfort: Comfort {
  room          | 0            | 7
  wood          | 1            | 4
  pantry        | 2            | 0
}

pub Layer is Json

pub const outward: List<Layer> = [:pantry, :wood, :room]

pub fn Layer.is_bearable(self, comfort: Comfort) -> Bool { comfort >= @least_comfort }

pub fn answering_layer(comfort: Comfort) -> Layer {
  // He can bear the layer that he answers from, and he can't bear any shallower one.
  claim result.is_bearable(comfort)
  claim every other: Layer {
    other.depth >= result.depth or not other.is_bearable(comfort)
  }

  if Layer.room.is_bearable(comfort) { return :room }
  if Layer.wood.is_bearable(comfort) { :wood } else { :pantry }
}

// The least and the most comfort at which he stays at the table and answers from this layer.
pub fn Layer.comfort_span(self) -> (Int, Int) {
  claim every comfort: Comfort {
    (result.0 <= comfort <= result.1) == (comfort > 0 and answering_layer(comfort) == self)
  }

  match self {
    :room => (@least_comfort, max_comfort)
    :wood => (@least_comfort, Layer.room.least_comfort - 1)
    :pantry => (1, Layer.wood.least_comfort - 1)
  }
}

// Putting him at his ease never drives him further into the fable.
pub proof fn comfort_draws_him_out(less: Comfort, more: Comfort) {
  claim if less <= more { answering_layer(more).depth <= answering_layer(less).depth }
}

expect answering_layer(0) == :pantry and answering_layer(3) == :pantry
expect answering_layer(4) == :wood and answering_layer(6) == :wood
expect answering_layer(7) == :room and answering_layer(10) == :room
