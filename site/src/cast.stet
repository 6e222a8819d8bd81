// Every real person, thing and event in the story, with its counterpart in each layer.
import ./layer { Layer }

pub table Figure | room: Str            | wood: Str               | pantry: Str {
  daughter       | "Nell"               | "the Fox"               | "the Mouse"
  father         | "Dad"                | "the Bear"              | "the Moth"
  mother         | "Mum"                | "the Heron"             | "the Candle"
  audience       | "the audience"       | "the crows"             | "the spoons"
  theatre        | "the theatre"        | "the fairground"        | "the street lamp"
  diary          | "the diary"          | "the secret song"       | "the hidden crumb"
  play           | "the play"           | "the lonely jig"        | "the prize pudding"
  college        | "the college"        | "the far hills"         | "the garden"
  letter         | "the letter"         | "the map"               | "the key"
  call           | "the phone call"     | "the long howl"         | "the small squeak"
  holiday        | "the Whitby holiday" | "the blackberry summer" | "the jam spill"
  premiere       | "opening night"      | "the midsummer dance"   | "the great feast"
  death          | "the last night"     | "the first frost"       | "the cold draught"
  lost_year      | "the lost year"      | "the long winter"       | "the dusty spell"
  leaving        | "the walkout"        | "the dawn run"          | "the midnight flit"
  move           | "the move"           | "the big sleep"         | "the spring clean"
}

pub table counterpart(figure: Figure, layer: Layer) -> Str {
  _ | :room   => figure.room
  _ | :wood   => figure.wood
  _ | :pantry => figure.pantry
}

// Everyone has a counterpart in every layer, and a name never stands for two things, whether in one
// layer or across them.
pub proof fn counterparts_are_one_to_one(a: Figure, a_layer: Layer, b: Figure, b_layer: Layer) {
  claim not counterpart(a, a_layer).is_empty()
  claim (counterpart(a, a_layer) == counterpart(b, b_layer)) == (a == b and a_layer == b_layer)
}
