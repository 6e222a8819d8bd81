// The morning that the van comes. Any mix of evenings can lead to each goodbye, so none of them may
// take an admission or a keepsake for granted. Only the last passage can.
import ../layer { Layer }
import ../line { Telling }

pub const goodbye = Telling {
  room: "Well, that's [move] done. There's only the one armchair at the new place, and it's yours whenever you want it. Goodbye, [daughter]. Come soon.",
  wood: "[father] is off now, for [move]. But bears do wake, in the spring. If someone were passing the new cave about then, he would not growl. Goodbye.",
  pantry: "Once, after [move], there was no shelf left, and [father] went wherever moths go. It is not recorded that he looked back. Goodbye.",
}

// What happens before and after he says it. These two can mark a puppet, for `wording.narrate`.
pub data Parting { title: Text, before: Text, after: Text }

pub table parting(layer: Layer) -> Parting {
  :room   => Parting {
    title: "In his own voice",
    before: "The sun is out. He lays the puppets on the wall, and doesn't know what to do with his hands.",
    after: "Then he does know. The driver looks at his watch, and then, kindly, at the sky.",
  }
  :wood   => Parting {
    title: "Until the spring",
    before: "The rain holds off. He has kept [the Bear] out of the boxes, in case of draughts, he says.",
    after: "[The Bear] presses a felt nose to her forehead. Behind him, her father studies the van.",
  }
  :pantry => Parting {
    title: "A very short story",
    before: "It's raining. When there's nothing left to load, he holds up [the Bear], and [the Bear] holds up [the Moth].",
    after: "He climbs in on the far side. Nell waves as far as the corner, at a wing mirror.",
  }
}

// This follows when all six admissions count.
pub const last_passage =
  "At the corner the van stops, and backs all the way up the street. He winds "
    + "down the window to say that the cab seats three. Nell rides with Mum's picture on her knees, and "
    + "the envelope keeping her place in the green book. Somewhere past the ford she borrows his pencil, "
    + "and writes down a true thing. The puppets are still on the wall. Some child will have them by noon."
