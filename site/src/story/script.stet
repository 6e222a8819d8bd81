// The shape of an evening's script. In the room they say "I" and "you". In the wood they speak of
// themselves as animals, and in the pantry it all happened once upon a time.
import ../line { Telling }
import ../talk { Terms }

// One of Nell's remarks, and what he answers. Her question's answer is his old story.
pub data Beat { title: Text, says: Telling, answer: Telling }

pub data Script {
  title: Text,
  terms: Terms,
  prologue: Text,
  greeting: Telling,
  admission: Telling,
  // What happens once he has said it with bare hands, and what follows if she has too. These two
  // can mark a puppet, for `wording.narrate`.
  epilogue: Text,
  coda: Text,
}
