// The second evening. He starts out far too comfortable, and has to be unsettled.
import ../keepsake { Keepsakes }
import ../line { Telling }
import ../remark { Remark }
import ../standing { Needs }
import ../talk { Terms }
import ./script { Beat, Script }

pub const evening = Script {
  title: "The Letter",
  terms: Terms {
    comfort: 8,
    nerve: 5,
    turns: 10,
    needs: Needs { pantry: 3, wood: 4, room: 6 },
    keepsakes: Keepsakes.of([:diary]),
  },
  prologue: "He has opened the plum brandy and is being charming, which is the best puppet he owns. "
    + "At eighteen, Nell waited all summer to hear from the college, heard nothing, "
    + "and stayed on as his second pair of hands. Years later, the college said that it had written.",
  greeting: Telling {
    room: "Look, no puppets! Sit down, have a glass. I'm an open book tonight. Any page but that one.",
    wood: "[father] has been at the windfalls, and has nothing whatever to hide.",
    pantry: "Once, [father] fell into a glass, and came out with nothing whatever to hide.",
  },
  admission: Telling {
    room: "[letter] came on the ninth of August, and I hid it. [mother] was gone, and I couldn't face one plate on the table. I stole a year from you.",
    wood: "[father] found [letter] first, and he sat on it. With [mother] flown, the cave was so big. He sat on it until spring.",
    pantry: "It was [father] who pushed [letter] between the floorboards. Without [mother] it was dark, and he did not want to be the only one in it.",
  },
  epilogue: "He turns [the Bear] inside out and unpicks the blue patch. The envelope has worn as soft "
    + "as cloth. He has had his hand against it at every performance since.",
  coda: "They were delighted to offer her a place. She reads it aloud, and he stands up and claps.",
}

pub table beat(remark: Remark) -> Beat {
  :joke       => Beat {
    title: "The plum brandy",
    says: Telling {
      room: "Is this the stuff that you used at [theatre] for stripping paint?",
      wood: "[daughter] has smelled those windfalls before. They use them at [theatre] to frighten wasps.",
      pantry: "Once, [father] sipped at a spilled glass, and saw two of [theatre].",
    },
    answer: Telling {
      room: "Certainly not. [theatre] had the good bottle.",
      wood: "And [theatre] has had no wasps in thirty years. [father] rests his case, and then his head.",
      pantry: "He flew between the two, and has never been so warmly received by [theatre].",
    },
  }
  :praise     => Beat {
    title: "What he taught her",
    says: Telling {
      room: "I did learn something in [lost_year]. You taught me to keep still until a thing starts breathing.",
      wood: "In [lost_year], [father] taught [daughter] to stand so still that the snow forgot her. She uses it daily.",
      pantry: "During [lost_year], [father] showed [daughter] how to be quiet on purpose, which is different.",
    },
    answer: Telling {
      room: "You had it by Christmas. It took me ten years. I was horribly proud, all through [lost_year].",
      wood: "[father] is glad that something grew in [lost_year]. He had thought that nothing could.",
      pantry: "So one good thing came of [lost_year]. [father] would like that written down somewhere.",
    },
  }
  :memory     => Beat {
    title: "The van in the ford",
    says: Telling {
      room: "Remember when the van died in the ford, in [lost_year]? We did the whole show from the roof.",
      wood: "In [lost_year], [father] went through the ice, and did his whole dance from the waist up.",
      pantry: "Once, in [lost_year], two small persons went to sea in a saucer, and sang until it ran aground.",
    },
    answer: Telling {
      room: "To one cow. Best notice we had in [lost_year]. You laughed until you got hiccups.",
      wood: "It was the only time in [lost_year] that he heard her laugh. He would have gone through again.",
      pantry: "[father] keeps that day of [lost_year] under his wing, where the dust can't get at it.",
    },
  }
  :care       => Beat {
    title: "The silent calls",
    says: Telling {
      room: "After [leaving] I used to ring, just to hear you pick up. I was frightened you weren't eating.",
      wood: "After [leaving], somebody left fish outside the cave each week. [father] never asked who.",
      pantry: "Long after [leaving], [daughter] would creep back at night, to count whether [father] still had both wings.",
    },
    answer: Telling {
      room: "I knew it was you. After [leaving] I used to say Hello twice, to make it last.",
      wood: "He knew the footprints. After [leaving], he took care never to tread on them.",
      pantry: "Ever since [leaving], [father] has only been pretending to be asleep.",
    },
  }
  :complaint  => Beat {
    title: "Waiting for the post",
    says: Telling {
      room: "I sat on the stairs every morning, waiting for [letter]. You brought me toast.",
      wood: "[daughter] hunted under every leaf for [letter]. [father] very kindly helped her look.",
      pantry: "Once, [daughter] searched every shelf for [letter], and [father] fluttered behind, saying what a shame.",
    },
    answer: Telling {
      room: "I cut it into triangles. I couldn't give you [letter], so I did the crusts.",
      wood: "[father] was thorough about [letter]. He looked in all the places but one.",
      pantry: "It is tiring, looking for [letter] in that way. [father] lost a good deal of his powder.",
    },
  }
  :sorrow     => Beat {
    title: "Not good enough",
    says: Telling {
      room: "I thought [college] didn't want me. I've never applied for anything since that I really cared about.",
      wood: "[daughter] decided that [college] had no use for her. She has kept to small hedges ever since.",
      pantry: "So [daughter] concluded that [college] was for better mice, and she gave up looking out of windows.",
    },
    answer: Telling {
      room: "Not want you? [college] would have been lucky to… I never thought you'd take it as a verdict.",
      wood: "[father] supposed that she would simply forget [college]. He never dreamed that she'd blame her legs.",
      pantry: "There were no better mice, in [college] or anywhere. [father] happens to know that.",
    },
  }
  :wound      => Beat {
    title: "The understudy",
    says: Telling {
      room: "You gave me [mother]'s parts and [mother]'s apron. You didn't want a daughter, you wanted a spare.",
      wood: "[father] stood [daughter] in the shallows where [mother] used to stand, and asked her to try it on one leg.",
      pantry: "When [mother] went out, [father] put [daughter] in the holder, and waited for her to shine.",
    },
    answer: Telling {
      room: "You'd pass me things before I asked, as [mother] did. I used to shut my eyes. It was unforgivable.",
      wood: "At dusk, from far off, she did look a little like [mother]. [father] began to live for dusk.",
      pantry: "[father] knew that she was not [mother]. But he had to go round and round something.",
    },
  }
  :confession => Beat {
    title: "She picked the day",
    says: Telling {
      room: "I planned [leaving] for the day [theatre] sold out. I wanted you to stand there with nobody. I enjoyed it.",
      wood: "[daughter] saved [leaving] for the biggest day at [theatre]. She stopped on a ridge to watch him dance alone.",
      pantry: "Once, [daughter] timed [leaving] for when [theatre] was brightest, so that everyone would see him miss her.",
    },
    answer: Telling {
      room: "[leaving] was perfectly timed. I stood in [theatre] with my life in bits and thought, I taught her that.",
      wood: "[father] always knew that [leaving] was aimed. All [theatre] saw it land. He thought it was about fair.",
      pantry: "[father] could see [leaving] quite well from [theatre]. He hoped that she had taken a coat.",
    },
  }
  :question   => Beat {
    title: "Did it ever come?",
    says: Telling {
      room: "Put the glass down, [father]. Did [letter] come?",
      wood: "[daughter] wonders whether [father] ever saw [letter], at all.",
      pantry: "And where did [letter] go, in the story?",
    },
    answer: Telling {
      room: "The post was shocking that year. [letter] is probably in Aberdeen.",
      wood: "It was a very windy autumn. [letter] could be up any tree.",
      pantry: "Some tellers say that there was never any such thing as [letter].",
    },
  }
  :book       => Beat {
    title: "The green book",
    says: Telling {
      room: "I sat up late with [diary]. You gave it back, and the roof stayed on. What else have you kept?",
      wood: "[daughter] has [diary] back, and no tree fell when [father] gave it up. She wonders what else he has kept.",
      pantry: "Once, [father] gave back [diary], and the shelf did not come down. So [daughter] wondered what else he had put by.",
    },
    answer: Telling {
      room: "That's unsporting, bringing [diary] to a party. I did sleep better without it. I noticed that.",
      wood: "[father] has been lighter on his feet without [diary]. He was hoping that nobody had noticed.",
      pantry: "It is true that [father] flew better without [diary]. He would rather it were not made into a moral.",
    },
  }
  :envelope   => panic("she can't have the letter until Saturday is over")
}
