// The first evening. He starts deep in the fable, and little has to sink in.
import ../line { Telling }
import ../remark { Remark }
import ../standing { Needs }
import ../talk { Terms }
import ./script { Beat, Script }

pub const evening = Script {
  title: "The Diary",
  terms: Terms { comfort: 3, nerve: 6, turns: 12, needs: Needs { pantry: 1, wood: 2, room: 3 } },
  prologue: "Dad is giving up the workshop, and Nell has three nights to help him pack. "
    + "In the first box is the poster for his one great hit, a play about a lonely girl. "
    + "At twelve, Nell had written every word of it in her diary.",
  greeting: Telling {
    room: "You found the poster, then. Put it with the rubbish, or don't.",
    wood: "[father] is busy with his boxes. He can spare one ear.",
    pantry: "Everybody larger than me is busy. You may ask me instead. I am very small, and nothing I say counts.",
  },
  admission: Telling {
    room: "I read [diary], [daughter]. I knew you were lonely, and I didn't knock on your door. I made [play] out of it. I'm sorry.",
    wood: "[father] listened at the den and learned [diary] by heart. He could have gone in to her. He went and made [play] out of it.",
    pantry: "It was [father] who took [diary]. He knew whose it was. It was the best thing he had ever tasted, and he made [play] out of it.",
  },
  epilogue: "He goes to the bench and comes back with a small green book, its lock long broken. "
    + "He has carried it through four workshops. He puts it on her side of the table.",
  coda: "She opens it to the page with the corner turned down, and reads him the part he got wrong.",
}

pub table beat(remark: Remark) -> Beat {
  :joke       => Beat {
    title: "His packing",
    says: Telling {
      room: "Three hours into [move], and you've packed one box. It says Noses.",
      wood: "[father] is getting ready for [move]. So far he has put away one acorn, and taken it out again.",
      pantry: "Once, [father] was asked to help with [move]. He ate the duster.",
    },
    answer: Telling {
      room: "It's a very full box. [move] can't be rushed, there are still the ears to do.",
      wood: "It was an important acorn. Nobody goes into [move] with the wrong acorn.",
      pantry: "And that, says [father], was one thing less to tidy in [move].",
    },
  }
  :praise     => Beat {
    title: "His hands",
    says: Telling {
      room: "I used to watch from the wings. You could make [audience] cry with one wrist.",
      wood: "[daughter] used to watch through the ferns. When [father] lifted one paw, even [audience] went quiet.",
      pantry: "Once, [father] flew so beautifully that all [audience] turned over to look.",
    },
    answer: Telling {
      room: "I never knew you watched. I'd have played to the wings, and let [audience] go hang.",
      wood: "[father] thought he was dancing for [audience]. He wishes he had looked in the ferns.",
      pantry: "It is said that [father] only ever saw himself in [audience], and upside down.",
    },
  }
  :memory     => Beat {
    title: "Nine days of rain",
    says: Telling {
      room: "Remember [holiday]? It rained for nine days, and you did Hamlet for me and [mother] with two socks.",
      wood: "It rained all through [holiday], and [father] clowned in the puddles until [mother] fell off her one leg.",
      pantry: "Once upon a shelf came [holiday], and [father] skated on it all night while [mother] shook with laughing.",
    },
    answer: Telling {
      room: "Three socks. You always forget Ophelia. I'd give a lot for one more wet day of [holiday].",
      wood: "[father] has danced for thousands since [holiday], and never so well as for those two.",
      pantry: "They say [father] still has a little of [holiday] on his feet, and will not wash.",
    },
  }
  :care       => Beat {
    title: "Why she came",
    says: Telling {
      room: "You could have hired two men and a van for [move]. I came because I wanted to see you.",
      wood: "[daughter] didn't cross four fields to help with [move]. She came to see how grey [father] had got.",
      pantry: "Once, [daughter] said she had come about [move]. But she had not even brought a broom.",
    },
    answer: Telling {
      room: "I did hire two men and a van. I put them off when you rang.",
      wood: "Very grey. He has been standing at the edge of the trees since Tuesday, in case she was early.",
      pantry: "[father] had noticed about the broom. He did not mention it, in case she went to fetch one.",
    },
  }
  :complaint  => Beat {
    title: "Row C",
    says: Telling {
      room: "You sat me in row C on [premiere], and I heard my own sentences come out of a doll.",
      wood: "At [premiere], [daughter] was given the best stump. Then [father] opened his mouth, and her own tune came out.",
      pantry: "Once, [daughter] was asked to [premiere], and found that her own supper was the dish.",
    },
    answer: Telling {
      room: "I saw your face through the gauze, on [premiere]. I told myself it was wonder.",
      wood: "[father] saw her ears go flat at [premiere]. He danced a little faster.",
      pantry: "It was noticed that one guest at [premiere] ate nothing. Nobody liked to ask why.",
    },
  }
  :sorrow     => Beat {
    title: "She stopped writing",
    says: Telling {
      room: "I haven't written down a true thing since [diary]. Even my shopping lists are careful.",
      wood: "[daughter] has not sung a note since [diary]. She doesn't even hum when she's alone.",
      pantry: "Ever after [diary], [daughter] kept nothing by for herself, in case it was found.",
    },
    answer: Telling {
      room: "I thought you'd grown out of it. You were better than me, you know. At twelve.",
      wood: "[father] did notice how quiet the evenings got. He put it down to the weather.",
      pantry: "That is a thin way to live, thought [father], and he folded himself very flat.",
    },
  }
  :wound      => Beat {
    title: "Six nights a week",
    says: Telling {
      room: "You knew exactly how lonely I was. You told [audience], six nights a week, and never once asked me.",
      wood: "[father] knew every way that [daughter] was lonely. He showed [audience] nightly, and walked home past her den.",
      pantry: "Once, [father] told all [audience] how hungry [daughter] was. He told it so well that he forgot to feed her.",
    },
    answer: Telling {
      room: "I thought [play] was asking. God help me, I thought that's what it was.",
      wood: "[father] stopped outside that den most nights. He never could think of an opening line, and hoped that [play] would do.",
      pantry: "[father] had thought that [play] was feeding her. This is the part of the story where he hits the window, several times.",
    },
  }
  :confession => Beat {
    title: "She left it out",
    says: Telling {
      room: "I left [diary] on your bench. On purpose. I wanted you to read it, and I've let you think I didn't.",
      wood: "[daughter] sang [diary] with the den door open. She knew very well who was outside.",
      pantry: "Once, [daughter] put [diary] just where [father] would land. She has always told it differently.",
    },
    answer: Telling {
      room: "On the bench. Under the glue pot. Oh, [daughter]. It was addressed to me, and I reviewed it.",
      wood: "Then it was meant for an audience of one, says [father] slowly, and he sits down.",
      pantry: "Then it was a present, thought [father], and he felt smaller even than he was.",
    },
  }
  :question   => Beat {
    title: "Did you read it?",
    says: Telling {
      room: "[father]. No voices. Did you read [diary]?",
      wood: "[daughter] would like to know where [father] learned [diary].",
      pantry: "And who was it, in the story, who took [diary]?",
    },
    answer: Telling {
      room: "All lonely girls sound alike. I never needed [diary] for that.",
      wood: "Tunes blow about, among trees. Anyone might come down with [diary].",
      pantry: "Nobody knows what became of [diary]. Some say ants.",
    },
  }
  else        => panic("Friday has no keepsakes")
}
