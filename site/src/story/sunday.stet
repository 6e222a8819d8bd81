// The last evening. He starts close to leaving, and there's almost no time to spare.
import ../keepsake { Keepsakes }
import ../line { Telling }
import ../remark { Remark }
import ../standing { Needs }
import ../talk { Terms }
import ./script { Beat, Script }

pub const evening = Script {
  title: "The Interval",
  terms: Terms {
    comfort: 2,
    nerve: 6,
    turns: 11,
    needs: Needs { pantry: 2, wood: 4, room: 6 },
    keepsakes: Keepsakes.of([:diary, :letter]),
  },
  prologue: "Everything is packed but Mum's picture. On the night that she died, Nell was seventeen, "
    + "and rang the theatre from the hospital during the interval. He finished the show. "
    + "He has always said that nobody gave him the message.",
  greeting: Telling {
    room: "That's the last box. There's nothing left to talk about, is there?",
    wood: "[father] has swept out the cave, and would like to lie down now.",
    pantry: "The shelves are bare and the stories are all told. There is one more, but it has no jokes, and I don't do it.",
  },
  admission: Telling {
    room: "I got [call]. I had my coat on. And I was so afraid of seeing [mother] go that I took it off, and did the second half. I left you there.",
    wood: "[father] heard [call] over all the drums. He could not bear to watch [mother] fly. So he asked them to drum louder.",
    pantry: "[father] did hear [call]. He knew that [mother] was going out. He flew to the other light, because that one never would.",
  },
  epilogue: "Neither of them does a voice. After a while he lifts the picture off its nail, and finds "
    + "that he can't wrap it with his hands shaking so. She holds the paper while he ties the string.",
  coda: "So neither of them was there. It's a terrible thing to have in common, and they sit up with "
    + "it until the tea is stone cold. For tonight, the puppets lie where they were dropped.",
}

pub table beat(remark: Remark) -> Beat {
  :joke       => Beat {
    title: "Her reviews",
    says: Telling {
      room: "[mother] would say this scene is dragging, and could we cut to the sandwiches.",
      wood: "If [mother] were here, she would look down her whole beak at the pair of them, and eat a frog.",
      pantry: "Whenever things got solemn, [mother] used to drip on somebody.",
    },
    answer: Telling {
      room: "[mother] once gave me notes on my proposal. She said yes, but that it sagged in the middle.",
      wood: "[mother] could swallow a frog in a way that ended an argument. [father] misses losing.",
      pantry: "[father] has the marks still. [mother] never missed.",
    },
  }
  :praise     => Beat {
    title: "He made her laugh",
    says: Telling {
      room: "You did the whole ward with a rubber glove. [mother] laughed so much that they sent for the sister.",
      wood: "When [mother] could no longer stand, [father] lay down in the reeds and danced sideways, so that she could see.",
      pantry: "When [mother] burned low, [father] made shadows on the wall for her, of every animal he knew.",
    },
    answer: Telling {
      room: "It was a cockerel. It's the best work I ever did, and [mother] said so. I'd forgotten that I did that.",
      wood: "So he did. When [father] thinks of [mother], he only ever remembers the one night he didn't.",
      pantry: "It was [mother] who made the shadows. [father] only got in the way, as nicely as he could.",
    },
  }
  :memory     => Beat {
    title: "Mum in the sea",
    says: Telling {
      room: "I keep thinking of [mother] on [holiday], walking into the sea in her good dress.",
      wood: "[daughter] still sees [mother] in [holiday], wading out with the whole sunset on her back.",
      pantry: "On the night of [holiday], [mother] shone in every drop, so that there were a hundred of her.",
    },
    answer: Telling {
      room: "With her shoes in her hand. That's who I want to remember, [mother] on [holiday]. Thank you.",
      wood: "[father] sat on the bank for all of [holiday], holding his breath in case [mother] stopped.",
      pantry: "[father] visited all hundred. After [holiday] he told [mother] that he liked the first one best.",
    },
  }
  :care       => Beat {
    title: "She's staying",
    says: Telling {
      room: "Whatever you say about [death], I'll be here in the morning. I'm not doing [leaving] again.",
      wood: "Whatever is said of [death], [daughter] has put her tail over her nose. There will be no repeat of [leaving].",
      pantry: "However the tale of [death] comes out, it does not end with [leaving]. [daughter] has checked.",
    },
    answer: Telling {
      room: "You can't promise that, you haven't heard about [death] yet. But I've listened for [leaving] all weekend.",
      wood: "[father] has always thought that the truth of [death] would bring back [leaving]. He unclenches one paw.",
      pantry: "[father] did not know that one could have [death] without [leaving]. He comes a little way down the wall.",
    },
  }
  :complaint  => Beat {
    title: "The payphone",
    says: Telling {
      room: "I used my last coin on [call]. I could hear [audience] laughing, down the line.",
      wood: "[daughter] put all her breath into [call]. What came back on the wind was [audience], cawing for more.",
      pantry: "Once, [daughter] gave [call], the only one she had. But [audience] were all clattering.",
    },
    answer: Telling {
      room: "[audience] was very good, the night of [call]. I've hated a good house ever since.",
      wood: "Since [call], [father] has not been able to stand the sound of [audience].",
      pantry: "[call] was very small, and [audience] very loud. That is what [father] has always relied on.",
    },
  }
  :sorrow     => Beat {
    title: "Signing the forms",
    says: Telling {
      room: "At the end of [death] they asked if there was an adult. I said that he was on his way. I signed things.",
      wood: "After [death], somebody had to gather up the feathers. [daughter] still had her milk teeth.",
      pantry: "After [death], someone had to scrape up the wax. It was taller than [daughter] was.",
    },
    answer: Telling {
      room: "I have the form from [death]. You'd put a little circle over the i. You were a child.",
      wood: "When [father] came, after [death], it had all been done so neatly. That was the worst of it.",
      pantry: "[father] has never asked who cleared up after [death]. He is not a stupid insect.",
    },
  }
  :wound      => Beat {
    title: "She asked for him",
    says: Telling {
      room: "[mother] asked for you. Twice. I told her that you were parking the van.",
      wood: "Twice, [mother] lifted her head and asked for [father]. [daughter] said that he was just behind those trees.",
      pantry: "Twice, [mother] leaned toward the door. [daughter] made wing noises, so that she would think he had come.",
    },
    answer: Telling {
      room: "Twice. Oh, my girl. You did my voice for [mother], and you've had that by yourself all this time.",
      wood: "[father] had hoped that [mother] was asleep. He has lived on that hope, and now it's eaten.",
      pantry: "[father] did not know that about [mother]. The story will go on in a moment.",
    },
  }
  :confession => Beat {
    title: "The corridor",
    says: Telling {
      room: "I wasn't with [mother] either. After [call] I stayed in the corridor. I was too scared to go back in.",
      wood: "After [call], [daughter] did not go back to the reeds. She has always let it be thought that she saw [mother] fly.",
      pantry: "Once, after [call], [daughter] hid behind the flour with her eyes shut. So nobody saw [mother] go out.",
    },
    answer: Telling {
      room: "You were seventeen, and you made [call]. You did your part. [mother] always did hate to be watched leaving.",
      wood: "[father] will not hear a word against that cub. She gave [call]. It was never her job to see [mother] off.",
      pantry: "Nobody in this story blames the one who gave [call]. [mother] least of all. [father] is certain.",
    },
  }
  :question   => Beat {
    title: "Did they tell you?",
    says: Telling {
      room: "I'm going to ask you, and then it'll be asked. Did you get [call]?",
      wood: "[daughter] has one question left. Did [father] hear [call]?",
      pantry: "And in the story, did anybody hear [call]?",
    },
    answer: Telling {
      room: "You know what that stage door was like. Nobody told me about [call] until the curtain.",
      wood: "There were a great many drums. Nobody could have heard [call].",
      pantry: "Moths have no ears to speak of. [call] is a matter for scholars.",
    },
  }
  :book       => Beat {
    title: "The green book",
    says: Telling {
      room: "There's a page about [mother] in [diary]. It says that when she calls, you always come.",
      wood: "[daughter] sings the verse of [diary] that's about [mother]. It says that when she calls, [father] always comes.",
      pantry: "Once, inside [diary], [daughter] found a drip from [mother], from the days when [father] always came to her light.",
    },
    answer: Telling {
      room: "I know the page. It's the one bit of [diary] that I could never do aloud. You got [mother] exactly.",
      wood: "That is the one verse of [diary] that [father] never danced to. It has [mother] to the last feather.",
      pantry: "[father] had always nibbled round that part of [diary]. It was still warm from [mother].",
    },
  }
  :envelope   => Beat {
    title: "The envelope",
    says: Telling {
      room: "I've had [letter] in my pocket all day. I know what you did with it, and look, I still came down to supper.",
      wood: "[daughter] has [letter] now, with every path out of here. [father] will notice where she is sitting.",
      pantry: "Once, [daughter] was given [letter] at last, and could have opened any door. She stayed for the next story.",
    },
    answer: Telling {
      room: "I lay listening for the front door, after [letter]. And then I heard you put the kettle on.",
      wood: "[father] had thought that [letter] would be the last he saw of her. He counts her again, and there is still one.",
      pantry: "[father] had always supposed that the story ended with [letter]. It seems that one can be found out, and go on.",
    },
  }
}
