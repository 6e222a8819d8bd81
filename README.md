# Ask the Smaller Puppet

A retired puppeteer and his grown daughter can only talk in character. You are Nell, home for three evenings to help him pack, and each evening he has one thing to admit. Choose a remark, and whether it comes from you, your Fox, or the Fox's tiny Mouse. He answers as himself, as his Bear, or as the Bear's Moth. Get the Moth to admit it, then the Bear, and then the man, before midnight. What's said that way lasts until Monday, when the van comes.

The page shows what a remark will do before you say it, and any remark can be taken back. If you're stuck, **Ask the smaller puppet** gives a hint and scrolls to it, and **How to play** has the rest. The game is saved in your browser.

    stet run --watch    # serves it at http://127.0.0.1:8080
    stet test           # runs the tests, some of them in Chromium
    stet prove          # proves the claims
    stet release        # writes the site to site/dist

It's written in Stet, and needs Node 22.15 or later. Stet's pages are experimental, and this one has only been tried in Chromium.

## One weekend
**Keepsakes.** While his Friday admission counts, Nell holds the diary, and while Saturday's does, she holds the letter. Each is an extra remark on every later evening.

| Remark | Won on | Said on | His comfort | Sunk in | Nerve it takes |
|-|-|-|-|-|-|
| The green book | Friday | Saturday, Sunday | −1 | +3 | 0 |
| The envelope | Saturday | Sunday | +3 | +2 | 2 |

A keepsake can be said once in each of its evenings, and is never an admission. Puppets muffle it, and he waves it off when it comes from deeper than he answers. Undoing his admission takes it from her. Where she has already said it, that conversation stays as it is, but if she takes the remark back, she has to win it again. If starting over would take one, the question that's asked first names it. Hints use just the keepsakes that she holds now. No evening needs one for its best ending.

**Monday** is the morning that the van comes, and nothing is said or taken back there. Until all three evenings have ended, won or lost, it only names those that haven't. Then it quotes each of the six admissions in the shallowest layer in which it was made. His comfort is 1, plus 2 for each of his that counts and 1 for each of hers, and he says goodbye in the layer that this allows. Six of six earns a last passage. Every evening's ending offers the earliest evening that hasn't ended, or else Monday.

## Naming the puppets
**Who's who** has a field each for the Fox, the Mouse, the Bear and the Moth, on any day and in the middle of a conversation too. Pressing Enter, leaving a field or closing Who's who takes every typed name that's then free, even one that was refused before, or that another tab has freed. If two fields are waiting for the same name, the first gets it. An empty field gives the puppet its old name back.

- A name has at most 12 characters, and a letter with its accents counts as one. They're letters of any alphabet, with spaces, hyphens or apostrophes between them, straight or curly. Spaces at either end are dropped.
- No name may stand for two things. So a puppet can't have another's name, old or new, any other name in Who's who, such as "Nell" or "the Heron", or "Bare hands". It may have its own old name.
- To compare two names, drop an opening "the" that has a space after it. They're then the same if their letters are, whatever their capitals, spaces, hyphens and apostrophes. So "O'Hare" is "The Ohare", and "Heron" is "the Heron". Accents still count, and other look-alikes pass, such as a Cyrillic "о" for a Latin "o".
- A name that can't be used is refused with a sentence that says why, and the puppet keeps the name that it had.
- A saved name that would be refused gives way to that puppet's old name, and the other names stay. Of two that are the same, the first of Fox, Mouse, Bear and Moth stays.

The name is shown just as it was typed, wherever the page speaks of that puppet, including what has already been said. It keeps its place in a sentence, whichever way it's written. "Nell" or "Dad" is still written above it in a fable, and words for the kind of animal, such as "better mice", stay. Names last through a reload, reach your other tabs, and are kept when an evening is started over.

## Limits
- To swap two puppets' names, one has to be emptied first.
- Invisible joiners, as in some Persian and Sinhala spellings, are refused in a name.
- A save that can't be read opens as a new game.
- Shortcuts go by the character that's typed, and not by the key, so some need a Latin keyboard layout.
- Forced colors hide the meters' bars, and leave their numbers.

## The rules that it keeps
The proofs are about the rules. That the page passes them what you typed or pressed, saves the result and draws it is only tested. No proof covers two tabs that save within a few milliseconds, when the browser may lose one's change. REVIEWS.md has what the reviews found.

**Each real person and event keeps one counterpart in each layer.** The script marks a name as `[mother]`, which is looked up in one table of sixteen people, things and events. A person or event that comes up in only one remark and its answer, such as the van in the ford or the ward sister, needs no counterpart.
- Proved: everyone in that table has a name in every layer, and no two of those names are exactly the same, whatever the puppets have been named.
- Proved: a name that a puppet was given, typed or saved, is never the same by the rule above as "Bare hands", or as anyone else's name, old or new. That the comparison follows that rule is only tested, on drawn disguises of a name and on every name in the table.
- Tested, for each evening's whole script, his stock replies and his goodbyes: no spoken line spells out one of those names or borrows another layer's. Each evening is spoken from its own script, and a line's three tellings name the same figures.
- Tested, in every telling of those lines: Nell and Dad are never mistaken for each other. Each time that she names one of them, it's checked against a table of whom she means. He never names Nell in a fable, or himself in the room.
- Matched by hand: that table, the pronouns, the narration, and which details are only passing.
- Checked at run time: a mark that isn't in the table panics.

**Naming a puppet changes only what it's called.** The names are saved beside the moves, under a key of their own. The rules, the hints and the tunes are never told of them, and they go in only as the words are drawn. The narration marks a puppet as `[the Bear]`.
- Proved: a name that's accepted is just what was typed, without the spaces at its ends, and no other name changes. One that's refused changes nothing. An empty one is never refused, and brings the old name back. Nobody but the four puppets ever has a new name. That naming leaves the game itself alone is only tested.
- Proved: when the typed names are taken together, each is either given, or is left as it was typed and would still be refused. No other name changes. That Enter, leaving a field and closing Who's who each do this is only tested, in two tabs too.
- Tested: which names are accepted and which refused, and the reasons. So is that a refused name is never taken in part, and that typing one plays nothing.
- Tested, on every day of three weekends: with all four named, the screen reads the same but for the names. So do a Sunday's hints, with the Mouse named. Naming leaves the saved moves untouched, and another tab's hint and chosen remark too.
- Tested, with names that are written from right to left: each of Nell's remarks draws them in the order that they're said. In the page's own sentences, none is next to another name or comes just before a number, where it would change places.
- Tested, on drawn saves: a saved name stays just if it's allowed, and no earlier puppet has it.
- Tested: reloads, two tabs typing at once, full storage, a save from before the names, and saved names that can't be read, which cost no conversation. Twelve letters as wide as W fit from 320 pixels.

**He answers at the shallowest layer that his present comfort allows.** That's his comfort once he has heard the remark: bare hands from 7, the Bear from 4, and the Moth below that.
- Proved: this holds for every reply in every conversation, and more comfort never sends him deeper.
- Tested: the thresholds, and that the page draws the right puppet and gives it that layer's words.

**An admission counts only once it has been made without a puppet.** Only his answer to the question is an admission. He may let something slip in another answer, even with bare hands. If that's all, the ending says "He never said it outright."
- Proved: an evening ends well if he has admitted it with bare hands, and never otherwise. It has the best ending just when Nell has made her own with bare hands too. An evening's tally is exactly how many of those two were made with bare hands.
- Proved: he admits it just when he's asked from no deeper than he answers, enough has sunk in, he has some comfort left, and it's the next layer out. So it never skips a layer. He denies it only when too little has sunk in, dodges only when a smaller puppet has yet to admit it, and repeats himself only in a layer where he already has.
- Proved: he leaves just when his comfort is gone, and that's the ending even on the last remark. It's midnight just when the remarks have run out with him at the table, and no admission of his that counts.
- Tested: how much is enough in each layer, the words of each ending, and the hands on the tabs.

**Only what was said with bare hands carries forward.**
- Proved: Nell holds the diary just when he has admitted Friday's with bare hands, and the letter just when he has admitted Saturday's. She can say a keepsake only while she holds it, and it's never an admission.
- Proved: Monday waits for just the evenings that haven't ended, and an ending leads on to the earliest of them. Monday then has each admission in the shallowest layer in which it was made, and leaves out only those that never were.
- Proved: his comfort on Monday, and the tally, come from just the admissions that were made with bare hands, by the sums above. He never says goodbye with bare hands unless at least two of his own count, and always does if all three do.
- Proved: the game works out beforehand exactly which keepsake, if any, starting over would take. That it's named when you're asked is only tested.
- Tested: which evenings have a card for each keepsake, and what the card says. So are Monday's quotations and marks, its picture, who is shown saying goodbye, and that only six of six has the last passage.
- Read by hand: that no goodbye admits anything, and that no keepsake's lines take another evening for granted.

**Deeper is safer to hear, and easier to dismiss.**
- Proved: from a deeper voice, a remark takes less nerve, and a hard one stings less and weighs less. A hard remark, the green book or the question never leaves him less comfortable than it would have from a nearer voice. A warm word, the envelope or Nell's admission never costs him comfort.
- Proved: unless he leaves, he dismisses a remark just when it's a hard one, a keepsake, the question or Nell's admission, and comes from deeper than he answers. Nothing that he dismisses sinks in.
- Proved: at any point, if he'd dismiss a remark from a nearer voice, he'd dismiss it from a deeper one, even where the two would leave him in different layers. For any remark but a warm one, and any two voices that she can say it in, there's some comfort at which he dismisses only the deeper.
- Proved: while the evening lasts, Nell can say just what she has the nerve and any keepsake for, and hasn't used up, and there's always something. Only the question can be said twice.
- Proved: the meters move by the remark's numbers, muffled by one for each puppet, and stop at their ends. Nothing sinks in if he dismisses the remark or leaves. Nell also gains some nerve each time that he admits it, in any layer.
- Tested: the numbers themselves, for each remark and each evening.

**Any remark can be taken back, and nothing else is lost.** Only the moves are saved, and the evening is replayed from them.
- Proved: replaying gives back the same conversation. Whatever moves a save holds, it's followed just as far as the rules allow, without a panic.
- Proved: saying a remark adds just that exchange to the open evening, taking back removes just its last one, and starting over empties the evening. None of the three changes what was said in another evening, even if it wins or loses a keepsake, and opening a day changes none. Nothing is said or taken back while Monday is open.
- Proved: each of the three is done to the conversation that the player saw, or not at all. So if another tab has changed it since, the press changes nothing.
- Proved, assuming Stet's experimental model of a page: an evening is started over only after a yes from the player, or when it's lost and holds no admission that counts. That the player is asked about that same evening is only tested.
- Checked by the compiler: no other file can write an evening's moves.
- Tested, in thirteen shapes of window: the toolbar's buttons stay where they're tapped, so tapping "Take it back" again and again never says anything.
- Tested: that the page never replaces the whole save, that a key that's held down counts once, and reloads, a second tab, full storage, a save from before the keepsakes and one that can't be read.

**Following the hints never costs the best ending while it can still be had.** A hint is the first remark of a shortest way to the best ending. Where only his admission is left, it leads to that, and gives the fewest remarks to take back to reopen the best ending. Where neither is left, it gives the fewest to take back to reopen his admission.
- Proved: all of that, for any conversation, against every run of remarks that the rules allow with the keepsakes that she holds now. A hint never suggests a remark that Nell can't say, or taking back more than she has said, and there's none once he has admitted it with bare hands.
- Tested: the hint's words, that it's worked out from the keepsakes that Nell holds, and that the page chooses the remark and the voice that it names. The hints are also followed to the end and compared with trying everything, from drawn conversations and from one slip off a winning play of each evening.
- Tested, in thirteen shapes of window: all of a hint's words come into view, whether it's asked for by button or by key. One that's asked for while Nell is speaking is still there when he answers.
- Measured by hand: the slowest hint found takes about 0.8 seconds in Chromium, on a Sunday with both keepsakes.

These are only tested too: that every evening can reach its best ending without a keepsake, the meters and forecasts as they're shown, that the advice names just the voices that may ask the question, that nothing shows his answer before he gives it, the keys, and the layout in windows from 320 pixels each way. The sound's pitches are tested, but nobody has listened to them.

## What the brief left open
- He can be too comfortable. If he's further out than the admission has come, he dodges, so kindness alone doesn't win.
- Nell has a limited supply of nerve, which is why a hard thing is easier for her to say from far away.
- She has an admission of her own each evening. It can be made only once, and it also counts only with bare hands. The forecast warns of both whenever a puppet would make it.
- At no comfort he leaves the table, and the evening is lost.
- The evenings can be played in any order. Starting one over forgets how it ended, so the page asks first, unless it's lost and nothing in it counts.
- A keepsake that's in a save is taken as said, since she may have held it at the time. One on an evening that has no place for it ends the replay there.

## Where things are
All of this is in site/src.

| Files | What they have |
|-|-|
| layer, cast, remark, keepsake, standing, talk, morning | The rules and their claims |
| line, story/ | The script, with each line told three ways |
| hint, search, outlook | The Mouse's hints, the search behind them, and what they're proved against |
| day, progress, game | What's saved of the game, which is only the moves and the open day, and the page's state |
| names, naming, name_fields | The rules for the puppets' names, where they're saved, and their fields |
| stage/ | The SVG pictures |
| app, and the rest | The views, their wording, the keys and the sound |

The page uses Stet's look, icons, tabs, dialogs, shortcuts and data table. It leaves out three parts that might have fitted. extra/undo keeps its history in memory, while dropping the last saved move still works after a reload. Tooltips would show one real name at a time, so the names are written above the fable's instead. Toasts go away by themselves, and a hint should stay until it's used.
