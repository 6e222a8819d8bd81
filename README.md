# Ask the Smaller Puppet

A retired puppeteer and his grown daughter can only talk in character. You are Nell, home for three evenings to help him pack, and each evening he has one thing to admit. You choose each remark, and whether it comes from you, your Fox, or the Fox's tiny Mouse. He answers as himself, as his Bear, or as the Bear's Moth. Get the Moth to admit it, then the Bear, and then the man, before midnight.

The game is a web page written in Stet, and needs Node 22.15 or later. To play, run the first of these commands, and open the address.

    stet run --watch    # serves it at http://127.0.0.1:8080
    stet test           # runs the tests, some of them in Chromium
    stet prove          # proves the claims
    stet release        # writes the site to site/dist

## How to play
Choose a remark and a voice, read the forecast of what it will do, and say it. Three meters show his **comfort**, how much has **sunk in**, and Nell's **nerve**. The advice above them says what he needs next, and which voices may ask for it. The page's own **How to play** lists the keys.

### One evening
A new game opens on Friday, with his comfort at 3, nothing sunk in, and her nerve at 6. These six remarks win it.

| Nell says | Voice | What happens | Comfort | Sunk in | Nerve |
|-|-|-|-|-|-|
| She stopped writing | The Mouse | The Moth hears a hard thing, told too small to hurt. | 3 | 1 | 6 |
| Did you read it? | The Mouse | The Moth admits it. | 3 | 1 | 8 |
| She left it out | Bare hands | Nell makes her own admission, and the Bear comes out. | 5 | 3 | 4 |
| Did you read it? | The Fox | The Bear admits it. | 4 | 3 | 5 |
| Why she came | Bare hands | A warm word brings Dad out. | 9 | 3 | 2 |
| Did you read it? | Bare hands | Dad admits it himself. | 7 | 3 | 2 |

He says, "I read the diary, Nell." The ending is "Four bare hands", which is the best one.

### Speaking
The fable has three layers. Bare hands are the shallowest, the Fox and the Bear come next, and the Mouse and the Moth are the deepest. Each real person and event keeps one counterpart in each layer, as **Who's who** shows, unless it only comes up in one remark and its answer.

A remark moves the meters by the numbers on its card, and they stop at their ends. Each puppet in the way takes one off all that the remark does, and one off the nerve that it costs, which can even give her some back. Nell can say only what she has the nerve for, and only the question can be repeated in an evening, but there is always something that she can say.

He answers from the shallowest layer that his comfort allows once he has heard the remark. That is bare hands from 7, the Bear from 4, and the Moth below that. If she speaks from deeper than he answers, he waves off anything but a warm word, and it doesn't sink in. Nothing on the page shows his answer until he has given it.

### Admitting it
Only his answer to the question is an admission. If he merely lets it slip in another answer, he "never said it outright". The admission has to come outward one layer at a time. If he doesn't wave the question off, he admits it when he answers from the next layer and enough has sunk in, and that gives Nell 2 nerve. With too little sunk in, he denies it. If he is so comfortable that he would skip a layer, he dodges, and in a layer where he has already admitted it, he repeats himself.

Nell has an admission of her own each evening. An admission counts only when it's made with bare hands, so the forecast warns you if a puppet would use hers up.

The evening is won when his admission counts, and has its best ending if hers does too. It's lost at midnight, when the remarks run out. It's also lost if his comfort reaches 0, even on the last remark, for he leaves the table before that remark can sink in.

### The weekend
The evenings can be played in any order, and each ending offers the earliest one that hasn't ended, or else Monday.

While his admission counts, Friday and Saturday each give Nell a keepsake. That is an extra remark on every later evening, and is never an admission. No evening needs one for its best ending.

| Keepsake | Won on | Remark | Comfort | Sunk in | Nerve it takes |
|-|-|-|-|-|-|
| The diary | Friday | The green book | −1 | +3 | 0 |
| The letter | Saturday | The envelope | +3 | +2 | 2 |

Undoing his admission takes the keepsake away. What she has already said with it stays said, but if she takes that remark back, she has to win it again.

The van comes on Monday, when nothing is said or taken back. Until all three evenings have ended, won or lost, Monday only names those that haven't. Then it quotes each of the six admissions in the shallowest layer in which it was made. His comfort is 1, plus 2 for each of his that counts and 1 for each of hers, and he says goodbye in the layer that this allows. Six of six earns a last passage.

### When you're stuck
**Take it back** unsays the last remark, and **Start over** empties the evening. Neither changes what was said in another evening. Starting over asks first, and names any keepsake that it would take, unless the evening is lost and nothing in it counts.

**Ask the smaller puppet** chooses the first remark of a shortest way to the best ending, using only the keepsakes that Nell holds now. If only his admission is left, it leads to that, and gives the fewest remarks to take back to reopen the best ending. If neither is left, it gives the fewest to reopen his admission. There is no hint once the evening is won. A hint scrolls into view, and one that's asked for while Nell speaks is still there when he answers.

These three buttons stay where they're tapped, so a second tap never says anything by mistake. A key that's held down counts once.

### Naming the puppets
Who's who has a field for each of the four puppets, which you can use at any time. Pressing Enter, leaving a field or closing Who's who takes every typed name that is then free, even one that was refused before. If two fields are waiting for the same name, the earlier puppet gets it, in the order Fox, Mouse, Bear and Moth. An empty field gives the puppet its old name back.

- A name has at most 12 characters, and a letter with its accents counts as one. They are letters of any alphabet, with spaces, hyphens or straight or curly apostrophes between them. The character "ʼ" (U+02BC) is a letter. Spaces at either end are dropped.
- No name may stand for two things. A puppet may have its own old name, but not any other name in Who's who, another puppet's old name, or "Bare hands".
- Two names are the same if their letters are, after an opening "the" and its space are dropped. Capitals, spaces, hyphens and apostrophes don't matter, so "O'Hare" is "The Ohare". Accents do, and other look-alikes pass, such as a Cyrillic "о" for a Latin "o".
- A name that can't be used is refused whole, with a sentence that says why, and the puppet keeps the name that it had.

A name changes only what the puppet is called, and typing one plays nothing. It's shown just as it was typed wherever the page speaks of that puppet, even in what has already been said, and it keeps its place in a sentence whichever way it's written. "Nell" or "Dad" is still written above it in a fable, and words for the kind of animal, such as "better mice", stay.

### Saving
Your browser saves the open day and the moves, and replays each evening from them as far as the rules allow. A keepsake in a save is taken as said, unless its evening has no place for it. Your other tabs share the game, and if one has changed the conversation since you saw it, saying, taking back or starting over does nothing. Older saves still open, and you can play on when storage is full.

The names are saved apart from the moves, so starting over keeps them, and unreadable names cost no conversation. They reach your other tabs without disturbing them. Saved names are taken from the Fox to the Moth as if they had been typed, so one that would be refused costs only itself.

## Limits
- Stet's pages are experimental, and this one has only been tried in Chromium.
- The page fits windows from 320 pixels each way, even with the longest names.
- To swap two puppets' names, one has to be emptied first.
- Invisible joiners, as in some Persian and Sinhala spellings, are refused in a name.
- A save that can't be read opens as a new game.
- If two tabs save within a few milliseconds, the browser may lose one's change.
- When storage is full, its notice may cover the toolbar.
- Shortcuts go by the character that's typed, and not by the key, so some need a Latin keyboard layout.
- Forced colors hide the meters' bars, and leave their numbers.

## What is proved
The proofs are about the rules, and hold for every conversation and every save.

- **An evening follows the rules above** for what Nell can say, how the meters move, the layer that he answers from, which reply he gives, what counts, and how it ends.
- **Deeper is safer to hear, and easier to dismiss.** A hard remark, the green book or the question never leaves him less comfortable from a deeper voice, and no other remark ever costs him comfort. What he would wave off from a nearer voice, he would from a deeper one. For any remark but a warm one, there is some comfort at which he waves off only the deeper of any two voices that she can say it in.
- **Only bare hands carry forward.** That covers which keepsakes Nell holds and can say, which one starting over would take, where an ending leads, and Monday's waiting, layers, comfort and tally. He never says goodbye with bare hands unless two of his own admissions count, and always does if all three do.
- **Nothing else is lost.** Replaying the moves gives back the same conversation, and never panics. Saying, taking back and starting over each make just their own change, to the conversation that the player saw or not at all. An evening is started over only after a yes, or when it's lost and nothing in it counts. That last proof assumes Stet's experimental model of a page.
- **The hints are right,** against every run of remarks that the rules allow. So following them never costs the best ending while it can still be had.
- **Everyone has a name in every layer, and no name stands for two things,** even one that was typed or saved. Each typed name is either given as it was typed, without the spaces at its ends, or would still be refused, and no other name changes. Only the four puppets ever have new names.

### What is only tested, or read by hand
The page itself is only tested: that it passes the rules what you pressed or typed, asks about the right evening, saves the result, and draws and words it correctly. The game's numbers are only tested too, and so is that every evening can be won without a keepsake. Of the names, that goes for their spelling, which two are the same, which puppet gets a name that two want, and that naming leaves the game alone.

The script marks a name as `[mother]`, and a mark that isn't in the cast panics. It's tested that no spoken line spells a name out or borrows another layer's, that a line's three tellings name the same figures, and that Nell and Dad are never mistaken for each other. He never names her in a fable, or himself with bare hands.

Whom each line means was read by hand, as were the pronouns, the narration, and which details are only passing. So was the rule that no goodbye admits anything, and that no keepsake's lines take another evening for granted. The slowest hint that has been timed takes about 0.8 seconds in Chromium. The sound's pitches are tested, but nobody has listened to them.

## Where things are
All of this is in site/src. A .css file styles the views of the file that it's named after. A .tests file is named after the file or the rule that it tests, and their shared steps are in helpers.tests and story/plays.tests.

| Files | What they have |
|-|-|
| layer, cast, remark, keepsake, standing, talk, morning | The rules and their claims |
| line, story/ | The script, with each line told three ways |
| hint, search, search_proof, outlook | The hints, the search behind them, its proof, and what it's proved against |
| day, progress, game | The saved game, which only progress can write, and the game as it's being played |
| spelling, names, saved_names, whos_who | How a name is spelled, who may have it, how it's saved, and where it's typed |
| app | The page's layout, and the claims about the whole page |
| night_tabs, transcript, meters, composer, toolbar, curtain, monday, how_to_play | The parts of the page, where curtain is an evening's ending |
| words, speech, placard, programme | The line, bubble, panel and dialog that those parts share |
| wording | The sentences for what the rules answer |
| scrolling | Keeping the toolbar and the hint in view |
| keys, tune, music_box | The shortcuts and the sound |
| stage/ | The SVG pictures |

The page uses Stet's look, icons, tabs, dialogs, shortcuts and data table. It leaves out three parts that might have fitted. extra/undo keeps its history in memory, while dropping the last saved move still works after a reload. Tooltips would show one real name at a time, so the names are written above the fable's instead. Toasts go away by themselves, and a hint should stay until it's used.
