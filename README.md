# Ask the Smaller Puppet

A retired puppeteer and his grown daughter can only talk in character. You are Nell, home for three evenings to help him pack, and each evening he has one thing to admit. Choose a remark, and whether it comes from you, your Fox, or the Fox's tiny Mouse. He answers as himself, as his Bear, or as the Bear's Moth. Get the Moth to admit it, then the Bear, and then the man, before midnight.

The page shows what a remark will do before you say it, and any remark can be taken back. If you're stuck, **Ask the smaller puppet** gives a hint, and **How to play** has the rest. The game is saved in your browser.

    stet run --watch    # serves it at http://127.0.0.1:8080
    stet test           # runs the tests, some of them in Chromium
    stet prove          # proves the claims
    stet release        # writes the site to site/dist

It's written in Stet, and needs Node 22.15 or later. Stet's pages are experimental, and this one has only been tried in Chromium.

## The rules that it keeps

**Each real person and event keeps one counterpart in each layer.** The script marks a name as `[mother]`, which is looked up in one table of fifteen people, things and events.
- Proved: everyone in that table has a name in every layer, and no name is used twice.
- Tested, for each evening's whole script: no spoken line spells out one of those names or borrows another layer's, and a line's three tellings name the same figures. That leaves out Nell and Dad, who are often "I" and "you". Passing details, such as a van or a frog, aren't in the table, and were matched by hand.

**He answers at the shallowest layer that his present comfort allows.** That's his comfort once he has heard the remark: bare hands from 7, the Bear from 4, and the Moth below that.
- Proved: this holds for every reply in every conversation, and more comfort never sends him deeper.
- Tested: the thresholds, and that the page draws the right puppet and gives it that layer's words.

**An admission counts only once it has been made without a puppet.**
- Proved: an evening ends well if he has admitted it with bare hands, and never otherwise. The best ending also needs Nell's own admission with bare hands, and an evening's tally never includes one that a puppet made.
- Proved: he admits it just when he's asked from no deeper than he answers, enough has sunk in, he has some comfort left, and it's the next layer out. So it never skips a layer.
- Tested: that Nell's admission is counted when it should be, and the words of each ending.

**Deeper is safer to hear, and easier to dismiss.**
- Proved: from a deeper voice, a remark takes less nerve, and a hard one stings less and weighs less. It never leaves him less comfortable than the nearer voice would have, and wherever he'd dismiss the nearer voice he'd dismiss this one. Nothing that he dismisses sinks in. Until the evening ends, Nell always has something that she dares to say.
- Tested: how much each meter moves.

These are only tested too: that every evening can reach its best ending, that the hints win and know when it's too late, saving, the meters and forecasts, the keys, and the layout on a phone. The sound's pitches are tested, but nobody has listened to them.

## What the brief left open
- He can be too comfortable. If he's further out than the admission has come, he dodges, so kindness alone doesn't win.
- Nell has a limited supply of nerve, which is why a hard thing is easier for her to say from far away.
- She has an admission of her own each evening. It can be made only once, and it also counts only with bare hands.
- At no comfort he leaves the table, and the evening is lost.
- The evenings can be played in any order. Starting one over forgets how it ended.

## Where things are
All of this is in site/src.

| Files | What they have |
|-|-|
| layer, cast, remark, standing, talk | The rules and their claims |
| line, story/ | The script, with each line told three ways |
| hint | The search behind the Mouse's hints |
| progress, game | What's saved, which is only the moves, and the page's state |
| stage/ | The SVG picture |
| app, and the rest | The views, their wording, the keys and the sound |

The page uses Stet's look, icons, tabs, dialogs, shortcuts and data table. It leaves out three parts that might have fitted. extra/undo keeps its history in memory, while dropping the last saved move still works after a reload. Tooltips would show one real name at a time, so the names are written above the fable's instead. Toasts go away by themselves, and a hint should stay until it's used.
