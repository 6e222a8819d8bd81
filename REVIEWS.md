# Reviews
The owner has since settled all that's below. The bugs are mended, and what stays is under "Limits" in README.md.

## 2027-01-09, after the puppets' names (f06d34b)
I played the built page in Chromium, with key presses and mouse clicks.
- 405 random weekends, with all four puppets named, were loaded as saves and compared with a model written apart from the code: the meters, who answers, the endings, the hints, and 194 Mondays. Nothing differed, and no old name was left showing.
- Names: other alphabets, composed input, look-alikes, one letter and twelve, swapping two, and shortcut keys typed with the focus all over Who's who. Typing there never played the game.
- Saves: two tabs, reloads, full storage, a save cut short, and losing a keepsake that had been said. Also double clicks, and windows from 320 pixels.

### Bugs
**1. Two right-to-left names change places, so Nell and Dad are swapped in a line.**
- Input: in a new game, name the Fox "שועל" and the Bear "דובי". Open Sunday, and choose "She asked for him" through the Fox, in a window 1280 pixels wide. The Arabic "ثعلب" and "دبدوب" do the same.
- Right: "Twice, the Heron lifted her head and asked for *(the Bear's name)*. *(The Fox's name)* said that he was just behind those trees." README.md allows letters of any alphabet, each person keeps one counterpart, and the ticket says that naming changes only what a puppet is called.
- Seen: the two names are drawn in the other order, each with its real name above it. So it reads "…asked for *(Nell)* .*(Dad)* said that he was just behind those trees", as if Mum had asked for Nell. It's the same in the conversation once it's said. The page's text is in the right order, so this shows only on the screen. I found no other line where two names meet.

**2. A name that has become free loses its refusal, but isn't given to the puppet.**
- Input: in Who's who, name the Bear "Bruno". Type "Bruno" for the Fox and press Enter, which is rightly refused. Now type "Teddy" for the Bear, and press Enter.
- Right: either the Fox is now Bruno, or its field still says that it isn't. README.md says that a name is taken on Enter, on leaving the field or on closing Who's who, or else is refused with a sentence that says why.
- Seen: the fields read "Bruno" and "Teddy", with no refusal, but the table still has "The Fox", and only Teddy is saved. A second Enter does nothing, and a reload loses "Bruno". Closing Who's who at that point does take it. But press Escape in place of the Enter after "Teddy", and the Fox stays unnamed, though "Back to the table" in the same place names both. If it's another tab that frees the name, the refusal goes, and Enter in the Fox's own field does nothing.

### For the owner to decide
I saw each of these, and don't count them as bugs.
- **Should "Bare hands" be refused as a name?** Give it to the Moth, and the steps read "Bare hands, The Bear, Bare hands". The forecast says "He'll answer through Bare hands, and admit it", of an admission that won't count.
- **Should names that only look alike be refused?** The Bear can be "O'Hare" while the Fox is "O’Hare". The Fox can also be "Bear", or "the  Bear" with two spaces.
- **Should two puppets be able to swap names?** Typing each one's name in the other's field has both refused, and one has to be emptied first.
- **Should the invisible joiners of Persian and Sinhala spelling be allowed?** "علی‌رضا" and "ශ්‍රී" are refused with "A name has only letters…", though nothing else can be seen in them.
- **Should an unreadable save be announced?** One that's cut short opens as a new game without a word, and its text is set aside in the browser's storage. One bad name in the saved names drops all four. I got these only by editing the save.
- **Do long names have to fit a small laptop?** At 1366 by 650, with four names of twelve letters on a Sunday with both keepsakes, the hint's words and the toolbar have to be scrolled to.

## 2027-01-09, a second look (1c8b53e)
I found no new bug. The code hasn't changed, so the two above stand. I played the released page in Chromium, and looked where the last review didn't.
- Live play: 850 random keys, clicks and reloads across two tabs, without waiting for his answer. At 85 stops, both tabs showed the saved day, and an evening's meters matched a separate model. When both tabs said a remark at the same instant, 20 times, they always agreed afterward, and kept one of the two.
- Keys: holding Enter on "Take it back" and "Start over", shortcuts under the question about starting over, with Caps Lock or Ctrl, and after the focused button is disabled.
- The browser: Back to a page that another tab has since changed, a frozen tab, a slow script, and a reload while she's speaking. Also storage that's blocked, cleared, or full and then freed.
- The screen: a whole Sunday in each of ten windows, seven of them by touch, and large type. In 450 random conversations, from 320 pixels up, no real name ran into its neighbor or out of its box.
- Hints: the slowest of 300 took 0.85 seconds, about what README.md says.
- Sound: it's still on after a reload, and turning it off while she speaks silences his answer. I saw the notes being played, but couldn't listen.

Not tried: other browsers, a real phone, a screen reader, or a browser that's killed, which Stet's guide says can undo a minute of saves.

### For the owner to decide
I saw each of these, and don't count them as bugs.
- **Should "Take it back" stay under the finger on a tablet?** At 768 by 950, or on a phone held sideways at 844 by 340, play the first five remarks of Best Friday and scroll to the bottom. Tap "Take it back" twice in the same place, 0.8 seconds apart. The first tap puts "Say it with bare hands" there, so the second says the remark again, and there are five remarks instead of three. Upright phones were fine.
- **Should a hint's words come into view?** In those two windows, start Friday with "She left it out" through the Fox, scroll to the bottom, and ask for a hint. "Row C" is chosen, but the words are below the window, and with them the warning that the best ending is out of reach. At 320 by 568, over half of them is cut off. Scrolling again shows them.
- **Should the shortcuts work on other keyboards?** With a Russian layout, the U key takes nothing back. With a French one, the 1 key chooses no voice without Shift. The buttons still work.
- **Should the meters show in high contrast?** With forced colors, their bars vanish and only the numbers are left. The chosen remark's numbers are black on dark brown.
