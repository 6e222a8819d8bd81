# Reviews

## 2027-01-09, after the puppets' names (f06d34b)
I played the built page in Chromium, with key presses and mouse clicks.
- 405 random weekends, with all four puppets named, were loaded as saves and compared with a model written apart from the code: the meters, who answers, the endings, the hints, and 194 Mondays. Nothing differed, and no old name was left showing.
- Names: other alphabets, composed input, look-alikes, one letter and twelve, swapping two, and shortcut keys typed with the focus all over Who's who. Typing there never played the game.
- Saves: two tabs, reloads, full storage, a save cut short, and losing a keepsake that had been said. Also double clicks, and windows from 320 pixels.

### Bugs
**1. Two right-to-left names change places, so Nell and Dad are swapped in a line.**
- Input: in a new game, name the Fox "שועל" and the Bear "דובי". Open Sunday, and choose "She asked for him" through the Fox, in a window 1280 pixels wide. The Arabic "ثعلب" and "دبدوب" do the same.
- Right: "Twice, the Heron lifted her head and asked for *(the Bear's name)*. *(The Fox's name)* said that he was just behind those trees." README.md allows letters of any alphabet, each person keeps one counterpart, and the ticket says that naming changes only what a puppet is called.
- Seen: the two names are drawn in the other order, each with its real name above it. So it reads "…asked for *(Nell)* .*(Dad)* said that he was just behind those trees", as if Mum had asked for Nell. It's the same in the conversation once it's said. The page's text is in the right order, so this shows only on the screen. I found no other line where two names meet.

**2. A name that has become free loses its refusal, but isn't given to the puppet.**
- Input: in Who's who, name the Bear "Bruno". Type "Bruno" for the Fox and press Enter, which is rightly refused. Now type "Teddy" for the Bear, and press Enter.
- Right: either the Fox is now Bruno, or its field still says that it isn't. README.md says that a name is taken on Enter, on leaving the field or on closing Who's who, or else is refused with a sentence that says why.
- Seen: the fields read "Bruno" and "Teddy", with no refusal, but the table still has "The Fox", and only Teddy is saved. A second Enter does nothing, and a reload loses "Bruno". Closing Who's who at that point does take it. But press Escape in place of the Enter after "Teddy", and the Fox stays unnamed, though "Back to the table" in the same place names both. If it's another tab that frees the name, the refusal goes, and Enter in the Fox's own field does nothing.

### For the owner to decide
I saw each of these, and don't count them as bugs.
- **Should "Bare hands" be refused as a name?** Give it to the Moth, and the steps read "Bare hands, The Bear, Bare hands". The forecast says "He'll answer through Bare hands, and admit it", of an admission that won't count.
- **Should names that only look alike be refused?** The Bear can be "O'Hare" while the Fox is "O’Hare". The Fox can also be "Bear", or "the  Bear" with two spaces.
- **Should two puppets be able to swap names?** Typing each one's name in the other's field has both refused, and one has to be emptied first.
- **Should the invisible joiners of Persian and Sinhala spelling be allowed?** "علی‌رضا" and "ශ්‍රී" are refused with "A name has only letters…", though nothing else can be seen in them.
- **Should an unreadable save be announced?** One that's cut short opens as a new game without a word, and its text is set aside in the browser's storage. One bad name in the saved names drops all four. I got these only by editing the save.
- **Do long names have to fit a small laptop?** At 1366 by 650, with four names of twelve letters on a Sunday with both keepsakes, the hint's words and the toolbar have to be scrolled to.
