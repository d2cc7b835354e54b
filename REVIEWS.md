# Reviews

## 2027-01-09, at d8b4668

One small bug. Nothing that was tried lost saved work without warning, or gave a wrong answer. L and R load left and right, V works the lever, and P pulls.

### Bug: going to another oven by its address doesn't end the backwards tray, or take down a suggestion

- **Input.** In Chromium, with nothing saved, open `?oven=1`. Match it as a flap with a left rack of 3 and a right chute of 2, and deliver by L L R P L P P V P. Press "Now backwards", and play L R. Enter `?oven=2` in the same tab's address bar, as you would a friend's link, and The Long Arm opens. Press the browser's Back.
- **Right answer.** The first receipt: B D A C in 9 moves. TICKET.md and README.md both say that going to another oven ends the tray, and it does when you go by "Next oven".
- **What it did.** It showed the backwards tray, still under way: C A D B, 2 moves.
- **The same with a suggestion.** With nothing saved, press "Suggest an experiment" at `?oven=1`, enter `?oven=4711`, and press Back. The suggestion L L L is still up, though README.md says that going to another oven takes it down for good.

Neither harms the save or a star.

### For the owner to decide

- **Some ovens have no backwards tray,** though the ticket offers one after every delivery. This is README.md's open question. It was 23 of the 146 ovens that I played, and a separate solver agrees that no moves would fill those.
- **A screen reader may not say that a tray is delivered, or whether it was in par.** On the last pull, the ticket's status line is replaced by a new one that already has its words, and the focus jumps to "Next oven". Screen readers often skip such a line. I saw this in the page's markup, and had no screen reader to try.
- **The open oven's label leaves out things that the picture shows.** At oven 1, after L R, it reads the same before and after V, so it doesn't say which side the exit is open to. It never gives the brownness of the loaves inside, though a fussy ticket tells the player to go by their tags.
- **One bad spot in the save hides every oven's stars.** With one misspelled move at oven 2, oven 1's three stars are gone too. The page warns, but the next move or even Z starts afresh, and only the browser's tools can get the old text back.
- **A hint gets slow after many idle moves.** At oven 9's first order, R and then 60 V takes 0.9 s, and 500 V freezes the page for 6.5 s. Oven 85148 takes 1.5 s and 8.8 s. The machine was busy, and few players would do this.
- **The baker's "Not quite" can outlast the match.** At oven 1, hand in a left rack of 2 and a right chute of 2, and at once correct the rack to 3 and hand that in. Her toast stays beside "That's the oven!" for some seconds.

### What was tried

All but the last two were in the built page, in Chromium.

- 146 ovens against a separate model and solver, on both trays, with random moves, Undo and Hint. Par, the count, the hints and the stars all agreed, and the backwards tray never changed the save.
- 40 studies against the same model, with 391 suggestions and 28 wrong guesses. The notes, count, open pieces, steps and forecasts all agreed, and each of the baker's batches ruled out the guess.
- Two tabs, a frozen tab, Back, and storage that was full, blocked, cleared, or damaged several times over. Double clicks on the buttons that swap trays, at five sizes from 320 wide. Keys behind each dialog, and 15 odd addresses. 2,000 notes, and 1,000 saved ovens.
- The order of every oven that "Try a stranger's oven" can pick, 11 to 99,010. Each is made without a panic, and none is in plain alphabetical order. The highest par is 26.
- Slips planted in a copy, to see what the claims permit. A button that takes back a star is refused. These four pass `stet prove`: playing the backwards tray on the real save, bricking up the wrong oven, a hint that isn't recorded, and a revealed piece that also clears another part of the model.

## 2027-01-09, second review, at 7c791ad

This one looked where the first didn't: touch, middling window sizes, the pictures and the browser's settings. It found one bug, in the layout. Nothing that was tried lost saved work or gave a wrong answer.

### Bug: on a tablet or a phone held sideways, the ticket covers much of the oven and "Pull a loaf"

- **Input.** In Chromium, as a touch screen of 844 by 390, with nothing saved, open `?oven=1`. Match it as a flap with a left rack of 3 and a right chute of 2. Try to deliver by tapping the buttons for L L R P L P P V P.
- **Right answer.** The whole oven and its four buttons can be seen and pressed, as they can at 820 wide, and the tray is delivered. README.md says that each screen fits a window from 320 pixels wide, and TICKET.md asks the same of the backwards tray.
- **What it did.** The ticket lies over the right door, the right compartment and its loaves, the lever, half of "Work lever" and all of "Pull a loaf". Scrolling doesn't uncover them. A tap where "Pull a loaf" lies does nothing, so the tray stood at 5 moves with no loaf out. Tapping the exit in the picture still pulls a loaf, but the player has to plan without seeing the right compartment.
- **Where else.** On both trays, from 821 pixels wide to 1,030 with touch, or to 994 with a mouse. "Pull a loaf" is wholly hidden up to 912 with touch, or 889 with a mouse. An upright tablet of 834 by 1,194 has it too.
- **The notebook does the same before the match,** less badly. With touch at 700 by 900, open `?oven=10`: it hides the lever and half of "Pull a loaf". It overlaps from about 690 to 760 wide, and from about 1,110 to 1,160. With a mouse, those ranges end at about 720 and 1,130.
- **A larger font brings it to laptops.** With the browser's font at 20 pixels and a mouse, the ticket overlaps up to about 1,230 wide and the notebook up to about 1,400. At 1,024 by 768, "Pull a loaf" is wholly hidden.

### For the owner to decide

- **A larger font doesn't fit a small phone.** At 20 pixels, the study scrolls sideways below about 390 wide, and the model spills out of its panel.
- **The notebook is awkward from the keyboard.** With the focus on it, the up arrow works the lever and writes a note, where a player might expect it to scroll. Once the model is whole, every line is a tab stop, so with 40 notes it takes 41 presses of Tab to get from "New batch" to the model.
- **Z doesn't undo on a Russian keyboard layout,** where that key types я. The Undo button is still there.
- **In a light high-contrast theme, the Sound button is all but invisible** while the sound is on, and the pictures in the key to the parts are faint.
- **A stray number flashes under the model.** At oven 1, with a model that fits, pull a loaf. Its brownness shows for a moment beside the "Flap" button, outside the picture.

### What was tried

All of it was in the site that `stet release` built, in Chromium. Touch, fonts and high contrast were emulated, and no real phone was tried.

- The study and the first tray at widths from 320 to 1,500, with touch and with a mouse, and with fonts of 16, 20 and 24 pixels. The backwards tray likewise, at 16.
- 140 random studies at ovens 4 to 10 against a separate model, with 840 views of the player's model, most at a picked line. The slate, the cooling board, the notebook's ticks, and the model's loaves, tags and rings all agreed.
- 100 ovens numbered from 100,000 to 999,999,999, delivered by following the hints. Each took just par, and no hint took a tenth of a second.
- Where the second half of a double click would land, for the dialogs' buttons, the baker's, the receipt's and the suggestion's, at ten sizes. It never fell on "Brick it up", "Ask her" or Hint.
- Keys with Alt, Ctrl, Shift and Caps Lock, Enter held down, Escape in each question, and keys after the focused button is disabled. The scroll position after "Next oven" and Back, a script that loads slowly, and turning the sound off.
