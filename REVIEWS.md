# Reviews

## 2027-01-09, at d8b4668

One small bug. Nothing that was tried lost saved work without warning, or gave a wrong answer. L and R load left and right, V works the lever, and P pulls.

### Bug: going to another oven by its address doesn't end the backwards tray, or take down a suggestion

- **Input.** In Chromium, with nothing saved, open `?oven=1`. Match it as a flap with a left rack of 3 and a right chute of 2, and deliver by L L R P L P P V P. Press "Now backwards", and play L R. Enter `?oven=2` in the same tab's address bar, as you would a friend's link, and The Long Arm opens. Press the browser's Back.
- **Right answer.** The first receipt: B D A C in 9 moves. TICKET.md and README.md both say that going to another oven ends the tray, and it does when you go by "Next oven".
- **What it did.** It showed the backwards tray, still under way: C A D B, 2 moves.
- **The same with a suggestion.** With nothing saved, press "Suggest an experiment" at `?oven=1`, enter `?oven=4711`, and press Back. The suggestion L L L is still up, though README.md says that going to another oven takes it down for good.

Neither harms the save or a star.

### For the owner to decide

- **Some ovens have no backwards tray,** though the ticket offers one after every delivery. This is README.md's open question. It was 23 of the 146 ovens that I played, and a separate solver agrees that no moves would fill those.
- **A screen reader may not say that a tray is delivered, or whether it was in par.** On the last pull, the ticket's status line is replaced by a new one that already has its words, and the focus jumps to "Next oven". Screen readers often skip such a line. I saw this in the page's markup, and had no screen reader to try.
- **The open oven's label leaves out things that the picture shows.** At oven 1, after L R, it reads the same before and after V, so it doesn't say which side the exit is open to. It never gives the brownness of the loaves inside, though a fussy ticket tells the player to go by their tags.
- **One bad spot in the save hides every oven's stars.** With one misspelled move at oven 2, oven 1's three stars are gone too. The page warns, but the next move or even Z starts afresh, and only the browser's tools can get the old text back.
- **A hint gets slow after many idle moves.** At oven 9's first order, R and then 60 V takes 0.9 s, and 500 V freezes the page for 6.5 s. Oven 85148 takes 1.5 s and 8.8 s. The machine was busy, and few players would do this.
- **The baker's "Not quite" can outlast the match.** At oven 1, hand in a left rack of 2 and a right chute of 2, and at once correct the rack to 3 and hand that in. Her toast stays beside "That's the oven!" for some seconds.

### What was tried

All but the last two were in the built page, in Chromium.

- 146 ovens against a separate model and solver, on both trays, with random moves, Undo and Hint. Par, the count, the hints and the stars all agreed, and the backwards tray never changed the save.
- 40 studies against the same model, with 391 suggestions and 28 wrong guesses. The notes, count, open pieces, steps and forecasts all agreed, and each of the baker's batches ruled out the guess.
- Two tabs, a frozen tab, Back, and storage that was full, blocked, cleared, or damaged several times over. Double clicks on the buttons that swap trays, at five sizes from 320 wide. Keys behind each dialog, and 15 odd addresses. 2,000 notes, and 1,000 saved ovens.
- The order of every oven that "Try a stranger's oven" can pick, 11 to 99,010. Each is made without a panic, and none is in plain alphabetical order. The highest par is 26.
- Slips planted in a copy, to see what the claims permit. A button that takes back a star is refused. These four pass `stet prove`: playing the backwards tray on the real save, bricking up the wrong oven, a hint that isn't recorded, and a revealed piece that also clears another part of the model.
