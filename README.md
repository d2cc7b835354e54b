# Behind the Oven Door

A puzzle game in a web page. An old bakery's oven has two loading doors, one exit and a lever, and a brick wall in front of everything else.

1. **Experiment.** Load lettered loaves, work the lever and pull them out, by clicking or with the arrow keys. A notebook records each loaf's order and brownness, counts the ovens that could have behaved that way, and lists the pieces that are still open. If you're stuck, the button under the controls suggests an experiment.
2. **Build a model** from racks, chutes and turntables. It runs through your notes and stops at the first one that it gets wrong. If you hand in a wrong one, the baker runs a batch that shows why.
3. **Deliver.** When the model matches, the wall falls down, and a customer asks for a tray in a particular order, sometimes with an exact brownness. Afterward you can bake the same tray backwards, for fun.

Ten ovens teach the game. Every later number is an oven made from that seed, so a link such as `?oven=4711` gives a friend the same one. Progress is saved in the browser.

It's written in Stet, whose pages are experimental. It has been tried only in Chromium. Running it needs Node 22.15 or later.

    stet run --watch    # serves it at http://127.0.0.1:8080
    stet prove          # proves the claims
    stet test           # runs the tests, a few of them in Chromium
    stet test --scripts # also drives the built page in Chromium, which needs Python
    stet release        # writes the site to site/dist

## The rules

SPEC.md leaves the details open, and these are the choices made here.

### The oven

- A **rack** returns its newest loaf, and a **chute** its oldest. A **turntable** is a chute whose front loaf goes round to the back after every move. Each holds two, three or four.
- The **lever** swings a flap at the exit, pushes a loaf across with a paddle, or drops one into a third part through a trapdoor or a rocker. That makes 2,430 ovens.
- A **move** is a load, a pull or a swing of the lever, even a swing that has no loaf to push. A refused loaf, a jammed lever and a pull that finds nothing aren't moves, so nothing turns or browns.
- **Brownness** counts the move that brings a loaf out, but not the one that puts it in.

### The study

- A **batch** has 26 loaves. A new one starts from an empty oven, and the notebook lists the loaves that were raked out of the last.
- The **notebook** goes at the match. A new note or a new suggestion scrolls it to the end. A change to the model that leaves it disagreeing scrolls it to the first line that's wrong, and doesn't move the page.
- The **suspects** are the ovens that the notebook counts. The model and any revealed piece don't narrow them.
- A piece is **open** while the suspects differ on it. Middles are compared only among the suspects that have one. The notebook lists the open pieces, and never says what one is.
- An **experiment** is some presses of the four controls, from the oven as it stands or after New batch. The suspects answer alike until the last.
- The one that's **suggested** has the fewest steps, counting New batch. Among those, its commonest answer is given by the fewest suspects. After that the first step that differs decides: left, right, lever, pull, New batch. It costs no star.
- The **forecast** counts the suspects that would give each answer to the last step, commonest first. Among equals, a move comes before an attempt that isn't one, and loaves go alphabetically.
- A step is **ticked off** when it's taken in the tab that asked. Any other change to the notes takes the suggestion down for good, even the same step in another tab.

### The trays and the stars

- A **delivery** starts from an empty oven, and its dough goes in alphabetically.
- An oven has three **stars**: for matching it with no wrong guess or revealed piece, for delivering, and for delivering in the fewest moves possible with no hint since last starting over. A star is kept until its oven is bricked up. Starting over forgets a hint, and bricking up forgets help.
- The first order's receipt offers **Now backwards**, which asks for the same loaves in the opposite order, each of any shade. An oven that can't do that says so, and has no such button. That's 45 of the first 400 ovens, and no lesson.
- The **backwards tray** always begins from no moves, and is played like the first, with its own count and par. It's in par if it takes no more moves than par, with or without hints. It earns no star and isn't saved, and the stars on its ticket are the first order's.
- That tray **ends** with "Back to the first order", or with any change to this oven's saved progress. Progress at another oven leaves it alone. A tab that has slept can only go by the save that it wakes to.

### The page

- All the ovens share one **save**. If any of it can't be read, the page says so, and playing on starts every oven afresh. The old text is then kept in the browser's storage, as `bakery.unread`.
- A plain **address** opens the first oven that hasn't been delivered, or else oven 1. So does one whose `oven` isn't a number from 1 to 999,999,999, with a notice that there's no such oven.
- A **visit** ends when the player reloads, goes to another oven or leaves the page for any other address, even if Back returns to it. Looking at another tab or window doesn't end it. A suggestion, the backwards tray and the notice of no such oven all end with the visit, for good. The **baker's remarks** go when the player goes to another oven, or when the wall comes down in any tab.
- There's **no server**, and there won't be one. The oven is worked out in the browser from its number, so a determined player can look behind the wall.
- The open oven's **label**, for screen readers, gives its parts, each loaf inside with the brownness on its tag, the compartment that the exit is open to, and the side that a rocker's next swing takes from. So does the model's, once it runs. A walled oven's label never changes.
- The **layout** fits every width from 320 pixels, with touch or a mouse, and with a browser font of 16 to 20 pixels. No panel covers another, nothing spills out of its panel, and the page doesn't scroll sideways. So the whole oven and its four buttons can always be seen and pressed, by scrolling up or down at most.

## What's proved

These hold for every oven and every sequence of moves. They share two gaps:

- They're about the game's rules. That the page hands the rules the right oven, order and move, and shows and saves what they answer, is only tested.
- They say that an answer is right, but not that the search for it ends, or how soon.

The files are in site/src/rules, unless a folder is named.

**The oven** (oven.stet, compartment.stet)

- **No loaf is lost or duplicated.** Each loaf that has been loaded in a batch is in exactly one compartment or has come out exactly once. None gets stuck: while any is inside, two swings of the lever at most let one be pulled.
- **Brownness is exact.** A loaf goes in with none, gains one for each move that begins with it inside, and changes at no other time. A pull reports that number.
- **A full compartment refuses a loaf without disturbing anything.** While there's dough, a door refuses just when its compartment is full. The lever jams just when it would push a loaf into a full one. Either leaves the whole oven as it was, and no compartment ever holds more than its size.
- **Every loaf goes where the rules say.** A door fills its own bay, the lever carries at most one loaf the way that its mechanism says, and the exit takes from the bay that it's open to. A rack gives up its newest loaf and the others their front one, each turntable turns once after every move, and the rest keep their order. rulebook.stet says all this without using the oven's code. That it's the game that was meant is for a reader to judge.

**The order** (order.stet, solver.stet, puzzles.stet, delivery.stet)

- **Every order comes from a working sequence of moves.** An order can't exist without a recipe that fills it from an empty oven, and a number's order is for that number's oven.
- **Par is the fewest moves possible,** for any tray and any number of fussy loaves.
- **A backwards order** is for the same oven and the same loaves, in the opposite order and of any shade, and its par is the fewest moves possible. There is one just when some sequence of moves would fill it.
- A tray counts as delivered just when all the loaves have come out in order, each as brown as was asked, and as spoiled just when a wrong one has come out. Only real moves are counted.
- Undo takes back just the last move, leaves the oven as it was before that, and doesn't wipe out a hint.
- A hint's move is the first of a shortest way. If it says to go back, that's as far as is needed and no further.

**The study** (notes.stet, study.stet, draft.stet, inspection.stet)

- The notes have every attempt, with what the hidden oven did. A model fits just when it would have left the same notes, and otherwise it's faulted at the first one that it gets wrong.
- The suspects are just the ovens that fit the notes, out of a list of those that could be behind this wall. The notes never rule out the hidden oven. That the list is complete is only tested.
- The baker accepts a model just when it's the hidden oven, part for part. If a wrong one fits the notes, she runs a batch that rules it out, and that counts as help. So does asking for a piece. Any other wrong model costs nothing, and once the wall is down, she changes nothing.
- A piece that she reveals is the hidden oven's, and goes into the model. Putting it in changes no other piece, but that she does nothing more to the model is only tested.

**Suggestions** (pieces.stet, experiment.stet)

- A piece is open just when two suspects differ on it, and some piece is open while any two differ.
- **A suggested experiment rules out at least one suspect,** whichever of them is behind the wall. There is one unless the suspects are all the same oven.
- **No shorter one could,** with or without a new batch. So the suspects answer alike until its last step.
- **The count afterward is the one forecast** for the real answer. Every answer that a suspect could give is listed with its exact count, and no other is.
- The choice among equally short experiments is only tested, as is the order of the forecast and of the open pieces.

**The stars and the save** (progress.stet, site/src/game.stet, site/src/app.stet)

- **A star is earned just when its deed is done.** The first is for a match with no help. A move earns the second when it fills the order, and the third when that took no more than par with no hint on record. It's only tested that the Hint button records a hint, that no other button hands out a star, and that the backwards tray earns none.
- **Playing never takes back a star,** loses a note, puts the wall back or forgets help. A hint is only forgotten along with all of its delivery's moves.
- **Playing at one oven, or bricking it up, leaves the others as they were.** It's only tested that the right oven is bricked up.
- **The page saves only when you play, switch the sound, or say yes to bricking up.** This rests on Stet's experimental model of a page.

It's only tested that every change to the save goes through these rules. A save that's edited by hand or can't be read is outside them.

**The wall** (site/src/picture/proofs/flights.stet)

- If two walled ovens look the same from outside and answer a move alike, each loaf is given the same route and brownness in both. That the page draws nothing else from the secret is only tested.

## What's only tested

- **That a number always gives the same puzzle.** The oven, the order and par are spelled out for the ten lessons and seven other numbers, and 200 more are held to a checksum. Two games that the first version saved are resumed in the page.
- **That a walled oven gives nothing away.** At the start and after six kinds of attempt, several ovens that have left the same notes are compared, with their open pieces, suggestion and forecast showing, by all of the page's text and labels and by a list of each element's attributes. The secret is still in the page's memory, for anyone who goes looking.
- That no two of the 2,430 ovens behave alike, so there's always one right answer and a batch to show up a wrong one. The test covers every pair. That's also why the search for an experiment ends. That each lesson's suspects start as all that its kit can build, once each, is covered in full too.
- That a suggestion is the one that the rules choose, against a slow model that tries every list of up to five steps. That its steps are ticked off, that "Run it" saves what pressing them would, that it costs no star, and that it's taken down when it should be. The labels for screen readers are read back, but no screen reader has been tried.
- That a suggestion comes within a second with 500 lines of notes. test/speed.py times four hard games in the built page, and the slowest takes a tenth to a quarter of that.
- That a hint comes within a second after 500 idle swings. The same script times 32 deliveries, most of them at the ovens that are hardest to search, and the slowest takes about a quarter of that.
- **That nothing done on the backwards tray changes the save or a star.** game.stet's `change` sends it all to a scratch copy, and the save is compared after generated presses. The prover can't read a claim about that var. That the tray ends when it should, that its receipt is right about par, and that the focus follows it.
- That leaving the page ends the backwards tray and a suggestion, and that looking at another tab doesn't. test/leaving.py has Chromium keep the built page alive behind Back, and compares it with a fresh load.
- That the labels of the open oven and the model say what their pictures show, at every move of every lesson's order.
- That the baker's remarks go when they should, that the notebook scrolls to the right line, and that an address which names no oven is reported.
- That making up an order always ends, and gives a shuffled tray with the right number of fussy loaves. That the solver ends, and that following the hints always fills the order.
- That the notebook's move numbers agree with each loaf's brownness, and that it lists just the loaves that were raked out.
- That a tab which has slept shows no stale hint, and that nothing done at one oven shows at another. That a damaged save is reported, and one that's edited by hand doesn't break the page.
- That the layout fits. test/layout.py measures every panel of 13 screens in the built page, with touch and a mouse and fonts of 16 and 20 pixels, on each side of every limit in the style sheets and at some widths between. Touch and fonts are emulated, and no real phone has been tried.
- That the page hands the rules the right oven and order, and all that it shows and saves. Every lesson is played to three stars. Animations and the loaves' outlines were checked by eye. Sounds are played in a test, but nobody has listened to them.

A few things are also checked as the game runs, and would stop that one action with a panic: that a random bake brings out its whole tray, that the baker finds a batch to show up a wrong model, and that a hint finds a way.

## The code

| In site/src | |
|-|-|
| rules/ | The game, with no vars or views. Start at oven.stet. rulebook.stet and proofs/ are only for the claims, and aren't built. |
| picture/ | The SVG. flights.stet works out where each loaf goes, and the others draw. |
| game.stet, comparison.stet | The state. Only the player's moves and choices are saved, and all else is replayed from them. A suggestion isn't saved, and nor is the backwards tray. |
| app.stet and the rest | The page and its panels, each beside its style sheet and its tests. |

A change to a lesson or to the way that orders are made up changes what links and saved moves mean. The tests in rules/puzzles.tests and game.tests are there to stop that.

The page uses Stet's look, icons, dialogs, toasts and shortcuts. It leaves out extra/data_table, since the notebook and the forecast are lists in a fixed order, which mustn't be sorted or filtered; extra/sortable, since parts are chosen and never put in order; extra/undo, since a delivery is already a list of moves; and tooltips, since the key to the parts has to be readable on a phone.
