# Behind the Oven Door

This is a puzzle game in a web page, for people who like to work out how a thing is built from the way it behaves. An old bakery's oven has two loading doors, one exit and a lever, and a brick wall hides the rest. You experiment with lettered loaves, build a model to match, and then use what you've learned to fill a customer's order.

Ten ovens teach the game. Every later number is an oven made from that seed, so a link such as `?oven=4711` gives a friend the same one. Progress is saved in the browser.

## Playing

You need Stet, and Node 22.15 or later. Stet's pages are experimental, and this one has been tried only in Chromium. Run this from the project's top:

    stet run --watch

Then open <http://127.0.0.1:8080/?oven=1>. With nothing saved, these steps earn all three stars.

1. Press **Load left** three times. Loaves A, B and C all go in, so the left part holds three.
2. Press **Pull a loaf**. C comes out, and it's the newest, so that part is a rack.
3. Press **Load right** three times. D and E go in but F is refused, so the right part holds two.
4. Press **Work lever** and then **Pull a loaf**. D comes out, and it's the oldest there, so that part is a chute. The notebook now says "Only one of 16 ovens fits your notes."
5. Under "Your model", choose **Rack** and **3** for Left, and **Chute** and **2** for Right. Press **This is the oven**. The wall falls, and the milkman asks for B, D, A and C, with a par of 9.
6. Press **Load left**, **Load left**, **Load right**, **Pull a loaf**, **Load left**, **Pull a loaf**, **Pull a loaf**, **Work lever** and **Pull a loaf**. The receipt says "Delivered, still warm!"

The arrow keys work the four controls too. Your model runs through your notes and stops at the first one that it gets wrong, and if you hand in a wrong one that fits them, the baker runs a batch that shows why. When you're stuck, press **Suggest an experiment**. Later customers ask for an exact brownness as well.

## The rules

SPEC.md leaves the details open, and these are the choices made here.

### The oven

- A **rack** returns its newest loaf, and a **chute** its oldest. A **turntable** is a chute whose front loaf goes round to the back after every move. Each holds two, three or four.
- The **lever** swings a flap at the exit, pushes a loaf across with a paddle, or drops one into a third part through a trapdoor or a rocker. That makes 2,430 ovens.
- A **move** is a load, a pull or a swing of the lever, even a swing that has no loaf to push. A refused loaf, a jammed lever and a pull that finds nothing aren't moves, so nothing turns or browns.
- **Brownness** counts the move that brings a loaf out, but not the one that puts it in.

### The study

- A **batch** has 26 loaves. A new one starts from an empty oven, and the notebook lists the loaves that were raked out of the last.
- The **notebook** goes at the match. A new note or a new suggestion scrolls it to the end. A change to the model that leaves it disagreeing scrolls it to the first line that's wrong, and doesn't move the page.
- The **suspects** are the ovens that the notebook counts. The model and any revealed piece don't narrow them.
- A piece is **open** while the suspects differ on it. Middles are compared only among the suspects that have one. The notebook lists the open pieces, and never says what one is.
- An **experiment** is some presses of the four controls, from the oven as it stands or after New batch. The suspects answer alike until the last.
- The one that's **suggested** has the fewest steps, counting New batch. Among those, its commonest answer is given by the fewest suspects. After that the first step that differs decides: left, right, lever, pull, New batch. It costs no star.
- The **forecast** counts the suspects that would give each answer to the last step, commonest first. Among equals, a move comes before an attempt that isn't one, and loaves go alphabetically.
- A step is **ticked off** when it's taken in the tab that asked. Any other change to the notes takes the suggestion down for good, even the same step in another tab.

### The trays and the stars

- A **delivery** starts from an empty oven, and its dough goes in alphabetically.
- An oven has three **stars**: for matching it with no wrong guess or revealed piece, for delivering, and for delivering in the fewest moves possible with no hint since last starting over. A star is kept until its oven is bricked up. Starting over forgets a hint, and bricking up forgets help.
- The first order's receipt offers **Now backwards**, which asks for the same loaves in the opposite order, each of any shade. An oven that can't do that says so, and has no such button. That's 45 of the first 400 ovens, and no lesson.
- The **backwards tray** always begins from no moves, and is played like the first, with its own count and par. It's in par if it takes no more moves than par, with or without hints. It earns no star and isn't saved, and the stars on its ticket are the first order's.
- That tray **ends** with "Back to the first order", or with any change to this oven's saved progress. Progress at another oven leaves it alone. A tab that has slept can only go by the save that it wakes to.

### The page

- All the ovens share one **save**. If any of it can't be read, the page says so, and playing on starts every oven afresh. The old text is then kept in the browser's storage, as `bakery.unread`.
- A plain **address** opens the first undelivered oven, of the lessons and then any others that have been played, or else oven 1. So does one whose `oven` isn't a number from 1 to 999,999,999, with a notice that there's no such oven.
- A **visit** ends when the player reloads, goes to another oven or leaves the page for any other address, even if Back returns to it. Looking at another tab or window doesn't end it. A suggestion, the backwards tray and the notice of no such oven all end with the visit, for good. The **baker's remarks** go when the player goes to another oven, or when the wall comes down in any tab.
- There's **no server**, and there won't be one. The oven is worked out in the browser from its number, so a determined player can look behind the wall.
- The open oven's **label**, for screen readers, gives its parts, each loaf inside with the brownness on its tag, the compartment that the exit is open to, and the side that a rocker's next swing takes from. So does the model's, once it runs. A walled oven's label never changes.
- The **layout** fits every width from 320 pixels, with touch or a mouse, and with a browser font of 16 to 20 pixels. No panel covers another, nothing spills out of its panel, and the page doesn't scroll sideways. So the whole oven and its four buttons can always be seen and pressed, by scrolling up or down at most.

## What's proved

These hold for every oven and every sequence of moves. They say that the answers of the game's rules are right, and the next section has what they leave out. The files are in site/src/rules, unless a folder is named.

**The oven** (oven.stet, compartment.stet)

- **No loaf is lost or duplicated.** Each loaf that has been loaded in a batch is in exactly one compartment or has come out exactly once. While any is inside, two swings of the lever at most let one be pulled.
- **Brownness is exact.** A loaf goes in with none, gains one for each move that begins with it inside, and changes at no other time. A pull reports that number.
- **A full compartment refuses a loaf without disturbing anything.** While there's dough, a door refuses just when its compartment is full. The lever jams just when it would push a loaf into a full one. No compartment ever holds more than its size.
- **Every loaf goes where the rules say,** through each door, lever, part and exit. rulebook.stet states those rules without using the oven's code.

**The order** (order.stet, solver.stet, puzzles.stet, delivery.stet)

- **Every order comes from a working sequence of moves,** and a number's order is for that number's oven.
- **Par is the fewest moves possible,** on both trays.
- A backwards order is the one that the rules give, and exists just when some sequence of moves would fill it.
- A tray is delivered just when all its loaves have come out in order, each as brown as was asked, and spoiled just when a wrong one has come out. Only real moves are counted.
- Undo takes back just the last move, leaves the oven as it was before that, and doesn't wipe out a hint.
- A hint's move is the first of a shortest way. If it says to go back, that's as far as is needed and no further.

**The study** (notes.stet, study.stet, draft.stet, inspection.stet)

- The notes have every attempt, with what the hidden oven did. A model fits just when it would have left the same notes, and otherwise it's faulted at the first one that it gets wrong.
- Out of a list of candidates, the suspects are just those that fit the notes. The notes never rule out the hidden oven.
- The baker accepts a model just when it's the hidden oven, part for part. If a wrong one fits the notes, she runs a batch that rules it out, and that counts as help. So does asking for a piece. Any other wrong model costs nothing, and once the wall is down, she changes nothing.
- A piece that she reveals is the hidden oven's, and goes into the model. Putting it in changes no other piece.

**Suggestions** (pieces.stet, experiment.stet)

- A piece is open just when two suspects differ on it, and some piece is open while any two differ.
- **A suggested experiment rules out at least one suspect,** whichever is behind the wall, and no shorter one could, with or without a new batch. There is one unless the suspects are all the same oven.
- **The count afterward is the one forecast** for the real answer. Every answer that a suspect could give is listed with its exact count, and no other is.

**The stars and the save** (progress.stet, site/src/save.stet, site/src/app.stet)

- **A star is earned just when its deed is done,** going by the help and the hints that are on record.
- **Playing never takes back a star,** loses a note, puts the wall back or forgets help. A hint is only forgotten along with all of its delivery's moves.
- Playing at one oven, or bricking it up, leaves the others as they were.
- The page saves only when you play, switch the sound, or say yes to bricking up. This rests on Stet's experimental model of a page.

**The wall** (site/src/picture/proofs/flights.stet)

- If two walled ovens look the same from outside and answer a move alike, each loaf is given the same route and brownness in both.

## What's only tested

**The rules**

- A number always gives the same puzzle. The tests spell out the ten lessons and eight other numbers, hold 200 more to a checksum, and resume two games that the first version saved.
- Each lesson's candidates are all that its kit can build, once each. No two of the 2,430 ovens behave alike, so there's always one right answer and a batch to show up a wrong one. Both tests cover every case.
- The searches for an order, a par, a hint and an experiment all end. An order is shuffled and has the right number of fussy loaves, and following the hints fills it.
- Among equally short experiments, the right one is suggested. A slow model checks that, by trying every list of up to five steps. The forecast and the open pieces are listed in the right order.
- In revealing a piece, the baker does nothing more to the model than put it in.

**The page**

- The page hands the rules the right oven, order and move, and shows and saves what they answer. The tests play every lesson to three stars, and follow the example above.
- Every change to the save goes through the proved rules. The Hint button records a hint, no other button hands out a star, and the right oven is bricked up.
- The proofs don't cover a save that's damaged or edited by hand. The first is reported, and the second doesn't break the page.
- Nothing done on the backwards tray changes the save or a star. Its receipt is right about par, it ends when it should, and the focus follows it.
- A suggestion costs no star, its steps are ticked off, and it's taken down when it should be. "Run it" saves what pressing the steps would.
- A visit ends when it should, and the baker's remarks go when they should. Nothing done at one oven shows at another, a tab that has slept shows no stale hint, and an address that names no oven is reported.
- The notebook's move numbers agree with each loaf's brownness. It lists just the loaves that were raked out, and scrolls to the right line.
- Nothing else on the page gives a walled oven away. Ovens that have left the same notes are compared by all of the page's text and labels, and by a list of each element's attributes.
- The labels say what their pictures show, at every move of every lesson's order.
- The layout fits, on each side of every limit in the style sheets and at some widths between.
- A suggestion comes within a second with 500 lines of notes, and so does a hint after 500 idle swings. That's timed on four hard studies and 32 deliveries.

**Beyond the tests**

Three things are checked as the game runs, and would stop that one action with a panic: a random bake brings out its whole tray, the baker finds a batch to show up a wrong model, and a hint finds a way.

Only a reader can judge whether rulebook.stet is the game that was meant. Animations and the loaves' outlines were checked by eye. Sounds are played in a test, but nobody has listened to them. Touch and fonts are emulated, and no real phone or screen reader has been tried.

## The code

    stet prove          # proves the claims
    stet test           # runs the tests, some of them in Chromium
    stet test --scripts # also runs test/, which needs Python
    stet release        # writes the site to site/dist

| In site/src | What it has |
|-|-|
| rules/ | The game, with no vars or views. Start at oven.stet. rulebook.stet and proofs/ are only for the claims, and aren't built. |
| picture/ | The SVG. flights.stet works out where each loaf goes, and the others draw. |
| save.stet, address.stet | The save, and which oven is open. Only moves, choices and stars are saved, and all else is replayed from them. |
| visit.stet | `for_this_visit`, which keeps whatever has to end with the visit. |
| game.stet, comparison.stet, suggesting.stet | The study, the model's run through the notes, and the suggestion. |
| trays.stet, controls.stet | The tray that's in play, and what the oven's controls do. |
| app.stet and the rest | The page and its panels, each beside its style sheet and its tests. The tests share their steps in helpers.tests. |

The scripts in test/ drive the built page, for what a page test can't do: layout.py enlarges the font, leaving.py keeps the page alive behind Back, and speed.py uses a real clock.

A change to a lesson or to the way that orders are made up changes what links and saved moves mean. The tests in rules/puzzles.tests and save.tests are there to stop that.

The page uses Stet's look, icons, dialogs, toasts and shortcuts. It leaves out extra/data_table, since the notebook and the forecast are lists in a fixed order, which mustn't be sorted or filtered; extra/sortable, since parts are chosen and never put in order; extra/undo, since a delivery is already a list of moves; and tooltips, since the key to the parts has to be readable on a phone.
