# Behind the Oven Door

A puzzle game in a web page. An old bakery's oven has two loading doors, one exit and a lever, and a brick wall in front of everything else.

1. **Experiment.** Load lettered loaves, work the lever and pull them out, by clicking or with the arrow keys. A notebook records each loaf's order and brownness, and counts the ovens that could have behaved that way.
2. **Build a model** from racks, chutes and turntables. It runs through your notes and stops at the first one that it gets wrong. If you hand in a wrong one, the baker runs a batch that shows why.
3. **Deliver.** When the model matches, the wall falls down, and a customer asks for a tray in a particular order, sometimes with an exact brownness.

Ten ovens teach the game. Every later number is an oven made from that seed, so a link such as `?oven=4711` gives a friend the same one. Progress is saved in the browser.

It's written in Stet, whose pages are experimental. It has been tried only in Chromium. Running it needs Node 22.15 or later.

    stet run --watch    # serves it at http://127.0.0.1:8080
    stet prove          # proves the claims
    stet test           # runs the tests, a few of them in Chromium
    stet release        # writes the site to site/dist

## The rules

SPEC.md leaves the details open, and these are the choices made here.

- A **rack** returns its newest loaf, and a **chute** its oldest. A **turntable** is a chute whose front loaf goes round to the back after every move. Each holds two, three or four.
- The **lever** swings a flap at the exit, pushes a loaf across with a paddle, or drops one into a third part through a trapdoor or a rocker. That makes 2,430 ovens.
- A **move** is a load, a pull or a swing of the lever, even a swing that has no loaf to push. A refused loaf, a jammed lever and a pull that finds nothing aren't moves, so nothing turns or browns.
- **Brownness** counts the move that brings a loaf out, but not the one that puts it in.
- A **batch** has 26 loaves. A new one starts from an empty oven, and the notebook lists the loaves that were raked out of the last.
- A **delivery** starts from an empty oven too, and its dough goes in alphabetically.
- An oven has three **stars**: for matching it with no wrong guess or revealed piece, for delivering, and for delivering in the fewest moves possible with no hint since last starting over.

## What's proved

These hold for every oven and every sequence of moves. The claims are in site/src/rules.

- **No loaf is lost or duplicated.** Each loaf that has been loaded in a batch is in exactly one compartment or has come out exactly once (oven.stet).
- **Brownness is exact.** A loaf goes in with none, gains one for each move that begins with it inside, and changes at no other time. A pull reports that number (oven.stet).
- **A full compartment refuses a loaf without disturbing anything.** While there's dough, a door refuses just when its compartment is full. The lever jams just when it would push a loaf into a full one. Either leaves the whole oven as it was, and no compartment ever holds more than its size (oven.stet, compartment.stet).
- **Every order comes from a working sequence of moves.** An order can't exist without a recipe that fills it from an empty oven (order.stet). This assumes that replaying the recipe returns.
- A rack gives up its newest loaf and a chute its oldest, and a turn sends a turntable's front loaf to the back (compartment.stet).
- The baker accepts a model just when it's the hidden oven, part for part (study.stet).

## What's only tested

- That each mechanism sends loaves where its description says, that turntables turn once after each move, and that every loaf can be brought out again.
- That no two of the 2,430 ovens behave alike, so there's always one right answer and a batch to show up a wrong one. The test covers every pair.
- That making up an order always ends, and gives a shuffled tray. That par is the fewest moves possible, which is compared with brute force on trays of three. That following the hints always fills the order.
- Comparing a model with the notes, counting the ovens that fit, undo, stars and saving.
- All that the page shows, including that the picture of a walled oven gives nothing away. Animations were checked by eye. Sounds are played in a test, but nobody has listened to them.

## The code

| In site/src | |
|-|-|
| rules/ | The game, with no vars or views. Start at oven.stet. |
| picture/ | The SVG. flights.stet works out where each loaf goes, and the others draw. |
| game.stet, comparison.stet | The state. Only the player's moves and choices are saved, and all else is replayed from them. |
| app.stet and the rest | The page and its panels, each beside its style sheet and its tests. |

A change to a lesson or to the way that orders are made up changes what saved moves mean.

The page uses Stet's look, icons, dialogs, toasts and shortcuts. It leaves out extra/data_table, since the notebook is a list of events that mustn't be sorted or filtered; extra/sortable, since parts are chosen and never put in order; extra/undo, since a delivery is already a list of moves; and tooltips, since the key to the parts has to be readable on a phone.
