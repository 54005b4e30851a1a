# One Bite of the Sausages

This is a puzzle game for the browser, set in a Punch and Judy booth. You wind a string of sausages round some pegs, and a crocodile takes one straight bite across it. You win if the pieces are exactly the ones that your customers ordered.

There are 18 levels, and then as many made-up levels as you like, called encores. Your progress is saved in the browser.

## Run it

You need Stet, the language that the game is written in, and Node 22.15 or later. Start the game from this folder:

    stet run --watch

Then win the first level:

1. Open http://127.0.0.1:8080/?level=1. Mr Punch, Judy and Toby the Dog want pieces of 2, 4 and 2 sausages.
2. Click the ringed peg above the red line, and then the ringed peg at the lower right. The string now crosses the line twice, and the ledge under the stage shows pieces of 2, 4 and 2.
3. Press **Bite!** The butcher says, "That's the way to do it! Every order is filled, and a star for needing no hint."

You can also drag the string, or use the keys that **How to play** lists. A miss costs nothing. If you're stuck, chalk a plan on the slate, or press **Hint**, which starts from the way that you've wound the string so far.

These commands check and build the game:

    stet test           # runs the tests, some of them in Chromium
    stet test --scripts # also checks the page's pixels, which needs Python 3.10
    stet prove          # proves the claims
    stet release        # writes the site to site/dist

## What is proved

Stet proves these for every board, string and list of orders, and whatever the browser has stored. A *winding* is the way that the string goes round the pegs. A *visit* to a level begins when you go to it or reload the page.

**The string**

- A winding is always lawful. It starts at the hook, ends at a peg, bends only at pegs and uses none twice. No sausage is stretched or lies along the bite line, every joint and peg is at a hole, and no peg is on the line.
- A pull succeeds just when it's to a free peg that's in line, with no peg in the way and enough sausages left. It lays one straight strand. A refused pull moves nothing, and its reason is true, down to the number of sausages.
- Choosing a peg, dragging over it and pulling toward it each make any pull that's allowed. The last two move the string by at most one peg. **Unwind** goes back just one, and **Start over** goes back to the hook. Nothing moves the string during a bite.
- The string can be taken hold of just at its end and at the pegs that it can reach, and doing so takes no peg off.

**The bite and the orders**

- The bite breaks the string at every joint that crosses the line, and nowhere else. No piece lies on both sides, and the pieces contain every sausage in its original order.
- An order only gets a piece of the right length and contents, and no piece fills two. Earlier pieces come first, and no other way of handing them out would fill more orders. A bite wins just when every order can be filled with nothing left over.
- Who gets what is the same after the bite as was foretold. An order is only said to have a piece if one is meant for its customer.
- No level can be made without a check that its known winding wins it.

**Chalk**

- Chalk only marks joints between two sausages. Until the bite, pressing a joint changes just that mark, and wiping removes them all. Nothing else changes the marks during a visit. They never move the string, count as a hint or change what a bite does.
- A plan parts the string at every mark and nowhere else, and its pieces are handed out as a bite's are. It's the same wherever the pegs are, so it can't give away whether it can be wound.
- A mark is ahead until the string reaches it, and then met just when the bite would break there. The distance that's given is to the first mark ahead.

**Hints, wins and stars**

- A hint counts for the rest of the visit, and is always sent to be saved. A visit begins hinted if its level is remembered as hinted. After that, only **Hint**, showing a hinted win or a bite can make it so. The page only asks to forget a hint when it saves a win.
- The search for a hint says to bite just when the winding wins. It's only used for a hint that counts, or to make an encore.
- A win is only recorded for a winning bite, under the level that's being played. It adds a star just when the visit wasn't hinted, takes away no win or star, and gives none to another level. Merging two tabs' lists of wins loses none and adds none.
- The list of encores has every won encore and the one to play next, once each, in order, and no others.

**Saving and coming back**

- Storage is only written in order to save wins, the sound's switch, windings, hints and chalk. The last three are never written over the wins, and going to a level writes nothing.
- A kept winding comes back unbitten, with the butcher's usual words. It's either at the hook, or round exactly the pegs that were stored for this level. If it was kept from a hinted visit, the new visit is hinted.
- Once kept chalk has been read, it comes back whole if the string has every joint that it names, and otherwise not at all.
- **How I won** only puts up a winding that wins this level: the visit's own latest win, or else exactly the stored one. That counts as a hint just when the win was hinted. It leaves the chalk, and does nothing during a bite or while that winding is on the pegs. Only a winning bite changes which winding it shows during a visit, or stores a new one.

The proofs assume that the code neither hangs nor crashes, so they assume that each level gets made. Only a pull is proved always to end, and only a pull and the rewinding of kept pegs are proved never to crash. Those about when the page saves rely on Stet's experimental model of a page. None can tell a save that was edited by hand from a real one, if its winding is lawful and it names the right level.

## What is only tested

Every other rule below is only tested, and these are the main ones.

- **All that the page shows and does.** No proof covers its words and pictures, or which move a click, a touch or a key makes. So none stops a stray touch from moving the string, or the page from showing an answer without counting a hint. Two refusals that only a key can get, "no peg that way" and "already round that peg", are only tested too.
- **That things are saved as they were, and come back.** That includes wins and stars surviving a reload or a second tab, a hint costing the star across them, and when a visit begins. Two tabs are compared with a plain model on random runs of steps. Full storage is tried against Chromium's real limit, and other tests open damaged and older saves.
- **That the levels are sound.** All 18 can be won on the page. Each has just one solution, if you stop at the peg that completes it, as trying every winding shows. For a sample of encores, the tests check that too, and that each gets made and can be cut in only one way.
- **That hints are right.** The search is compared with one that tries every winding, on all 18 boards, some encores and random levels. Following the hints wins, never leads to a dead end, and goes no further back than it must.
- **That links and saves lead to the right level.** The tests fix encores 1 to 400 and 999900 to 999999, and check which level the game picks up at and which encore is next.
- **That the page is drawn rightly.** Scripts read Chromium's pixels for the rings, the open jaws and the colors under the dark theme. A test draws out where the holes are, which the proofs take as given.

Each animation is checked at one moment only, and nothing checks how the sounds sound. Stet's pages are experimental, and this one has only been tried in Chromium, with emulated touch.

## The rules

The brief is in SPEC.md. It leaves these open, and the owner or the page has decided them so. "Level" includes an encore.

### What must always hold

- While storage works, no win earns a star if its level was hinted since it was last won, or if its winding was kept from a hinted visit.
- A star that's held is never lost, and saving a winding, a hint or chalk never costs a win or a star.
- A winding that comes back is one that the player made on that level, and is lawful, whatever storage holds.
- **How I won** only ever shows a winding with which the player won that level, and biting it wins again.
- Choosing a level never changes any level's winding, hint or chalk.
- A finger only takes a peg off by a tap, or by a drag that began at the string's end or at a ringed peg.
- An earlier version's saves open as before, and every link always opens the same level.
- The customers shown on the ledge are just those that the bite then serves, with the same pieces.
- Chalk never changes the string or what a bite does, and never stops a pull or a bite.
- What the page says of a plan never gives away whether it can be wound.

### The string and the orders

- The holes make a grid of triangles whose sides are one sausage long. The bite line runs along a row that has no pegs, so the string can only cross it at a joint.
- The string runs straight from a peg to the next one along the grid. It may cross itself, but uses no peg twice. What isn't wound hangs in a coil, and stays on the last piece.
- An order has a length, and may ask for only one flavor, for none of one, or for an exact number of one. A level is won when every order is filled and no piece is left over.
- Earlier pieces come first. A piece goes unsold only if it can't be sold together with all the sold pieces nearer the hook.
- Each piece on the ledge shows who'd take it, and that order's ticket shows that it has a piece. One that nobody would take is flagged as unwanted, unless it's the last.
- After the bite, the counter draws every piece at the scale of a win on that level. A piece that's too long for its row shrinks alone.
- From the start of a bite until the string is tied up again, the string and the chalk can't be changed, and **How I won** is disabled.
- The programme lists each won encore with its tick or star, along with the first unsolved one, in numerical order.

### Hints and stars

- A win without a hint earns a star.
- A hint counts against its level until that level is next won, through reloads, other levels, closing the page, misses and **Start over**. It counts in every tab, even one that was already open.
- A visit that asked for a hint, began with one, or made or showed a hinted win stays hinted. So **See my winding** and a second bite earn no star.
- Once the level is won, a later visit starts clean and can earn the star. But if a hinted visit goes on to move the string or change the chalk, its hint counts against the level again. Showing a hinted win does that too, even after **Start over**.

### Coming back to a level

- Each level keeps its winding as it was after the last move, and its chalk, even with the string at the hook. A hint, a miss and a refused pull aren't moves. **Start over** empties the winding.
- On the player's return, the winding is on the pegs, unbitten, with the usual patter and no hint arrow. **Unwind** goes back through it.
- A win clears its level's winding, chalk and hint, though **See my winding** still shows the string and the marks. The next move keeps that tab's winding again. It keeps the marks too, unless another tab has changed the chalk since, even if that tab then won. A win alone is no change, and a move in another tab doesn't bring cleared chalk back.
- With two tabs on one level, the latest move and the latest change to the chalk are kept, and wiping is a change. Chalking never replaces a kept winding, and a move never replaces kept chalk.
- A tab's string and marks never change because of another tab. Tabs on different levels never erase each other's windings or hints.
- A kept winding that can't be wound starts at the hook. Kept chalk is dropped if it's damaged or names a joint that the string hasn't got, and so is a last win that's damaged or doesn't win. Nothing else is lost in any of these cases.

### How I won

- Each level remembers its *last win*, which is the winding of its latest win in any tab. Only another win replaces it. Another tab's shows from the next visit.
- **How I won** puts it on the pegs, unbitten, and leaves the chalk. That's a move, so it replaces the winding that was there, is kept, and can be unwound.
- The button is disabled while that very winding is on the pegs. After a first win, it appears with the applause.
- There's no button on a level that the programme doesn't show as won, or that has no last win, such as one that was won before they were remembered.

### Chalk

- Any joint between two sausages can be chalked, and rubbed out. Joint 3 follows the third sausage from the hook. **Wipe chalk** removes every mark, while **Unwind**, **Start over** and a miss leave them.
- The marks part the whole string into planned pieces, which are handed out and flagged as the ledge's are. With no marks there's no plan.
- A mark is *ahead* until the string is wound as far as its joint. Then it's *met* if the string would break there, and otherwise *missed*. Met and missed marks show on the stage until the crocodile snaps. The page says how many more sausages reach the first mark ahead.
- Chalk is no hint, and costs no star. Hints ignore it, and it leaves the butcher's remark and a hint's arrow as they are.

### When storage is full

- The game goes on. A winding, a hint, chalk or a last win that doesn't fit lasts in its tab until a reload, with no notice. The level then has whatever last fitted, **so such a hint no longer counts.**
- Only a win can take other things' room. These give theirs up if it needs it, in this order, and then count as not having fitted:
  1. Chalk. If anything below has to go, all chalk has gone.
  2. That level's own last win.
  3. Half-finished windings.
  4. Hints.
  5. Other levels' last wins.
- A win that still can't be saved says so while its applause is showing, whatever was dismissed before. It clears its level's winding, chalk and hint all the same.
- That win is saved with its tab's next one that fits, along with whatever other tabs have saved, and is lost if the page is reloaded first. If another tab has meanwhile saved something that this version can't keep, this one saves no more wins until it's reloaded.

### The mouse, touch and keys

- A click, a drag or a touch on the stage, other than on the crocodile, gives it the focus. So Space and Enter only choose a peg that the keyboard went to.
- A touch begins at the nearest peg, if that's within 0.7 of a sausage. A ringed peg is wound as soon as the finger lands, and any other waits until it lifts.
- A touch that lifts without ever moving more than 10 pixels is a tap. It chooses its peg, or makes the crocodile bite if it landed on him. One that moves further drags the string if it began at the string's end or at a ringed peg, and otherwise does nothing.
- A double click or tap does just what a single one does, if it's on an entry in the programme or on **Next level**, or if it closes a dialog.
- A press is the second half of a double one if it begins within 40 pixels of the first, and within half a second of its lifting. On a slow device, that time runs from when the page has been drawn. A third press counts from when the second lifts. Presses further off, and keys, work at once.

### Windows and colors

- In a window that's at least 660 wide and at most 600 high, the booth is on the left and all else is beside it.
- In one that's at most 700 wide or 600 high, the slate is a panel that **Chalk** opens. What the plan fills and how far off the next mark is stay on the page.
- A finger on the stage never scrolls or zooms the page. So on a touch screen, the stage is always shorter than the window.
- The page keeps its own colors under Chromium's automatic dark theme. If that's forced on while the device is in light mode, Chromium lets no page refuse it, and just the sausages and the stage keep theirs.

## Known limits

- If the saved list of wins is damaged, every win and star is dropped with no notice. The next win starts a new list, and keeps the old text in storage under "progress.unread".
- After a reload, Back can show an encore at the bare address, which would open another level for a friend.
- Some small screens have to scroll. On level 18, **Bite!** is partly below the window at 375 by 667 and 360 by 640, and so is the ledge at 740 by 360. At 640 by 360, the stage and **Bite!** are a screen apart.
- On a phone, words such as "+4 in the coil" can run off the end of the ledge.
- With eight pieces or more, each has only part of a row on the counter, so a 2 and a 5 can look about equally long. Their numbers are right.
- The letter keys do nothing with a keyboard layout that has no Latin letters, such as Russian.
- On a touch screen, the first pull makes no sound. Its note plays along with the second's.

## The code

The program is in site/src. A view's styles have its file's name, and site/style.css has the rest. site/windows.css names the layouts and their window sizes.

| Files | What they have |
|-|-|
| grid, board, winding, bite, orders, serving, tally, level, chalk, round | The rules, with no vars or views |
| acts/, sketch, programme, encore, solver | The levels, drawn as text or made up, and the search for hints |
| game, progress | The state of the game, and the list of wins |
| memory, kept_chalk, stored_winding | What each level remembers, and when |
| shelf | The keys in storage, and what gives up its room to a win |
| controls, hand, shield | The keys, the mouse and touch, and double presses |
| layout, words, sounds | Where things go on the stage, what the butcher says, and the noises |
| app, show, stage and the rest | The views. app also has the claims about the whole page |

Links to encores have been shared, and what they open depends on solver and the rules as well as on encore.

A file's tests have its name and end in .tests. These others are named for their subjects:

| Tests | What they have |
|-|-|
| hints, kept_winding, last_win, full_storage | Hints and stars, coming back, How I won and full storage |
| mouse, touching, windows | The mouse, touch and window sizes |
| visits | The plain model of two tabs |
| playing, samples | Helpers for page tests, and the boards and answers that tests share |

test/ has the Python scripts that read the built page's pixels: animations, colors and rings. They share chromium.py and scenes.py. Stet writes proofs/ and saved/, which records the types that players' browsers hold.

The page uses Stet's look, icons, dialogs, tooltips, shortcuts and list keys. The slate's panel is a plain dialog and not a `dialog.Sheet`, which spans a whole edge and would cover the orders on a phone that's held sideways. It leaves out extra/undo, since a winding is its own history and Unwind should always go back one peg. It leaves out extra/gestures, which is for panning and zooming, since a drag here follows one pointer from peg to peg. It has no toasts, since each message belongs beside the buttons until the next move.
