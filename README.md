# One Bite of the Sausages

A puzzle in a Punch and Judy booth. Wind a string of sausages round the pegs, so that the crocodile's one straight bite leaves exactly the pieces that your customers ordered.

Click a ringed peg, or drag the string to it. The string will break wherever it crosses the red line, and the ledge under the stage shows the pieces so far, and who'd take each. You can chalk a plan on the slate first. When the pieces match the orders, press **Bite!** A miss costs nothing. **Hint** starts from your own winding, and a level that's solved without one earns a star. On a level that you've won, **How I won** winds it again for you. **How to play** lists the keys.

There are 18 levels, and then as many made-up encores as you like, each with a link to share. Wins and their windings, stars, hints, chalk and half-finished windings are saved in the browser.

The page is HTML and SVG, written in Stet. Stet's pages are experimental, and this one has only been tried in Chromium. It needs Node 22.15 or later to build.

    stet run --watch    # serves it at http://127.0.0.1:8080
    stet test           # runs the tests, some of them in Chromium
    stet test --scripts # also checks the page's pixels, which needs Python 3.10
    stet prove          # proves the claims
    stet release        # writes the site to site/dist

## The rules

The brief is in SPEC.md. It leaves these open, and the owner or the page has decided them so.

- The holes make a grid of triangles whose sides are one sausage long, and the bite line runs along a row that has no pegs. So the string can only cross the line at a joint.
- The string runs straight from a peg to the next one along the grid. It may cross itself, but uses no peg twice.
- The string needn't all be wound. What's left hangs in a coil, and stays on the last piece.
- An order has a length, and may ask for only one flavor, for none of one, or for an exact number of one. A level is won when every order is filled and no piece is left over.
- Earlier pieces come first. A piece goes unsold only if it can't be sold together with all the sold pieces nearer the hook. That fills as many orders as any other way would.
- Each piece on the ledge shows who'd take it if he bit now, and that order's ticket shows that it has a piece. One that nobody would take is flagged as unwanted, unless it's the last.
- The counter draws every piece at the scale of a win on that level. A piece that's too long for its row shrinks alone.
- A hint counts against its level until that level is next won, through reloads, other levels, closing the page, misses and **Start over**. It counts in every tab, even one that was already open on that level. "Level" includes an encore.
- A visit begins on a reload, or on going to another level. Once a level is won, a later visit starts clean and can earn the star. A visit that asked for a hint, began with one, or made or showed a hinted win stays hinted, so **See my winding** and a second bite earn none. A star that's held is never lost.
- Each level keeps its own winding, as it was after the last move. On the player's return it's on the pegs, unbitten, with the usual patter and no hint arrow, and **Unwind** goes back through it. A miss keeps it, and **Start over** empties it.
- A win clears the winding, though **See my winding** still shows it. If the player then moves the string, that winding is kept, and so is the visit's hint, if it had one. That hint counts against the level again, in every tab.
- With two tabs on one level, the latest move is the one that's kept. A hint, a miss and a refused pull aren't moves. A string never moves because of another tab, and tabs on different levels never erase each other's windings or hints.
- If a kept winding can't be wound on its level, that level starts at the hook. Its hint, the other windings, and all wins and stars stay.
- The programme lists each won encore with its tick or star, along with the first unsolved one, in numerical order.
- A double click or double tap on an entry in the programme does just what a single one does. So does one on **Next level**, or one that closes a dialog. A press is the second half of one if it begins within half a second of the first lifting, and within 40 pixels of it. On a slow device, the half second runs from when the page has been drawn. A third press counts from when the second lifts. Presses further off, and keys, work at once.
- A click, a drag or a touch on the stage gives it the focus, so Space and Enter only choose a peg that the keyboard went to.
- A touch that lifts without ever moving more than 10 pixels is a tap. It chooses the peg that it landed at, or makes the crocodile bite if it landed on him. A touch that moves further drags the string if it began at the string's end or at a ringed peg, and otherwise leaves the string alone. A touch begins at the nearest peg, if that's within 0.7 of a sausage. A ringed peg is wound as soon as the finger lands, and any other waits until it lifts.
- A finger on the stage never scrolls or zooms the page. So on a touch screen, the stage is always shorter than the window.
- The page keeps its own colors under Chromium's automatic dark theme. If that's forced on while the device is in light mode, Chromium lets no page refuse it, and just the sausages and the stage keep theirs.
- An encore's link always opens the same level. That depends on solver.stet and the rules, as well as on encore.stet.
- If the browser's storage is full, the game goes on. Every win that can't be saved says so while its applause is showing, whatever was dismissed before. The win is saved with that tab's next one that fits, along with whatever other tabs have saved, and is lost if the page is reloaded first. If another tab has meanwhile saved something that this version can't keep, this one saves no more until it's reloaded.
- **With storage full, a winding or a hint that doesn't fit lasts only in its tab, until a reload.** No notice says so. After the reload the level has whatever last fitted, so such a hint no longer counts.
- A win comes first. If it only fits without some chalk, half-finished windings, hints or other levels' remembered windings, they give up their room, in that order, and count as not having fitted. So if a winding or a hint has to go, all chalk has gone. A win clears its own level's chalk, winding and hint even if it can't be saved.
- In a window that's wider than it's high, at least 660 wide and at most 600 high, the booth is on the left and all else is beside it.

### How I won

- Each level remembers the winding of its latest win, from any tab. Only another win changes that, though it may be the last thing to give up its room to a win. Another tab's shows from the next visit.
- **How I won** puts that winding on the pegs, unbitten. It's a move, so it replaces the winding that was there, the level keeps it, and **Unwind** goes back through it. The chalk stays.
- The button is disabled from the start of a bite until the string is tied up again, and while that very winding is on the pegs. After a first win it appears with the applause.
- If that win was hinted, its winding is one that was kept from a hinted visit. Showing it makes this visit hinted, and the hint counts against the level again, even after **Start over**. A visit that doesn't press the button can still earn the star.
- There's no button on a level that the programme doesn't show as won, or that was only won before windings were remembered. Nor is there if what's remembered is damaged, or doesn't win that level, and nothing else is lost then.
- A win's winding that doesn't fit in storage lasts in its tab until a reload, with no notice. Nothing gives up its room to it. After the reload the level has the last one that fitted, unless that had to make room for a win. A level's old one gives up its room to that level's own win before any hint or winding does.

### Chalk

- Any joint between two sausages can be chalked, and rubbed out. Joint 3 follows the third sausage from the hook. **Wipe chalk** removes every mark.
- The marks part the whole string into planned pieces, which are handed out and flagged as the ledge's are. With no marks there's no plan.
- A mark is *ahead* until the string is wound as far as its joint. Then it's *met* if the string would break there, and otherwise *missed*. Met and missed marks show on the stage until he snaps. The page says how many more sausages reach the first mark that's ahead.
- Chalk never stops a pull or a bite, and hints ignore it. **Unwind**, **Start over** and a miss leave it. It can't be changed from the start of a bite until the string is tied up again.
- Chalk is no hint, and costs no star. Changing it in a hinted visit keeps that hint, as a move does. It leaves the butcher's remark and a hint's arrow as they are.
- Each level keeps its chalk, even with the string at the hook. A win clears it, though **See my winding** still shows it.
- With two tabs on one level, the latest change to the chalk is kept, and wiping it is a change. Chalking never replaces a kept winding, and no tab's marks change because of another tab.
- A move never replaces kept chalk. The first move after a win keeps that tab's marks again, unless another tab has changed the chalk since, even if it then won too. A win alone is no change. A move in any other tab doesn't bring cleared chalk back.
- If kept chalk is damaged, or names a joint that the string hasn't got, that level opens with none, and nothing else is lost.
- With storage full, chalk lasts in its tab until a reload, with no notice.
- In a window that's at most 700 wide or 600 high, the slate is a panel that **Chalk** opens. What the plan fills and how far off the next mark is stay on the page.

### What must always hold

- While storage works, no win earns a star if its level was hinted since it was last won, or if its winding was kept from a hinted visit.
- A winding that comes back is one that the player made on that level, and is lawful, whatever storage holds.
- **How I won** only ever shows a winding with which the player won that level, and biting it wins again.
- Choosing a level never changes any level's winding, hint or chalk.
- A finger only takes a peg off by a tap, or by a drag that began at the string's end or at a ringed peg.
- An earlier version's saves open as before, and every link opens the same level.
- Saving a winding, a hint or chalk never costs a win or a star.
- The customers shown on the ledge are just those that the bite then serves, with the same pieces.
- Chalk never changes the string or what a bite does.
- What the page says of a plan never gives away whether it can be wound.

## What's proved

These hold for every board, string and list of orders. They're about the game's rules and what it asks to have saved. What the page draws, and what the browser gives back, are only tested.

### The string and the bite

- **The pegs** (board.stet) stand in holes, and none is on the bite line.
- **A winding** (winding.stet) is always lawful. That is, it starts at the hook, ends at a peg, bends only at pegs and uses none twice. No sausage is stretched or lies along the line, and every joint is over a hole.
- **A pull** (winding.stet, round.stet) succeeds just when it's to a free peg that's in line, with no peg in the way and enough sausages in the coil. It then lays one straight strand. A refused pull leaves the string alone, and its reason is true, down to the number of sausages that it needed.
- **The moves** (round.stet). Choosing a peg, dragging over it and pulling toward it each make any pull that's allowed. Dragging over a peg or pulling in a direction moves the string by at most one peg. **Unwind** goes back just one, and **Start over** goes back to the hook. No move changes the string from the start of a bite until it's tied up again.
- **Taking hold** (round.stet). The string can be taken hold of just at its end and at the pegs that it can reach, and choosing one of those takes no peg off. Telling a tap from a drag, and which peg a finger is at, are only tested.
- **The bite** (bite.stet) breaks the string at every joint that crosses the line, and nowhere else. No piece lies on both sides. The pieces together contain every sausage, in its original order.
- **The orders** (orders.stet, serving.stet) are only given pieces of the right length and contents, and no piece fills two. No other way of handing out the pieces would fill more. A piece only goes unsold if it can't be sold together with all the sold pieces before it. A bite wins just when every order can be filled with nothing left over.
- **Who gets what** (tally.stet, round.stet) is the same after the bite as was foretold before it. An order is only said to have a piece if some piece names its customer.
- **Every level has a known winding** (level.stet) that wins it. That's checked whenever a level is made, and the proof is that none can be made without the check.

### Chalk

- **Chalk** (round.stet) only ever marks a joint between two sausages. Until the bite, pressing a joint changes just that mark, and wiping removes them all. Neither changes the string or counts as a hint. Nothing else changes the marks during a visit, and they never change what a bite does.
- **A plan** (chalk.stet, round.stet) parts the whole string at every mark and nowhere else, and its pieces are handed out as a bite's are. It's the same wherever the pegs are, so it can't give away whether it can be wound.
- **A mark** (chalk.stet) is ahead until the string reaches it, and then met just when the bite would break there. The distance that's given is to the first mark that's ahead.

### Hints, wins and stars

- **A hint** (round.stet, game.stet, app.stet) counts for the rest of the visit, and one that's asked for is always sent to be saved. A visit begins hinted if its level is remembered as hinted. After that, only **Hint**, showing a hinted win or a bite can make it so. That a bite does so just for another tab's hint is only tested. The page only asks to forget a hint when it saves a win.
- **The search for hints** (solver.stet, app.stet) says to bite just when the winding that it's given wins. It's only used for a hint that counts, or to make an encore. That the player gets the right hint is only tested.
- **A win is recorded** (progress.stet, game.stet, app.stet) only for a winning bite, and under the level that's being played. It adds a star just when the visit wasn't hinted. It takes no win or star off the list that it's added to, and gives none to another level. Merging two such lists keeps every win and star, and adds none.
- **Storage** (app.stet, memory.stet) is only written by the code that saves wins, the sound's switch, and each level's windings, hint and chalk. A winding, a hint or chalk is never written over the wins.
- **Going to a level** (game.stet) writes nothing to storage. That the press which chose it does nothing else is only tested.
- **The list of encores** (progress.stet) has every won encore and the one to play next, once each and in numerical order, and no others. That the next is the first unsolved one is only tested.

### Coming back to a level

These hold whatever was stored.

- **A kept winding** (round.stet, winding.stet) comes back lawful, unbitten and with the usual patter. It's either at the hook, or round exactly the pegs that were stored for this level. If it was kept from a hinted visit, the new visit is hinted.
- **Kept chalk** (round.stet), once it's been read, comes back whole if the string has every joint that it names, and otherwise not at all.
- **How I won** (round.stet, memory.stet, app.stet) only puts up a lawful winding that wins this level. That's the visit's own latest win, or else goes round exactly the pegs that were stored for this level. Showing it counts as a hint just when that win was hinted. It leaves the chalk, and does nothing during a bite or while that winding is on the pegs. Only a winning bite changes which winding it shows during a visit, or sends a new one to be remembered.

### Where the proofs stop

- **At the screen.** No claim says which move a click, a touch or a key makes, so none stops a stray one from changing the string. Nor does any cover the words and pictures, such as the customers on the ledge and the ticks on the tickets. A view could show a level's answer without counting a hint, though none does.
- **At storage.** It's only tested that every win, move and change to the chalk gets saved, that nothing false is saved with it, and that it comes back. So it isn't proved that wins and stars survive a reload or a second tab, or that a hint costs the star across them. Nor is it proved that a visit only begins on a reload or a change of level.
- **At edited saves.** A lawful winding that someone writes into storage by hand, under its level's name, can't be told from one that the player made. The same goes for a winning one on a won level, and for whether it was hinted.
- **At code that hangs or panics.** Only a pull is proved always to end, and only it and winding kept pegs again are proved never to panic. So the rest assumes, for one thing, that the level gets made.
- The proofs take `Spot.is_hole` as the meaning of a hole. A test draws it out.
- That only a winning bite is saved relies on Stet's experimental model of a page.

## What's only tested

- That an encore's link opens the level that it always has. The tests fix the title, pegs, hook, string and orders of encores 1 to 400 and 999900 to 999999, and read the last of those back from the page.
- That all 18 levels pass their check, and can be won on the page. Each has just one solution, if you stop at the peg that completes it, as trying every winding shows. For encores, that's tested on a sample of numbers, as are the facts that every winding that wins cuts the same pieces, and that making one up ever finishes.
- That the hints' search misses no solution. It's compared with one that tries every winding, on all 18 boards, on a sample of encores, and on levels that are made from random windings.
- That following the hints leads to a win, and that none leads to a dead end or goes further back than it must.
- The two refusals that only a key can get: that there's no peg that way, or that it's already wound.
- That a lawful winding does come back, and that hints, windings, chalk and stars follow the rules through reloads, other levels and two tabs. A plain model checks that on random runs of steps.
- That a win's winding does come back, that it's the latest from any tab, that showing it is kept as a move, and when the button is there and enabled. The same model checks the button and its stars.
- That hints ignore chalk, which pieces are flagged as unwanted, and the size of the pieces on the counter.
- Which level the game picks up at, which encore is the first unsolved, that an existing save keeps its meaning, and what happens when storage is full or damaged, or two tabs save, or both. That includes the applause's warning, and giving up room to a win, which is tried against Chromium's real quota.
- All else that the page shows and does: the drawing, the ledge, the slate, the tickets, the count, clicks, double presses, drags, touch, keys, the focus, addresses and small windows.
- That the rings and the open jaws show while the page animates, and that its colors last under the automatic dark theme. The scripts in test/ read Chromium's pixels, from the start of a level to its applause.

The sounds are played in the tests, but nothing checks how they sound. Each animation is checked at one moment, and not as it moves.

## The code

It's all in site/src, where a file's tests and styles have its name.

| Files | What they have |
|-|-|
| grid, board, winding, bite, orders, serving, tally, level, chalk, round, draft | The rules, with no vars or views |
| acts/, sketch, programme, encore, solver | The levels, drawn as text or made up, and the search for hints |
| game, progress, memory, controls, shield, sounds | The state, what's saved, the keys, double presses and the noises |
| layout, words | Where things go on the stage, and what the butcher says |
| app, show, stage and the rest | The views |

The page uses Stet's look, icons, dialogs, tooltips, shortcuts and list keys. The slate's panel is a plain dialog and not a `dialog.Sheet`, which spans a whole edge and would cover the orders on a phone that's held sideways. It leaves out extra/undo, since a winding is its own history and Unwind should always go back one peg. It leaves out extra/gestures, which is for panning and zooming, since a drag here follows one pointer from peg to peg. It has no toasts, since each message belongs beside the buttons until the next move.
