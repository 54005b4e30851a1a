# Reviews

## 2027-01-09, of commit 1d64526

I played the built page in Chromium, with a mouse, touch and the keys.

- All 18 levels and 1,500 encores were checked against a solver written apart from the page's. Each has one solution. The pieces, buyers and flags were right on a random winding of each, and the hints led from there to a winning one. No encore or hint took much over a tenth of a second.
- I also tried double clicks, keys under dialogs, a drag that ends off the stage, Back, odd addresses, two tabs, storage that's blocked, damaged or full (with 3,000 remembered windings), dark mode and 14 window sizes.

I found no wrong cut or count, and no way to a star that README.md rules out.

### Bugs

**1. A double click or double tap on a level in the programme can erase that level's kept winding.**

- Input: on a touch screen of 390 by 800, open level 5. Wind "Peg 1 below the line, hole 4", "Peg 1 above the line, hole 5", "Peg 1 above the line, hole 4" and "Peg 1 below the line, hole 5". Go to level 1, open Programme, and double-tap the word "Fair" in "5 Fair Shares", at (90, 332).
- Right answer: level 5 opens with its four pegs wound, as it does after one tap. README.md says that a level's winding is on the pegs on the player's return, and the player made no move.
- What it did: level 5 opens with the string at the hook, and says nothing. The winding is gone from storage, so neither Unwind nor a reload brings it back.
- With a mouse at 1280 by 800, level 4 loses "Peg 2 above the line, hole 4", "Peg 1 below the line, hole 5" and "Peg 1 below the line, hole 6" to a double click on the 4 of "4 One of Each", at (251, 402).
- It depends on where the entry is pressed. Over five window sizes, I saw levels 2 to 6 lose some or all of their pegs. A double click on Next level, See my winding or Tie them up did no harm.

**2. Cleared chalk comes back, though another tab has changed the chalk since.** This one is slight.

- Input: open level 1 in two tabs. In the first, chalk joint 3 and win. In the second, chalk joint 5 and win. In the first, press See my winding and Unwind, and reload.
- Right answer: no chalk. README.md says that the first move after a win keeps that tab's marks "unless another tab has changed the chalk since".
- What it did: joint 3 is chalked.

### For the owner to decide

README.md allows these or doesn't mention them. I saw each one.

- **One press of How I won can cost the star, and only How to play says so.** Win with a hint, reload, press How I won and then Start over, reload, and solve it by hand. There's no star until a further win on a later visit. This is README.md's first open question.
- **With storage full, a win can erase another level's How I won, with no notice.** Win level 1, fill storage, win level 2 and reload. Level 1 has its star but no button. This is the second open question.
- **A win that can't be saved also loses its winding.** Wind level 1's answer, have storage refuse all writes, bite and reload. The applause warned, but the player now has neither the win nor the winding that was stored before the bite.
- **With storage full, a reload forgets a hint,** so the next win earns a star.
- **A damaged list of wins is dropped with no notice.** Cut the last three characters off "progress" in storage. Every win and star is gone, and the next win starts a new list. The old text is kept under "progress.unread", which the page never mentions.
- **With eight pieces, the counter draws a 2, a 4 and a 5 about equally long,** since each shrinks alone to fit half a row. Their numbers are right. On level 18, cut after joints 4, 8, 12, 16, 21, 23 and 25.
- **Back can show an encore without its link.** With levels 1 to 17 won, open the bare address, win level 18, press Next level, reload and go Back. It's still encore 1, and not level 18, but at the bare address, which would open another level for a friend.
- **Some small screens still scroll.** At 375 by 667 and 360 by 640, level 18's Bite! is partly below the window. At 740 by 360, so are the ledge's last 8 pixels. At 640 by 360, the stage and Bite! are a screen apart.

## 2027-01-09, a second look, of commit b0d05da

The code hasn't changed since the review above, so I looked where that one didn't. I used the released page in headless Chromium 156, with emulated touch, and left its animations running.

- Every encore, from 1 to 999999, gets made with no panic or hang, and has four to six orders. That ran as native code, and not in the browser.
- I made about 2,400 random clicks, drags, keys, hints, bites and trips to another level. All 132 times that I then reloaded, the stage, the ledge, the tickets and the slate came back the same.
- At the ticket's three phone sizes, the stage, the ledge, the orders and the buttons stay in sight at each step of the answers to all 18 levels and 12 encores.
- I also tried Back from another page (also in the middle of a bite), a frozen tab, taps outside dialogs, double taps on Chalk, Done and Close, taps on a hint's arrow and beside the crocodile, pinching, the focus when a button is disabled, forced colors, and dialogs in windows down to 320 by 200.

I found no wrong answer, and no lost win or star.

### Bug

**On a phone, the "ringed" pegs have no ring.**

- Input: open level 1 at 390 by 800, with reduced motion off, and wait a second.
- Right answer: the two pegs that the string can reach have rings, as in a wide window. The butcher's first words are "Click a ringed peg", and How to play, README.md and one of his refusals all name them that way.
- What it did: neither has a ring, only a blue knob with its number. So the game can be played, but its first instruction names something that isn't there. The hook, inside its coil, is the only peg with anything round it.
- It's the same on other levels, at 360 by 640, at 667 by 375, and with a mouse at 560 by 800. The rings show at 561 by 800, 800 by 380 and 1280 by 800.
- To see it, take the picture while the page is animating, as by DevTools' `Page.captureScreenshot`. The rings do show in `tab.screenshot`, with reduced motion, and with Chromium's `--disable-threaded-animation`, so another browser may draw them. In those same three cases the waiting crocodile's jaws are open, and otherwise they're shut, in a wide window too.

### For the owner to decide

I saw each of these.

- **A swipe that's meant to scroll can erase a whole winding.** At 375 by 667, wind all twelve pegs of level 18's answer. Bite! is partly below the window, so swipe up from the bare board at (104, 454), 20 pixels under the hook. The string goes back to the hook, and neither Unwind nor a reload brings it back. README.md says that a finger on the stage never scrolls, and that no claim stops a stray touch.
- **Chromium's automatic dark theme turns black pudding pale pink** on the tickets and the ledge, with its spots all but gone, while it stays black on the stage. On level 15 it then looks much like pork. This is the browser's setting that darkens light pages, and not the system's dark mode.
- **The letter keys do nothing with a Russian keyboard layout.** I tried the keys for E, X, H and B.
- **On a touch screen, the first pull makes no sound.** Its note plays along with the second pull's.
- **"+4 in the coil" can run off the ledge,** where its end is dark on dark. At 667 by 375, wind the first nine pegs of level 17's answer. The number can still be read.
