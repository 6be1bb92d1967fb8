# Reviews

Bugs 2 and 8 are still open, and the other six have been fixed. The owner has settled all of the questions as the page stands.

## 2027-01-09, at 2452169

Three bugs, each seen on the built page in Chromium. None loses saved work or breaks a rule of SPEC.md. Phones were emulated.

### Bugs

**1. One slide from a win, the hint says to take back a push that the win needs.** It happens when three tiles have each taken the next one's place.

- Input: in a fresh browser at 1280 by 800, open `/#figure=03230a494b2319375923b0d4b454e1f7660d`, which is three triangles of area 4, as an apprentice. Press these keys, and then H twice.
  - N, E, Right ×2, Escape, Left ×16, Down ×2
  - N, E, Left, Escape, E ×3, Left ×2, Escape, R ×3, Right ×19, Up ×6
  - N, E ×3, Up, Escape, E, Right, Escape, R, Right ×8, Down ×8
- Right answer: "It has the right shape, so drag it there", one square down. Two tiles lie exactly on parts, the third has the last part's shape, and a push is left. Pressing Down gives "You made T in 5 pushes". README.md says that a hint leaves a tile in another's place if the allowance covers it. Neither of its exceptions applies, since these are the figure's own parts and no tile needs three pushes.
- What it did: it marked a part that another tile already fills, and said "Its last push is one that you can’t spare, so unlean it." Following the hints took eight moves, and pulled a finished tile out.
- How often: in 23 of 3,446 generated wins on first scrambles of kept figures whose two to four tiles all have one area. It never happened in 3,895 on the nine.

**2. On a narrow phone, the number of pushes left is off the screen.**

- Input: at 320 by 568, open the master's ram. Or as a master, open this full board, which allows 24 pushes: `/#figure=0c430070740300740443047478030478084308787c03087c0c4370e0e40370e4744374e4e80374e8784378e8ec0378ec7c5061746368776f726b2ef6e052`
- Right answer: "20 of 20 pushes left" or "24 of 24 pushes left", and every chip, within the window. It's the number that a master has to plan by, and 320 by 568 is one of the ticket's sizes.
- What it did: the row ran off both sides, and the page scrolled sideways, though never far enough left to show the number. The full board shows "of 24 pushes left", with no number at all. The ram's first digit is half cut off, and in a desktop window of that size it's gone, so a fresh puzzle or match reads "0 of 20 pushes left". The full board's first digit is still cut at 360 wide, and it fits at 375.

**3. An apprentice's numbers are printed over each other on a kept figure with thin parts.**

- Input: as an apprentice at 390 by 800, open `/#figure=040352627b1362727b2372827b3382927b46616ecd871b2a`. It's a fan of four triangles, from (5, 2), (6, 2), (7, 11) to (8, 2), (9, 2), (7, 11).
- Right answer: a "4½" that can be read for each part. README.md says that an apprentice's numbers are each inside their own part, and that a kept figure is played just as the nine are.
- What it did: the four numbers crossed the seams and ran together into one smudge.

### For the owner to decide

I tried the gaps that README.md names, and these could hurt a player.

- **Should Start over and New scramble ask first?** Make a push, press Start over, tap Potter and then Apprentice in the gallery, and Undo can't bring the push back. The same goes for New scramble and then a reload.
- **Should a hint respect another way of filling the figure?** Cut a box of 4 by 3 along one diagonal, and as a potter fill it along the other, which wins in 2 pushes. One slide short of that win, the hint asks for that tile to be leaned to another shape, with no word that it's leading elsewhere.
- **Should Undo change the gallery?** Win House, win its match, and press Undo until the first win is back. The gallery's picture is now the older one.
- **Should work be saved again once a full browser has room?** With the storage full, make a push on House, and the page warns that it can't save. Go to the ram, free some room, make a move and reload. The ram's work is all there, and House's push is gone.
- README.md's own question, on a win that takes fewer pushes than a scramble, is still open.

One gap didn't show as README.md describes it. With a tab of the built page from before matches (6f255ae) open beside the new one, a move in the old tab got "Your changes couldn't be saved on this device", and the match kept its allowance.

### What else I tried, and found sound

- 1,750 random keys and drags on five puzzles, at four sizes of window. A separate check of the drawing found every corner on the grid and on the bench, and every area unchanged. Reloading, and turning the screen and back, changed nothing, and the hints then finished each game.
- Hints from 1,200 generated muddles, on the nine and kept figures, with and without spare pushes. All ended in a win. Every four-cornered shape within 12 squares has room on both benches for a notch on a slanted edge.
- Matches on a kept figure and the nine, and in two tabs of different shapes. The buttons beside a finished picture, on a touch screen at eleven sizes, with short names and long.
- Deleting a figure while another tab watched its solution, opening its link again, Back after a link, and storage that was really full.
- Names with joined emoji, quotes, right-to-left text, and control or invisible characters. Figures of twelve tiny tiles, slivers or 9 by 6 slabs. A gallery of 200 kept figures, which opens in under a second.
- Keys while a dialog, a menu or the name field is open, and a finger that's lifted off the bench.

## 2027-01-09, a second look, at 32d7815

Five more bugs, each seen on the built page in Chromium. None breaks a rule of SPEC.md. Phones and fingers were emulated. The code hasn't changed since the review above, so its bugs and questions stand, and the numbers here carry on from its three.

### Bugs

**4. On a phone, a finger in the middle of a small tile takes a pin, so a slide becomes a lean and spends a push.** It happens once the tile has been picked up, as it is after every hint.

- Input: on a touch screen at 800 by 360, open the apprentice's ram in a fresh browser. Tap the ochre triangle on the right shelf, at pixel (596, 141), which is its middle. Then drag from that same pixel to the ram's left horn.
- Right answer: the triangle slides there, with "13 of 13 pushes left". A second tap in place of the drag turns it. README.md and How to play say so, and that both are free.
- What it did: the triangle stayed on its shelf and was leaned into a needle, (20, 4), (22, 2), (12, 14), with "12 of 13 pushes left". A second tap held an edge and didn't turn it.
- Where: also at 320 by 568, however small the touch. With a touch 28 pixels wide it happened at all seven sizes tried, including 390 by 800. At 320 by 568 it affects tiles of the ram, the fish, the swan and the cat. A mouse on the same tiles picks the tile.
- How often: I followed the hints on generated kept figures, many with small or thin tiles, and started every drag in the tile's middle. By touch, 41 of 112 games never finished, most of them going round in circles, as in "drag it there", a lean, "unlean it", "drag it there". With a mouse at the same sizes, all of 127 finished.

**5. After New scramble or Start over, Up and Down open the menu and don't move the tile.**

- Input: at 1280 by 800, choose Start over from the menu, with the mouse or with keys. Press N, Left and Down.
- Right answer: the tile slides one square left and one down, as README.md and How to play say of the arrows.
- What it did: N picked the tile up and Left slid it, but Down opened the menu, with Start over ready for Enter. Up opens it too, also while an edge is held. Escape closes it, and the next Up or Down opens it again, until the player tabs to the bench or clicks it. The menu is the only way to those two commands during a game.

**6. Only looking at a puzzle on the other shape of bench loses where its tiles were set aside, and can empty another tab's Undo.**

- Input, in one tab: at 390 by 800, open the apprentice's ram and press N and Up ×2. Turn the screen to 800 by 390. In the gallery, tap Potter and then Apprentice. Turn the screen back.
- Input, in two: at 1280 by 800, press N, E, Right and Escape, which spends a push. Choose Start over, and drag that tile four squares right and two down. In a second window of 600 by 800, choose the fox and then the ram, and touch no tile. In the first, press Undo twice.
- Right answer: the tile is where the player left it, and the two Undos give "12 of 13 pushes left", as they do if both windows are wide. README.md says that a tile "comes back if the screen turns again before the next move", and that what ends Undo is "a move in another tab". Nobody made a move.
- What it did: the tile went back to where it was dealt, and in the one tab a reload didn't restore it. In two, it jumped there in the first window, and Undo did nothing, so the push that Start over had cleared was gone. Leans, turns and tiles inside the figure aren't affected.

**7. On the nine, a hint says that a push can't be spared when it's part of a win.** It happens when a tile has the shape of its mirror image's part, and isn't yet lying exactly there. Unlike bug 1, this takes only a swap of two tiles.

- Input: in a fresh browser at 1280 by 800, open the master's fox. Press N, E ×3, Right, Escape, E, Left ×2, Escape and H.
- Right answer: "It has the right shape, so drag it there", to the right ear. Left ×5 and Up ×2 give "That fits", and the hints then leave it alone. The swap takes two pushes for each ear, so it's neither of the things that README.md says hints take apart.
- What it did: it said "Its last push is one that you can’t spare, so unlean it." It said the same with the other six tiles in, and both ears one square above their swapped places. There, sliding each down gave "You made the fox in 16 pushes", while the hints took back two pushes and leaned both ears again. The master's ram does it too, after N ×4, E ×2, Left, Escape, E ×3, Right, Escape and H.

**8. In a small window that's wider than it's tall, the line below the bench is cut off at both ends.**

- Input: open the ram at 568 by 320, which is the ticket's smallest phone on its side, or at 500 by 450.
- Right answer: "Lean the tiles until they fill the ram’s head" and the line under it, both readable.
- What it did: at 568 by 320, the top of the first line was hidden behind the bench, and the last lines were below the window, with part of every button. At 500 by 450, the master's read only "ram’s head". Scrolling brings the bottom into view, but not the top. It fits at 640 by 360.

### For the owner to decide

- **Should Undo reach further back than 200 steps?** README.md lists what stops Undo from covering Start over, and leaves this out. Each arrow key is a step, and a game of the fox by keys takes nearly 200. Make a push, press Start over, and slide a tile by 200 key presses, and the push can't be brought back.
- **Should a hint look three pushes ahead, or at least not say "can’t spare"?** README.md names this gap. As an apprentice at 1280 by 800, open `/#figure=020322540423e2c3805417d197cf`, and press the keys below. A push is left and Up would win, but H says to unlean the finished tile, because its push can't be spared.
  - N, E, Left, Escape, E ×3, Left ×2, Escape, E ×2, Left ×2, Escape, R ×3, Right ×18, Up ×2
  - N, E ×3, Down ×2, Escape, R, Left ×17, Up ×2

### What else I tried, and found sound

- Which tiles are marked as fitting, against a separate sum of areas, for 24,000 tiles in the games of bug 4. In each finished picture, the stripes lay within their own tiles.
- 10,800 deals of the nine from new seeds, at every level and on both benches. No tile was piled on another.
- A browser that blocks storage altogether. The nine can be played, the page warns that it can't save, and a cut stays on the board.
- Back to a page that the browser had put to sleep, after another tab's moves, on the ram and on a kept figure. It showed the newer work, and its Undo couldn't erase that.
- A link that arrives while "Delete" is asking, where a second tap on "Delete" would land, "Cut a copy" over an open board, and "Copy link" with no clipboard.
- A name that's typed with a Japanese input method or edited in the middle, Caps Lock, a held arrow key, and keys after the button that had the focus has gone.
- The cutting board's words and buttons at sixteen sizes of window.
