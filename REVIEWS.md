# Reviews

## 2027-01-09, at 2452169

Three bugs, each seen on the built page in Chromium. None loses saved work or breaks a rule of SPEC.md. Phones were emulated.

### Bugs

**1. One slide from a win, the hint says to take back a push that the win needs.** It happens when three tiles have each taken the next one's place.

- Input: in a fresh browser at 1280 by 800, open `/#figure=03230a494b2319375923b0d4b454e1f7660d`, which is three triangles of area 4, as an apprentice. Press these keys, and then H twice.
  - N, E, Right ×2, Escape, Left ×16, Down ×2
  - N, E, Left, Escape, E ×3, Left ×2, Escape, R ×3, Right ×19, Up ×6
  - N, E ×3, Up, Escape, E, Right, Escape, R, Right ×8, Down ×8
- Right answer: "It has the right shape, so drag it there", one square down. Two tiles lie exactly on parts, the third has the last part's shape, and a push is left. Pressing Down gives "You made T in 5 pushes". README.md says that a hint leaves a tile in another's place if the allowance covers it. Neither of its exceptions applies, since these are the figure's own parts and no tile needs three pushes.
- What it did: it marked a part that another tile already fills, and said "Its last push is one that you can’t spare, so unlean it." Following the hints took eight moves, and pulled a finished tile out.
- How often: in 23 of 3,446 generated wins on first scrambles of kept figures whose two to four tiles all have one area. It never happened in 3,895 on the nine.

**2. On a narrow phone, the number of pushes left is off the screen.**

- Input: at 320 by 568, open the master's ram. Or as a master, open this full board, which allows 24 pushes: `/#figure=0c430070740300740443047478030478084308787c03087c0c4370e0e40370e4744374e4e80374e8784378e8ec0378ec7c5061746368776f726b2ef6e052`
- Right answer: "20 of 20 pushes left" or "24 of 24 pushes left", and every chip, within the window. It's the number that a master has to plan by, and 320 by 568 is one of the ticket's sizes.
- What it did: the row ran off both sides, and the page scrolled sideways, though never far enough left to show the number. The full board shows "of 24 pushes left", with no number at all. The ram's first digit is half cut off, and in a desktop window of that size it's gone, so a fresh puzzle or match reads "0 of 20 pushes left". The full board's first digit is still cut at 360 wide, and it fits at 375.

**3. An apprentice's numbers are printed over each other on a kept figure with thin parts.**

- Input: as an apprentice at 390 by 800, open `/#figure=040352627b1362727b2372827b3382927b46616ecd871b2a`. It's a fan of four triangles, from (5, 2), (6, 2), (7, 11) to (8, 2), (9, 2), (7, 11).
- Right answer: a "4½" that can be read for each part. README.md says that an apprentice's numbers are each inside their own part, and that a kept figure is played just as the nine are.
- What it did: the four numbers crossed the seams and ran together into one smudge.

### For the owner to decide

I tried the gaps that README.md names, and these could hurt a player.

- **Should Start over and New scramble ask first?** Make a push, press Start over, tap Potter and then Apprentice in the gallery, and Undo can't bring the push back. The same goes for New scramble and then a reload.
- **Should a hint respect another way of filling the figure?** Cut a box of 4 by 3 along one diagonal, and as a potter fill it along the other, which wins in 2 pushes. One slide short of that win, the hint asks for that tile to be leaned to another shape, with no word that it's leading elsewhere.
- **Should Undo change the gallery?** Win House, win its match, and press Undo until the first win is back. The gallery's picture is now the older one.
- **Should work be saved again once a full browser has room?** With the storage full, make a push on House, and the page warns that it can't save. Go to the ram, free some room, make a move and reload. The ram's work is all there, and House's push is gone.
- README.md's own question, on a win that takes fewer pushes than a scramble, is still open.

One gap didn't show as README.md describes it. With a tab of the built page from before matches (6f255ae) open beside the new one, a move in the old tab got "Your changes couldn't be saved on this device", and the match kept its allowance.

### What else I tried, and found sound

- 1,750 random keys and drags on five puzzles, at four sizes of window. A separate check of the drawing found every corner on the grid and on the bench, and every area unchanged. Reloading, and turning the screen and back, changed nothing, and the hints then finished each game.
- Hints from 1,200 generated muddles, on the nine and kept figures, with and without spare pushes. All ended in a win. Every four-cornered shape within 12 squares has room on both benches for a notch on a slanted edge.
- Matches on a kept figure and the nine, and in two tabs of different shapes. The buttons beside a finished picture, on a touch screen at eleven sizes, with short names and long.
- Deleting a figure while another tab watched its solution, opening its link again, Back after a link, and storage that was really full.
- Names with joined emoji, quotes, right-to-left text, and control or invisible characters. Figures of twelve tiny tiles, slivers or 9 by 6 slabs. A gallery of 200 kept figures, which opens in under a second.
- Keys while a dialog, a menu or the name field is open, and a finger that's lifted off the bench.
