# Lean the Clay

A puzzle of clay tiles that lean like a deck of cards. Hold one edge of a tile still and slide the rest along it, and a square becomes a long diamond, or a blunt triangle a horn. Lean, turn and slide the tiles until they fill a ram's head, one of eight other figures, or one that you or a friend have cut. The finished picture goes into your gallery, with its stripes showing how each tile was pushed.

It's a page of HTML and SVG, written in Stet. Stet's pages are experimental, and this one has only been tried in Chromium.

    stet run --watch    # serves it at http://127.0.0.1:8080, with Node 22.15 or later
    stet test           # runs the tests, some of them in Chromium
    stet prove          # proves the claims
    stet release        # writes the site to site/dist

## Playing

| To | With a pointer | With keys |
|-|-|-|
| Pick up a tile | Tap it | N |
| Slide it | Drag it | The arrows |
| Turn it | Tap it again | R, or Shift+R |
| Lean it | Tap a pin to hold that edge, and then drag | E, the arrows, and Escape to let go |
| Take back its last push | Unlean | U |

An apprentice sees the figure's seams and each part's area, and has three spare pushes. A potter sees only the outline, and has two. A master's tiles need up to two pushes each, with none to spare. A hint shows where a tile belongs, and a second one shows how to get it there. The menu can play the whole solution. Tab reaches the menu, and once its command is done, the keys work on the bench again.

The brief left these open:

- A lean costs one push however far it goes. More leaning on the edge that a tile last leaned on is the same push, and leaning it right back returns that push. Slides, turns and hints are free.
- A press whose middle is inside the picked-up tile takes that tile, however wide the finger, and pins are taken from outside it. A finger that lands between the tile and a pin's head, within a fifth of a square, takes the tile too.
- Turns are quarter turns, and a tile can't be flipped over.
- No tile stretches past 12 squares in width or height. A lean doesn't stop at the edge of the bench, so the tile may go partly out of sight, and is slid back on when it's let go. If even one notch on an edge would stretch it too far, that pin is dimmed, and the coach says why.
- A hint's dashes always lie on the bench. If a tile has no room for its lean, the hint first marks the shortest slide that makes room, or a turn if no slide would. A lean that's too long for the bench either way round is hinted in parts, which count as one push.
- A hint allows for any tile going to any of the figure's own parts. It takes back no push while the pushes left can finish those parts, with two more at most for each tile as it now is. The one exception is a push that left a tile with no part's shape, when it had one before. Among such ways, it keeps as many finished tiles in place as it can, and otherwise prefers each tile's own part.
- More leaning on a tile's last edge isn't one of those two pushes. But a way that leans back past where that push began, and then needs two more, is only hinted if there's no other. With keys that lean stops halfway, where the hint could otherwise lead the tile back again.
- When pushes have to be taken back, a hint starts with the worst waste, and comes to finished tiles last.
- Hints look no further than that. So they take apart any other way of filling the figure, and a way in which a tile needs three more pushes, though either might have won.
- The solution makes only moves that a player can. It slides a tile aside where a lean or a turn needs the room.
- Each of an apprentice's numbers has its middle in its own part, and is clear of the other numbers, the eyes and the other painted marks. A seam or the outline breaks off where it would pass through one. On a kept figure a number may be moved, or made smaller, down to two thirds of its usual height. If there's still no room found for it, it's left out, though no figure that's been tested has come to that.
- Any arrangement that fills the figure wins, and not just the one that was scrambled.
- The browser keeps your work on each figure at each level. Start over and New scramble don't ask first, since Undo covers them. But it goes back 200 steps at most, and not past a reload, a change of figure or level, or a move in another tab, and the work that they cleared is then gone. A tab that missed another's work on its puzzle drops its own next move, and shows the newer work.
- Opening, choosing or reloading a puzzle isn't a move. On either bench and in any tab, it leaves that puzzle's saved work as it was, and every other tab's Undo.
- Work that a full browser couldn't save is lost on leaving its puzzle. It may still show if you come back before a reload, but only another move saves it.
- The gallery keeps the latest finished picture for each figure and level, and shows the one at the highest level.
- A window that's wider than it's tall has the shelves beside the figure, and any other has them below. When the screen turns, a tile whose place is off the new bench goes to its shelf, and comes back if the screen turns again before the next move.
- The buttons beside a finished picture appear after a second and a half, so that the winning tap can't press one.

## Matching your score

"Match your score", beside a finished picture, deals a new scramble of the same figure at the same level. That puzzle is a match, and its allowance is the number of pushes that the win took. In all else it's an ordinary puzzle.

- If the win took fewer pushes than it takes to reverse the new scramble, the match allows just enough to reverse it.
- The line below the bench says "Match your score" where it would say "Lean the tiles until they fill" the figure.
- A match is your saved work for that figure and level. It keeps its tiles and its allowance after a reload, a visit to another figure or level, or a turn of the screen, and in every tab.
- Start over keeps its allowance. "New scramble" and "Scramble again" go back to the level's usual one. Undo takes the button back, and Redo returns to the same match.
- Winning a match is like any other win, and the button is offered again for the new score.
- A tab that's still running a version of the page from before matches gives one the usual allowance. If that tab saves, the match keeps its tiles but becomes an ordinary puzzle.

## Cutting a figure of your own

"Cut a figure", in the gallery, opens a board of 14 by 12 squares. Each card in the gallery has a menu, with "Cut a copy", and for a kept figure "Copy link" and "Delete".

| To | With a pointer | With keys |
|-|-|-|
| Pick a clay | Tap it | C |
| Cut a tile | Tap its three or four corners in order, either way round, and the first again | The arrows move a ring, and Enter or Space taps there |
| Drop an unfinished tile | Undo | Escape |
| Remove a tile | Remove, and tap it | N, and Delete |

- A tile is refused, with the reason, if it has a dent, crosses itself, has three corners in a line, doesn't fit within 9 by 6 squares or 6 by 9, overlaps another, or would be the thirteenth. Tiles may touch, lie apart or enclose a hole.
- An unfinished cut survives leaving the board, and a reload.
- "Keep it" needs two tiles, one that can be leaned, and a name of 1 to 24 characters, which is trimmed and otherwise shown as typed. It clears the board, adds the figure to the end of the gallery, and opens it.
- Two figures are the same if their names, tiles and clays are, in whatever order they were cut. Keeping one again opens the one that's there, with its work.
- A kept figure never changes. "Cut a copy" starts the board from any figure's tiles, and asks first if that would replace an unfinished cut.
- Deleting a kept figure asks first, and removes its work and pictures. Any tab that was playing it goes to the ram's head. The nine can't be deleted.
- A kept figure is played just as the nine are. A tile is dealt leaned, to a shape that no part has, whenever one push can give it such a shape within 9 by 6 squares, either way up. Any other is only turned and slid, and the board marks it so.
- "Copy link" copies an address that holds the whole figure, or shows it if the browser won't copy. Opening it keeps the figure and opens it at the player's present level, with the same first scramble for everyone. It acts once, and leaves an unfinished cut alone. One that's damaged, or whose figure the board would refuse, changes nothing, and the page says so.

The ticket left these open:

- A corner goes to the grid point that's nearest where the pointer is lifted. A refused tile's corners are rubbed out, but a fifth corner is refused alone.
- Undo takes back an unfinished tile's corners one by one, and then whole tiles, removals and copies. A reload, "Keep it" or a change in another tab empties it.
- All tabs share the one unfinished cut, which includes its loose corners and its name. A tab that's reloaded stays on the board.
- A character is what a reader would count as one, such as a whole emoji. A name can't have a line break, or take over 1,024 bytes, which only a heap of accents does.
- Figures whose names differ only in case are different, and so are tiles in another place on the board.
- Tiles are piled on the shelves when the deal finds no free spot for the upright box round each, placing the tallest first. The shelves are two of 8 by 16 squares, or one of 18 by 14 in an upright window. So it happens to a figure that covers much of the board, and can happen with just three tiles that are each 9 squares long. N picks up a tile that's underneath. The nine are never piled, in the deals that are tested.
- If the browser's storage is full, a figure isn't kept and a link isn't opened. The page says so, and the cut stays on the board.
- A long gallery opens at once, and draws the pictures after its twelfth one at a time.

These always hold:

- A kept figure's parts don't overlap. It deals at every level, on either bench, with every scramble, and the reversed scramble fills it within the allowance.
- Cutting, keeping, deleting or opening a link never loses another figure, or its work or pictures, in any tab.
- The nine figures deal as they always have, and work that an earlier version saved still opens.

## The rules, and what's proved

Under each rule is the part that's proved for every case, and the part that's only tested. Two limits apply to all of them:

- The proofs cover the rules, and not the page around them. Reading a drag or a key as a move, passing it to the rules, and drawing the answer are only tested. Those tests read corners, stripes and counts back from the drawing.
- A proof says that an answer is right, and doesn't rule out a panic in place of an answer.

REVIEWS.md lists the bugs that are known.

**Every corner stays on a grid point.** A corner is a pair of whole numbers, so it can't be anywhere else. A tile is drawn between grid points only while it glides from one place to the next.

**Each tile keeps exactly its area.**

- Proved: no lean, turn or slide changes a tile's area, so it always has the area that it was dealt with.

**Each move puts every corner where it should.**

- Proved: a slide moves all the corners alike, and a turn is a quarter turn about a grid point that's nearest the tile's middle. No move disturbs another tile.
- Proved: a lean leaves the held edge still, and slides the rest by just the notches that were asked for. Every lean that would land on the grid is a whole number of notches. A lean that the allowance covers is refused only if the tile lacks that edge, or would stretch past 12 squares.

**The figure is covered with no gap or overlap.**

- Proved: a game is won just when one tile covers each spot of the chosen figure, and no clay lies outside it. Tiles may share an edge. So any arrangement that fills the figure wins, and nothing else does.
- That relies on the figure's own parts not overlapping, which is proved for kept figures and tested for the nine.

**Every push is counted.**

- Proved: a tile's shape is always the one that its counted pushes and its turns give it, and no game spends more than its allowance.
- Proved: a lean on a new edge costs one push, and more leaning on the last edge is free. A push is returned just when a tile's last one is leaned right back. Unlean always does that, if the tile has a push.
- Only tested: how many spare pushes each level has.

**The allowance covers the reversed scramble.**

- Proved: in every puzzle, playing the scramble backward under the game's own rules fills the figure within the allowance. "Watch the solution" is given just those moves, from the deal to the filled figure.

**A match allows its score.**

- Proved: a match allows just its score, but never less than its reversed scramble takes, and never more than the usual allowance. Every other puzzle has the usual allowance, which is its scramble's pushes and the level's spare ones.
- Only tested: that the button passes on the win's count, and that "New scramble" and "Scramble again" drop it.
- Only tested: that a real score is never cut down to the usual allowance. That relies on all of a figure's scrambles at one level taking the same number of pushes.

**Tiles stay on the bench.** During a drag, a leaning tile may be drawn over the edge until it's let go.

- Proved: every tile is on the bench after a deal, a move, an Undo or a reload, and after each move of the solution. One that a move leaves over the edge is slid back by the shortest way, and isn't otherwise changed.
- Checked on every deal: that each move of the scramble has room. The deal would panic if one didn't. That none does is tested, for every scramble of the nine and of every tile that the cutting board takes.

**An unfinished game always has a hint.**

- Proved: there's a hint until the figure is filled. Its blue patch is one of the figure's parts, and has the tile's area. The patch, the dashes and the outline that makes room all lie on the bench, and the allowance never stops a lean that's hinted.
- Only tested: that room can always be made for a hinted lean.
- Only tested: that the advice is good. That means that the tile can take the patch's shape, that a tile which is to be unleaned has a push, that the words suit the edge that's held, and that following the hints finishes the game, by mouse, finger or keys.
- Only tested, against a slow search of every way to finish: that a hint takes back no push while the pushes left can finish, except one that spoiled a tile's shape, and that it keeps as many finished tiles as it can and then prefers each tile's own part.
- Measured by hand: hints for twelve tiles of one area took under a fifth of a second in Chromium.

**Saved work comes back.**

- Proved: work that's opened on the bench it was saved on has the same allowance, corners, pushes and turns.
- Proved: work is saved only by a move, Unlean, Start over, a new scramble or match, Undo or Redo. Showing it on either bench doesn't change what's kept for saving.
- Proved: a save replaces only the work for its own figure and level, and only if that's still what the tab last saw. It replaces only that figure and level's picture, and only with a win. That may be an earlier win, if Undo has gone back to one.
- Only tested: telling which figure and level a work is for, keeping track of what the tab last saw, and getting the work to the browser's storage and back.
- Only tested: that tiles keep their shapes when the screen turns, that turning it back restores their places, that a look from another tab leaves Undo alone, and that work from earlier versions is dealt the same tiles.

**A kept figure is sound.**

- Proved: every kept figure has 2 to 12 parts, each on the board and within 9 by 6 squares either way up, and no two overlap. That holds whether it came from the board, a link or the browser's storage.
- Proved: a tile that's added has the corners and the clay that it was given, and one that's refused changes no other. "Keep it" makes a figure of just the board's tiles, under the trimmed name.
- Only tested: that the same figure comes back from a link or from storage, and that a damaged link is refused.
- Only tested: that every good tile is taken, that a refusal gives the right reason, that a name has the right length, that a figure has a tile to lean, which tiles are dealt leaned, and that the order of cutting makes no difference.

**One figure can't erase another.** Each kept figure is saved with its work and pictures under a key of its own. The nine share another key, and the note of which puzzle was opened last has a third.

- Proved: the code that adds, saves or deletes a kept figure writes only to that figure's key.
- Only tested: that different figures get different keys, that keeping one again leaves its work alone, that deleting asks first, and that other tabs follow.

Everything else is only tested, including which tiles are marked as fitting, what a finger takes, and where an apprentice's numbers go.

## The code

It's all in site/src.

| Files | What they have |
|-|-|
| grid, tile, cover | The geometry: the three moves, and the check for a filled figure |
| exact, form, proofs/ | Only for proofs: what the moves should do to a shape, and the lemmas |
| cut, sketch, design | Cutting a figure, and its code for links and saves |
| figures, shapes, scramble, bench, puzzle | Dealing a puzzle |
| game, settled, solution, fit, notebook | Playing, solving and saving one |
| ways, plan, hints | The pushes to each part's shape, a part for each tile, and the next step |
| gesture, pose, drawing, numbering, coach | From presses and drags to moves, and from tiles to paths, numbers and words |
| screen, studio, hand, helper, replay, commands | The page's state |
| cutter, strokes, cabinet, links | The state of the cutting board and the kept figures |
| app, and the files with a .css beside them | The views |

The page uses Stet's look, icons, dialog, menus, toasts, tooltips, shortcuts and extra/undo. It leaves out extra/zoomable and extra/gestures, which pan and zoom a whole picture, since here the bench always fits the window and a drag moves one tile. Toasts are only for links and failed saves, since the line below the bench says what a move did. Kept figures don't use storage.records, which can't check for another tab's newer work as it saves.
