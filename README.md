# Lean the Clay

Lean the Clay is a puzzle of clay tiles that lean like a deck of cards. Hold one edge of a tile still and slide the rest along it, and a square becomes a long diamond, or a blunt triangle a horn. You lean, turn and slide the tiles until they fill a ram's head, one of eight other figures, or one that you or a friend have cut. The finished picture's stripes show how each tile was pushed.

It's a page of HTML and SVG, written in Stet. Stet's pages are experimental, and this one has only been tried in Chromium.

    stet run --watch    # serves it at http://127.0.0.1:8080, with Node 22.15 or later
    stet test           # runs the tests, some of them in Chromium
    stet prove          # proves the claims
    stet release        # writes the site to site/dist

## Your first tile

Open the page for the first time, in a window that's wider than it's tall.

1. Press N. That picks up the cream rectangle to the right of the ram.
2. Press E to hold its bottom edge, and Left twice to lean it. You now have "12 of 13 pushes left".
3. Press Escape to let go of the edge, and then Left 11 times and Up 9 times.

The tile lies on the ram's left brow, and the page says "That fits. 1 of 10 tiles is in". Press N and then H twice for a hint about the next one.

## Playing

| To | With a pointer | With keys |
|-|-|-|
| Pick up a tile | Tap it | N |
| Slide it | Drag it | The arrows |
| Turn it by a quarter | Tap it again | R, or Shift+R |
| Lean it | Tap a pin to hold that edge, and then drag | E, the arrows, and Escape to let go |
| Take back its last push | Unlean | U |
| Get a hint | Hint | H |

Any arrangement that fills the figure wins. The buttons beside the finished picture appear after a second and a half, so that the winning tap can't press one.

**Pushes.** A lean costs one push however far it goes. More leaning on the edge that a tile last leaned on is the same push, and leaning it right back returns that push. Slides, turns and hints are free. A tile can't be flipped over, or stretched past 12 squares in width or height. If even one notch on an edge would stretch it too far, that pin is dimmed, and the line below the bench says why.

**Levels.** An apprentice sees the figure's seams and each part's area, and has three spare pushes. A potter sees only the outline, and has two. A master's tiles need up to two pushes each, with none to spare.

**Presses.** A press whose middle is inside the picked-up tile takes that tile, however wide the finger, and pins are taken from outside it. A finger that lands between the tile and a pin's head, within a fifth of a square, takes the tile too.

**The bench.** The tiles wait on shelves, which are beside the figure if the window is wider than it's tall, and otherwise below it. A tile may be leaned over the bench's edge, and is slid back on when it's let go. When the screen turns, a tile whose place is off the new bench goes to its shelf, and comes back if the screen turns again before the next move. In a window up to 900 pixels wide or 560 tall, pins and numbers are half as large again.

**Numbers.** Each of an apprentice's numbers has its middle in its own part, and is clear of the other numbers and the painted marks. A seam or the outline breaks off where it would pass through one. On a kept figure a number may be moved, or shrunk as far as two thirds of its height. If there's still no room it's left out, though no tested figure has come to that.

**The menu** has Start over, New scramble and Watch the solution. The solution makes only moves that a player can, and slides a tile aside where a lean or a turn needs the room. Tab reaches the menu, and once its command is done, the keys work on the bench again.

### Hints

A first hint shows where a tile belongs, and a second shows how to get it there.

- Hints lead any tile to any of the figure's own parts, with two more pushes at most, not counting more leaning on its last edge. So they take apart any other way of filling the figure, or one in which a tile needs three more pushes, though either might have won.
- A push that left a tile with no part's shape, when it had one before, may be taken back first. No other is taken back while the pushes left can finish the parts. If they can't, a hint starts with the worst waste, and comes to finished tiles last.
- Among the ways to finish, a hint keeps as many finished tiles in place as it can, and then prefers each tile's own part. But a way that leans back past where a tile's last push began, and then needs two more, is only hinted if there's no other. With keys that lean stops halfway, where the hint could lead the tile back again.
- A hint's dashes always lie on the bench. If a tile has no room for its lean, the hint first marks the shortest slide that makes room, or a turn if no slide would. A lean that's too long for the bench either way round is hinted in parts, which count as one push.

### Matching your score

"Match your score", beside a finished picture, deals a new scramble of the same figure and level. That puzzle is a match. It allows the pushes that the win took, or just enough to reverse the new scramble if that's more, and the line below the bench says "Match your score".

In all else it's an ordinary puzzle, which is saved with its allowance, and can be won and matched again. Start over keeps that allowance, while "New scramble" and "Scramble again" go back to the usual one. Undo takes the button back, and Redo returns to the same match. A tab that's running a version of the page from before matches gives one the usual allowance, and if that tab saves, the match keeps its tiles but becomes an ordinary puzzle.

### Saved work

- The browser keeps your work on each figure at each level, and the page comes back to the puzzle that was opened or played last. Work that an earlier version saved still opens, and the nine figures deal as they always have.
- Only a move saves work. Opening, choosing or reloading a puzzle, on either bench and in any tab, leaves its work and every other tab's Undo as they were.
- Every tab shows the same work on a puzzle. One that missed another's work drops its own next move, and shows the newer work.
- Start over and New scramble don't ask first, since Undo covers them. But it goes back 200 steps at most, and not past a reload, a change of figure or level, or a move in another tab. The work that they cleared is then gone.
- The gallery keeps the latest finished picture for each figure and level, which is an earlier win if Undo has gone back to one. It shows the one at the highest level. A long gallery opens at once, and draws the pictures after its twelfth one at a time.
- If the browser's storage is full, the page says so. A figure isn't kept, a link isn't opened, and a cut stays on the board. Work that couldn't be saved is lost on leaving its puzzle. It may still show if you come back before a reload, but only another move saves it.

## Cutting a figure of your own

"Cut a figure", in the gallery, opens a board of 14 by 12 squares.

| To | With a pointer | With keys |
|-|-|-|
| Pick a clay | Tap it | C |
| Cut a tile | Tap its three or four corners in order, either way round, and the first again | The arrows move a ring, and Enter or Space taps there |
| Drop an unfinished tile | Undo | Escape |
| Remove a tile | Remove, and tap it | N, and Delete |

**Tiles.** A corner goes to the grid point that's nearest where the pointer is lifted. Tiles may touch, lie apart or enclose a hole. One is refused, with the reason, if it has a dent, crosses itself, has three corners in a line, doesn't fit within 9 by 6 squares either way up, overlaps another, or would be the thirteenth. Its corners are then rubbed out, but a fifth corner is refused alone.

**The unfinished cut,** with its loose corners and its name, is shared by all tabs. It survives leaving the board, a link and a reload, and a tab that's reloaded stays on the board. Undo takes back loose corners one by one, and then whole tiles, removals and copies. A reload, "Keep it" or a change in another tab empties Undo.

**"Keep it"** clears the board, adds the figure to the end of the gallery, and opens it. It needs two tiles, one that can be leaned, and a name of 1 to 24 characters as a reader would count them. The name is trimmed and otherwise shown as typed, and can't have a line break or take over 1,024 bytes. Two figures are the same if their names, tiles and clays are, in whatever order they were cut, but a letter's case and a tile's place on the board both count. Keeping one again opens the one that's there, with its work.

**A kept figure** never changes, and is played just as the nine are. It deals at every level, on either bench and with every scramble. A tile is dealt leaned, to a shape that no part has, whenever one push can give it such a shape within 9 by 6 squares. Any other is only turned and slid, and the board marks it so.

The deal places the tallest tiles first, on two shelves of 8 by 16 squares, or one of 18 by 14 in an upright window. It piles a tile on others if there's no free spot for the upright box round it. That happens to a figure that covers much of the board, and can with just three tiles that are 9 squares long, but not to the nine in any tested deal. N picks up a tile that's underneath.

**Each card in the gallery has a menu.** Cutting, keeping, deleting or opening a link never loses another figure, or its work or pictures, in any tab.

- "Cut a copy" starts the board from any figure's tiles, and asks first if that would replace an unfinished cut.
- "Copy link" copies an address that holds the whole of a kept figure, or shows it if the browser won't copy. Opening it acts once. It keeps the figure and opens it at the player's present level, with the same first scramble for everyone. A link that's damaged, or whose figure the board would refuse, changes nothing, and the page says so.
- "Delete" asks first, and removes a kept figure with its work and pictures. Any tab that was playing it goes to the ram's head. The nine can't be deleted.

## Known limits

- Under about 375 pixels wide, a long row of pushes runs off the screen, and takes its count with it.
- In a small wide window, such as 568 by 320, the line below the bench is cut off.
- "That link couldn't be opened" covers Undo, Redo and Hint until it's dismissed.
- A kept tile near a corner of the board can stick out of the finished picture's disc.

## What's proved, and what's only tested

What's proved holds for every case. The proofs cover the rules, and not the page around them, so reading a drag or a key as a move and drawing the answer are only tested. A proof says that an answer is right, and doesn't rule out a panic in place of an answer. Whatever isn't called proved here is only tested, such as which tiles are marked as fitting, what a finger takes, and where the numbers go.

**Moves.** Every corner stays on a grid point, since it's a pair of whole numbers. A tile is drawn between them only while it glides.

- It's proved that a tile always has the area that it was dealt with, and that no move disturbs another tile.
- It's proved that a slide moves all the corners alike, and that a turn is a quarter turn about a grid point that's nearest the tile's middle.
- It's proved that a lean leaves the held edge still, and slides the rest by just the notches that were asked for. Every lean that would land on the grid is a whole number of notches. One that the allowance covers is refused only if the tile lacks that edge, or would stretch past 12 squares.
- It's proved that every tile is on the bench after a deal, a move, an Undo, a reload and each move of the solution. One that a move leaves over the edge is slid back by the shortest way, and isn't otherwise changed.
- Every deal checks that each move of its scramble has room, and would panic if one didn't. That none does is tested, for every scramble of the nine and of every tile that the cutting board takes.

**Winning.** It's proved that a game is won just when one tile covers each spot of the figure, and no clay lies outside it. Tiles may share an edge. That relies on the figure's own parts not overlapping, which is proved for kept figures and tested for the nine.

**Pushes.**

- It's proved that a lean on a new edge costs one push, that leaning the last one right back returns it, as Unlean always does if the tile has a push, and that every other move is free. A tile's shape is always the one that its counted pushes and its turns give it, and no game spends more than its allowance.
- It's proved that playing any scramble backward, under the game's own rules, fills the figure within the allowance. "Watch the solution" is given just those moves.
- It's proved that the usual allowance is the scramble's pushes and the level's spare ones. A match allows just its score, but never less than its reversed scramble takes, or more than the usual allowance.
- The number of spare pushes at each level is only tested. It's also only tested that the button passes on the win's count, that a new scramble drops it, and that a real score is never cut down, which relies on all of a figure's scrambles at one level taking the same number of pushes.

**Hints.**

- It's proved that there's a hint until the figure is filled. Its blue patch is one of the figure's parts, and has the tile's area. The patch, the dashes and the outline that makes room all lie on the bench, and the allowance never stops a lean that's hinted.
- It's only tested that the advice is good. That means that there's room for the lean, that the tile can take the patch's shape, that a tile which is to be unleaned has a push, that the words suit the held edge, and that following the hints finishes the game, by mouse, finger or keys.
- When a push is taken back, and which parts are preferred, are only tested, against a slow search of every way to finish.
- Hints for twelve tiles of one area took under a fifth of a second in Chromium, when measured by hand.

**Saved work.**

- It's proved that work which is opened on the bench it was saved on has the same allowance, corners, pushes and turns.
- It's proved that work is saved only by a move, Unlean, Start over, a new scramble or match, Undo or Redo. Showing it on either bench doesn't change what's kept for saving.
- It's proved that a save replaces only the work for its own figure and level, and only if that's still what the tab last saw. It replaces only that puzzle's picture, and only with a win.
- Telling which puzzle a work is for, keeping track of what the tab last saw, and getting the work to the browser's storage and back are only tested. So are turning the screen, looking from another tab, and opening work from earlier versions.

**Kept figures.**

- It's proved that every kept figure has 2 to 12 parts, each on the board and within 9 by 6 squares either way up, and that no two overlap. That holds whether it came from the board, a link or the browser's storage.
- It's proved that a tile which is added has the corners and the clay that it was given, and that a refusal changes no other. "Keep it" makes a figure of just the board's tiles, under the trimmed name.
- Each kept figure is saved with its work and pictures under a key of its own, and it's proved that the code which adds, saves or deletes one writes only to that key. The nine share another key, and the note of the last puzzle has a third.
- The other rules for cutting, keeping and dealing a figure are only tested. It's also only tested that different figures get different keys, that the same figure comes back from a link or from storage, and that a damaged link is refused.

## The code

It's all in site/src.

| Files | What they have |
|-|-|
| grid, tile, cover | The three moves, and the check for a filled figure |
| exact, form, proofs/ | What the moves should do to a shape, and the lemmas, all only for proofs |
| cut, sketch, design | Cutting a figure, and its code for links and saves |
| figures, shapes, scramble, bench, puzzle | Dealing a puzzle |
| game, settled, solution, fit, notebook | Playing, solving and saving one |
| ways, plan, hints | The pushes to each part's shape, a part for each tile, and the next step |
| viewport, gesture | From a press or a drag to a move |
| pose, drawing, numbering, coach | From tiles to paths, numbers and words |
| screen, studio, hand, shown_hint, replay, commands | The state of the game on the page |
| cutter, strokes, collection, links | The state of the cutting board, and keeping or deleting a figure |
| archive, cabinet, bookmark | The browser's storage of work, kept figures and the last puzzle |
| app, and the files with a .css beside them | The views |

Every helper that tests share is in site/src/testing.

| Files | What they have |
|-|-|
| samples, generators | Tiles and figures such as the House, and random ones |
| games, muddles | Playing a game without the page, and ways to muddle one |
| hint_model | The slow search that hints are compared with |
| player, cutting, follower | Using the page, cutting tiles, and following hints |
| readings, stored | Reading back the page, and the browser's storage |

The spec functions, the slow search and the tests' own geometry are kept apart from the code that they check, however alike they look.

The page uses Stet's look, icons, dialog, menus, toasts, tooltips, shortcuts and extra/undo. It leaves out extra/zoomable and extra/gestures, which pan and zoom a whole picture, since here the bench always fits the window and a drag moves one tile. Toasts are only for links and failed saves, since the line below the bench says what a move did. Kept figures don't use storage.records, which can't check for another tab's newer work as it saves.
