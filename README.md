# Lean the Clay

A puzzle of clay tiles that lean like a deck of cards. Hold one edge of a tile still and slide the rest along it, and a square becomes a long diamond, or a blunt triangle a horn. Lean, turn and slide the tiles until they fill a ram's head, one of eight other figures, or one that you or a friend have cut. The finished picture goes into your gallery, with its stripes showing how each tile was pushed.

It's a page of HTML and SVG, written in Stet. Stet's pages are experimental, and this one has only been tried in Chromium.

    stet run --watch    # serves it at http://127.0.0.1:8080, with Node 22.15 or later
    stet test           # runs the tests, some of them in Chromium
    stet prove          # proves the claims
    stet release        # writes the site to site/dist

## A question for the owner

**What should a match allow when the win took fewer pushes than a scramble does?** It can happen: swapping two tiles finishes the master's first rooster in 13 pushes, and every scramble of it takes 14 to reverse. The ticket would give the match 13, but SPEC.md says that the allowance always covers the reversed scramble. So for now that match has 14, and the page says why. The other way would be to deal it a gentler scramble than its level has.

## Playing

| To | With a pointer | With keys |
|-|-|-|
| Pick up a tile | Tap it | N |
| Slide it | Drag it | The arrows |
| Turn it | Tap it again | R, or Shift+R |
| Lean it | Tap a pin to hold that edge, and then drag | E, the arrows, and Escape to let go |
| Take back its last push | Unlean | U |

An apprentice sees the figure's seams and each part's area, and has three spare pushes. A potter sees only the outline, and has two. A master's tiles need up to two pushes each, with none to spare. A hint shows where a tile belongs, and a second one shows how to get it there. The menu can play the whole solution.

The brief left these open:

- A lean costs one push however far it goes. More leaning on the edge that a tile last leaned on is the same push, and leaning it right back returns that push. Slides, turns and hints are free.
- Turns are quarter turns, and a tile can't be flipped over.
- No tile stretches past 12 squares in width or height. A lean doesn't stop at the edge of the bench, so the tile may go partly out of sight, and is slid back on when it's let go. If even one notch on an edge would stretch it too far, that pin is dimmed, and the coach says why.
- A hint's dashes always lie on the bench. If a tile has no room for its lean, the hint first marks the shortest slide that makes room, or a turn if no slide would. A lean that's too long for the bench either way round is hinted in parts, which count as one push.
- A hint leaves a tile in another's place if the allowance covers that swap. When pushes have to be taken back, it starts with the worst waste, and comes to finished tiles last.
- Hints lead to the figure's own parts, and look two pushes ahead for each tile. So they take apart any other way of filling it, and a swap of two tiles in which one needs three pushes, though either might have won.
- The solution makes only moves that a player can. It slides a tile aside where a lean or a turn needs the room.
- An apprentice's numbers are each inside their own part, and clear of the eyes and other painted marks.
- Any arrangement that fills the figure wins, and not just the one that was scrambled.
- The browser keeps your work on each figure at each level. Start over and New scramble don't ask first, since Undo covers them. But it doesn't go back past a reload, a change of figure or level, or a move in another tab, and the work that they cleared is then gone. A tab that missed another's work on its puzzle drops its own next move, and shows the newer work.
- The gallery keeps the latest finished picture for each figure and level, and shows the one at the highest level.
- A window that's wider than it's tall has the shelves beside the figure, and any other has them below. When the screen turns, a tile whose place is off the new bench goes to its shelf, and comes back if the screen turns again before the next move.
- The buttons beside a finished picture appear after a second and a half, so that the winning tap can't press one.

## Matching your score

"Match your score", beside a finished picture, deals a new scramble of the same figure at the same level. That puzzle is a match, and its allowance is the number of pushes that the win took. In all else it's an ordinary puzzle.

- If the win took fewer pushes than it takes to reverse the new scramble, the match allows just enough to reverse it.
- The line below the bench says "Match your score" where it would say "Lean the tiles until they fill" the figure.
- A match is your saved work for that figure and level. It keeps its tiles and its allowance after a reload, a visit to another figure or level, or a turn of the screen, and in every tab.
- Start over keeps its allowance. "New scramble" and "Scramble again" go back to the level's usual one. Undo takes the button back, and Redo returns to the same match.
- Winning a match is like any other win, and the button is offered again for the new score.
- A tab that's still running a version of the page from before matches gives one the usual allowance. If that tab saves, the match keeps its tiles but becomes an ordinary puzzle.

## Cutting a figure of your own

"Cut a figure", in the gallery, opens a board of 14 by 12 squares. Each card in the gallery has a menu, with "Cut a copy", and for a kept figure "Copy link" and "Delete".

| To | With a pointer | With keys |
|-|-|-|
| Pick a clay | Tap it | C |
| Cut a tile | Tap its three or four corners in order, either way round, and the first again | The arrows move a ring, and Enter or Space taps there |
| Drop an unfinished tile | Undo | Escape |
| Remove a tile | Remove, and tap it | N, and Delete |

- A tile is refused, with the reason, if it has a dent, crosses itself, has three corners in a line, doesn't fit within 9 by 6 squares or 6 by 9, overlaps another, or would be the thirteenth. Tiles may touch, lie apart or enclose a hole.
- An unfinished cut survives leaving the board, and a reload.
- "Keep it" needs two tiles, one that can be leaned, and a name of 1 to 24 characters, which is trimmed and otherwise shown as typed. It clears the board, adds the figure to the end of the gallery, and opens it.
- Two figures are the same if their names, tiles and clays are, in whatever order they were cut. Keeping one again opens the one that's there, with its work.
- A kept figure never changes. "Cut a copy" starts the board from any figure's tiles, and asks first if that would replace an unfinished cut.
- Deleting a kept figure asks first, and removes its work and pictures. Any tab that was playing it goes to the ram's head. The nine can't be deleted.
- A kept figure is played just as the nine are. A tile is dealt leaned, to a shape that no part has, whenever one push can give it such a shape within 9 by 6 squares, either way up. Any other is only turned and slid, and the board marks it so.
- "Copy link" copies an address that holds the whole figure, or shows it if the browser won't copy. Opening it keeps the figure and opens it at the player's present level, with the same first scramble for everyone. It acts once, and leaves an unfinished cut alone. One that's damaged, or whose figure the board would refuse, changes nothing, and the page says so.

The ticket left these open:

- A corner goes to the grid point that's nearest where the pointer is lifted. A refused tile's corners are rubbed out, but a fifth corner is refused alone.
- Undo takes back an unfinished tile's corners one by one, and then whole tiles, removals and copies. A reload, "Keep it" or a change in another tab empties it.
- All tabs share the one unfinished cut, which includes its loose corners and its name. A tab that's reloaded stays on the board.
- A character is what a reader would count as one, such as a whole emoji. A name can't have a line break, or take over 1,024 bytes, which only a heap of accents does.
- Figures whose names differ only in case are different, and so are tiles in another place on the board.
- Tiles are piled on the shelves when the deal finds no free spot for the upright box round each, placing the tallest first. The shelves are two of 8 by 16 squares, or one of 18 by 14 in an upright window. So it happens to a figure that covers much of the board, and can happen with just three tiles that are each 9 squares long. N picks up a tile that's underneath. The nine are never piled, in the deals that are tested.
- If the browser's storage is full, a figure isn't kept and a link isn't opened. The page says so, and the cut stays on the board.
- A long gallery opens at once, and draws the pictures after its twelfth one at a time.

These always hold:

- A kept figure's parts don't overlap. It deals at every level, on either bench, with every scramble, and the reversed scramble fills it within the allowance.
- Cutting, keeping, deleting or opening a link never loses another figure, or its work or pictures, in any tab.
- The nine figures deal as they always have, and work that an earlier version saved still opens.

## The rules, and what's proved

The rules are in files that have no vars or views, and use only whole numbers. The proofs are about calls that return, so they don't rule out a panic.

**Every corner stays on a grid point.** A corner is a pair of whole numbers, so it can't be anywhere else. A tile is drawn between grid points only while it glides from one place to the next.

**Each tile keeps exactly its area.** It's proved that no lean, turn or slide changes a tile's area, and that in any game each tile has the area that it was dealt with.

**Each move puts every corner where it should.** It's proved that a slide moves all the corners alike, and that a turn is a quarter turn about a grid point that's nearest the middle. It's proved that a lean leaves the held edge still and slides the rest by just so many notches, that no lean which lands on the grid falls between two notches, and that a tile refuses one only if it lacks that edge or would stretch past 12. It's proved that a move leaves every other tile as it was. Reading a drag or a key as a move is only tested.

**The figure is covered with no gap or overlap.** It's proved that a game counts as solved just when every rational point that isn't on an edge lies under as many tiles as it does parts of the figure. So any cut that fills the figure wins, and nothing else does. It's also proved that those parts are the ones of the figure that was asked for. That they don't overlap each other is proved for every kept figure, and tested for the nine by a check that's proved to miss no overlap. That the page shows the picture when a game is solved is only tested.

**Every push is counted.** It's proved that in any game, each tile has the shape that its listed pushes and turns give the tile that was dealt. A lean on a new edge costs one push, and more leaning on the last edge is free. A push is returned just when a lean takes a tile's last one right back, and Unlean always does that if the tile has a push. No game has more pushes spent than its allowance. All of that is proved too, and how many spare pushes a level has is only tested.

**The allowance covers the reversed scramble.** It's proved, for every puzzle, that playing its scramble backward under the game's own rules fills the figure within the allowance. The solution's frames are proved to start from the deal, to follow one from another by their moves alone, and to finish with that filled figure. That the page draws them in order is only tested.

**A match allows its score.** It's proved that a puzzle which is dealt for a score allows just that many pushes, but never fewer than its reversed scramble takes, and never more than that and the level's spare ones. It's proved that any other puzzle has the level's spare pushes on top of its scramble's. It's only tested that the button passes on the win's count, that "New scramble" and "Scramble again" drop it, and that all of a figure's scrambles at one level take the same number of pushes, so that no real score is cut down.

**Tiles stay on the bench.** It's proved that every tile is on the bench in each game that the page keeps, whether it was dealt, played, undone or resumed. One that a move leaves over the edge is slid back by the shortest way, and isn't otherwise changed. During a drag, a leaning tile may be drawn over the edge until it's let go. It's also proved that every tile is on the bench after each move of the solution. All this rests on each move of the scramble having room, which is checked on every deal, and tested for every scramble that a seed can choose, of the nine and of every tile that the board takes.

**An unfinished game always has a hint.** That's proved, and so is that the blue patch is one of the figure's parts, has the tile's area and lies on the bench. It's also proved that a hint's dashes lie wholly on the bench, as does the outline that makes room for them, and that the allowance never stops a lean that's hinted. That room can always be made is tested, for every shape that the nine's tiles can be pushed into, and in muddled games of kept figures. It's only tested that the advice is good: that the tile can be given the patch's shape, that a tile which is to be unleaned has a push, that following the hints finishes a muddled game, that they leave finished tiles and free swaps alone where the allowance lets them, and that their words suit the edge that's held.

**Saved work comes back.** It's proved that a game's saved work, resumed on the same bench, has its allowance and every corner, push and turn as it was. It's proved that a save replaces only the work that it's told the tab last saw, for that figure and level, and removes a picture only for a newer one of the same. It's only tested that the page tells it truly, that the work gets to the browser's storage and back, that tiles keep their shapes on the other bench, that turning the screen and back changes nothing, and that a seed deals the same tiles as it did in earlier versions.

**A kept figure is sound.** It's proved that every kept figure, whether it came from the board, a link or the browser's storage, has 2 to 12 parts, each on the board and within 9 by 6 squares, and that no two overlap. It's proved that a tile which is added has the corners and the clay that it was given, that one which is refused changes no other, and that keeping a cut keeps just its tiles, under the trimmed name. It's only tested that every good tile is taken, that a refusal has the right reason, that a name has the right length, that a figure has a tile to lean, which tiles are dealt leaned, that the order of cutting makes no difference, and that a link brings back the same figure or is refused.

**One figure can't erase another.** Each kept figure is saved with its work and pictures under a key of its own, apart from the nine. It's proved that adding, saving or deleting one writes only to the key that's made from it. The note of which figure was played last has another key. It's only tested that different figures get different keys, that keeping one again leaves its work alone, that deleting asks first, and that other tabs follow.

Everything else is only tested, including which tiles are marked as fitting, and all that the page draws and does. The page tests read corners, stripes and counts back from the drawing.

## The code

It's all in site/src.

| Files | What they have |
|-|-|
| grid, tile, cover | The geometry: the three moves, and the check for a filled figure |
| exact, form, proofs/ | Only for proofs: what the moves should do to a shape, and the lemmas |
| cut, sketch, design | Cutting a figure, and its code for links and saves |
| figures, shapes, scramble, bench, puzzle | Dealing a puzzle |
| game, settled, solution, fit, hints, notebook | Playing, solving and saving one |
| gesture, pose, drawing, coach | From drags to moves, and from tiles to paths and words |
| studio, hand, helper, replay, commands | The page's state |
| cutter, strokes, cabinet, links | The state of the cutting board and the kept figures |
| app, and the files with a .css beside them | The views |

The page uses Stet's look, icons, dialog, menus, toasts, tooltips, shortcuts and extra/undo. It leaves out extra/zoomable and extra/gestures, which pan and zoom a whole picture, since here the bench always fits the window and a drag moves one tile. Toasts are only for links and failed saves, since the line below the bench says what a move did. Kept figures don't use storage.records, which can't check for another tab's newer work as it saves.
