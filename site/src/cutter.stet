// The cutting board's state. Every tab shares the one sketch, but has its own Undo.
import storage
import extra/undo
import ./collection
import ./cut { Cut, saved_parts }
import ./design { Design }
import ./figures { Clay, Figure, frame }
import ./grid { Point }
import ./hand
import ./replay
import ./sketch { Sketch }

live saved = storage.slot("lean-the-clay-sketch", Sketch {}, on.outside_change: forget())
live opened = storage.slot("lean-the-clay-is-cutting", false, area: :tab)

pub live sketch = @saved.value
pub live is_open = @opened.value
live cut = @sketch.cut
pub live leanable = @cut.leanable()

// Undo takes back a tile's corners one by one until it's finished, and then the whole tile.
var history = undo.History<Cut>.new(max_steps: 200)
var undone_corners: List<Point> = []

pub live can_undo = not @sketch.corners.is_empty() or @history.can_undo()

pub live can_redo =
  not @undone_corners.is_empty() or (@sketch.corners.is_empty() and @history.can_redo())

// Where the next corner would go.
pub var cursor = Point { x: 7, y: 6 }

// While this is true, a tap removes a tile, and keys can pick one to remove.
pub var is_removing = false
pub var picked: Int? = none

// Why the last thing that was tried couldn't be done.
pub var complaint: Text? = none

pub fn open() {
  replay.stop()
  hand.put_down()
  calm()
  @opened.set(true)
  Window.focus("squares")
}

// A frozen tab may have missed the start of a cut.
pub fn has_unfinished_cut() -> Bool {
  @saved.read_again()
  not @sketch.is_blank()
}

pub fn open_with_copy(figure: Figure) {
  copied = Cut.of(saved_parts(figure.parts())) else panic("the board refused a figure's own tile")
  advance_to(Sketch { cut: copied, clay: @sketch.clay })
  open()
}

pub fn close() {
  if @is_open { @opened.set(false) }
}

pub fn aim(point: Point) { @cursor = point }

pub fn nudge(way: Point) {
  calm()
  aim(frame.nearest(@cursor.plus(way)))
}

pub fn tap() {
  var next = copy @sketch
  refusal = next.tap(@cursor)
  if advance_to(next) and refusal is some(it) { complain(it.reason) }
}

pub fn choose_clay(clay: Clay) {
  calm()
  @saved.change(sketch => sketch.clay = clay)
}

pub fn toggle_removing() {
  was_removing = @is_removing
  calm()
  @is_removing = not was_removing
}

pub fn pick_next() {
  next = ((@picked else -1) + 1) % @cut.parts.size
  calm()
  (@is_removing, @picked) = (true, next)
}

pub fn cancel() {
  if @is_removing { calm() } else { advance_to(Sketch { ..@sketch, corners: [] }) }
}

pub fn remove(index: Int) {
  var next = Sketch { ..@sketch, corners: [] }
  next.cut.remove(index)
  advance_to(next)
}

pub fn undo_step() {
  var next = copy @sketch
  if next.corners.pop() is some(corner) {
    @undone_corners.push(corner)
  } else if @history.undo(edit next.cut) {
    @undone_corners.clear()
  }

  save(next)
}

pub fn redo_step() {
  var next = copy @sketch
  if @undone_corners.pop() is some(corner) {
    next.corners.push(corner)
  } else {
    @history.redo(edit next.cut)
  }

  save(next)
}

pub fn set_name(name: Str) {
  calm()
  @saved.change(sketch => sketch.name = name)
}

// The board is cleared only once the figure is safely in the gallery.
pub fn keep() {
  design = Design.of(@sketch.name, @cut) catch lack { return complain(lack.reason) }
  if not collection.keep(design) {
    return complain("This browser has no room to keep the figure")
  }

  save(Sketch { clay: @sketch.clay })
  forget()
  close()
}

fn complain(reason: Str) {
  calm()
  @complaint = reason
}

fn advance_to(next: Sketch) -> ignorable Bool {
  if next.cut != @cut { @history.record(@cut) }
  @undone_corners.clear()
  save(next)
}

// A tab that was frozen may have missed another's tiles. Then this isn't saved, and the tab catches
// up.
fn save(next: Sketch) -> ignorable Bool {
  calm()
  seen = copy @sketch
  @saved.change(sketch => {
    is_current = sketch == seen
    if is_current { sketch = copy next }
    is_current
  })
}

fn calm() { (@is_removing, @picked, @complaint) = (false, none, none) }

fn forget() {
  calm()
  @history.clear()
  @undone_corners.clear()
}
