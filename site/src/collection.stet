// Adds a player's own figures to the gallery, and deletes them.
import ./cabinet
import ./design { Design }
import ./hand
import ./studio

// Adds a figure unless it's there, and opens it. Returns false if there's no room.
pub fn keep(design: Design) -> Bool {
  is_kept = cabinet.add(design)
  studio.catch_up()
  if is_kept { hand.turn_to(:kept(design), studio.recipe.level) }
  is_kept
}

pub fn delete(design: Design) {
  cabinet.remove(design)
  studio.catch_up()
}
