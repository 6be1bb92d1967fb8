// A figure's name, which a player may have made long, or written from right to left.
import ./figures { Figure }

// Counting bytes errs toward long for the scripts whose letters are wide.
pub fn is_long(figure: Figure) -> Bool { figure is :kept(design) and design.name.size > 10 }

pub view Name(figure: Figure) {
  <bdi class="name" class.long={is_long(figure)}>{figure.title()}</bdi>
}
