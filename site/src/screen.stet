// What follows from the size of the window.
import ./bench { Bench }

var size = Window.size()

// A square window counts as upright, as it does in the style sheets.
pub live bench: Bench = if @size.0 <= @size.1 { :tall } else { :wide }

// The pins and numbers on the bench grow when its squares are small.
pub live mark_scale = if @size.0 <= 900 or @size.1 <= 560 { 1.5 } else { 1.0 }

task follow_window {
  loop {
    await Window.wait_for(["resize"])
    @size = Window.size()
  }
}
