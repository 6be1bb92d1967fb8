// The hint that's showing. It follows one tile until that's in place, or the player puts it down.
import ./hand
import ./hints { Hint }
import ./studio

var followed: Int? = none

// The first request only shows where the tile belongs, and the second shows how to get it there.
pub var shows_how = false

pub live hint = hint_for_followed_tile()

fn hint_for_followed_tile() -> Hint? {
  if @followed is none or @followed != hand.selected { return none }
  found = try hints.next(studio.game, @followed)
  if found.index == @followed { found } else { none }
}

pub fn ask() {
  if @hint is not none {
    @shows_how = true
    return
  }

  found = hints.next(studio.game, hand.selected) else return
  hand.select(found.index)
  @followed = found.index
  @shows_how = found.advice == :unlean
}

task stop_following {
  run while @followed is not none and @hint is none

  @followed = none
}
