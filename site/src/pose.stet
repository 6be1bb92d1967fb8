// Where a tile is drawn while it glides to its place on the grid.
import vectors { vec2 }
import ./drawing { Vec }
import ./game { Piece }

// The turn is kept apart from the shape, so that a tile swings round and doesn't shrink through its
// own middle. `spokes` go from the middle to the corners, as if the tile had never been turned.
pub data Pose { middle: Vec, degrees: F64, spokes: List<Vec> }

pub fn Pose.of(piece: Piece) -> Pose {
  corners = drawing.corners_of(piece.tile)
  middle = drawing.middle(corners)
  degrees = 90.0 * F64(piece.turns)
  Pose { middle, degrees, spokes: corners.map(corner => rotated(corner - middle, -degrees)) }
}

pub fn Pose.corners(self) -> List<Vec> { @spokes.map(spoke => @middle + rotated(spoke, @degrees)) }

// Part of the way to another pose, turning the shorter way round. Between two leans on one edge
// this is itself a lean, so that edge stays still and the area stays the same.
pub fn Pose.toward(self, goal: Pose, share: F64) -> Pose {
  swing = (goal.degrees - @degrees + 180.0).floor_mod(360.0) - 180.0
  Pose {
    middle: @middle.mix(goal.middle, share),
    degrees: @degrees + swing * share,
    spokes: List.filled_by(@spokes.size, i => @spokes[i].mix(goal.spokes[i], share)),
  }
}

fn rotated(spoke: Vec, degrees: F64) -> Vec {
  spoke.rotate(vec2(degrees.to_radians().cos(), degrees.to_radians().sin()))
}
