import ./fit
import ./testing/samples { house, named }

test "a figure's parts are in the frame, and none overlaps another" {
  tiles = each(nine).tiles()
  for index, tile in tiles {
    expect tile.corners.all(corner => 0 <= corner.x <= 14 and 0 <= corner.y <= 12)
    expect not tiles[..index].any(other => fit.overlap(other, tile))
  }
}

test "the figures go round in a ring" {
  expect Figure.ram.next(nine) == :boat
  expect Figure.cat.next(nine) == :ram
  kept = Figure.kept(named("House", house))
  expect Figure.cat.next(nine + [kept]) == kept and kept.next(nine + [kept]) == :ram
}
