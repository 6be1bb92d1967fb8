import ./fit

test "a figure's parts are in the frame, and none overlaps another" {
  tiles = each(Figure.all).tiles()
  for index, tile in tiles {
    expect tile.corners.all(corner => 0 <= corner.x <= 14 and 0 <= corner.y <= 12)
    expect not tiles[..index].any(other => fit.overlap(other, tile))
  }
}

test "the figures go round in a ring" {
  expect Figure.ram.next() == :boat
  expect Figure.cat.next() == :ram
}
