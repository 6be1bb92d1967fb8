import ./testing/samples { tile_at }

const wedge = tile_at([(0, 0), (4, 2), (0, 2)])

test "stripes and comb lines end at the tile's edges" {
  expect stripes(wedge, 0.25, 0.5) == "M0,0.25 0.5,0.25 1,0.5 0,0.5ZM0,1.25 2.5,1.25 3,1.5 0,1.5Z"
  expect combing(wedge) == "M0.5,0.25 0.5,2M1.5,0.75 1.5,2M2.5,1.25 2.5,2M3.5,1.75 3.5,2"
}

test "the distortion of a leaned tile is its shear" {
  leaned = tile_at([(3, 0), (4, 2), (0, 2)])
  expect distortion(corners_of(wedge), corners_of(leaned)) == "matrix(1,0 -1.5,1 3,0)"
}

test "the distortion of a turned tile is its turn" {
  turned = tile_at([(5, 1), (3, 5), (3, 1)])
  expect distortion(corners_of(wedge), corners_of(turned)) == "matrix(0,1 -1,0 5,1)"
}

test "a square's top and left are lit, and its bevels lie inside it" {
  sides = bevels(corners_of(tile_at([(0, 0), (2, 0), (2, 2), (0, 2)])), 0.1)
  expect sides.map(side => side.light > 0.0) == [true, false, false, true]
  expect sides[0].path == "M0,0 2,0 1.9,0.1 0.1,0.1Z"
}
