part of cover

// Why the check accepts every cut of a figure. Take any step, and two spots that are so close
// together on either side of it that no other step comes between them. The depth changes from one
// to the other by how often that step is walked, less how often it's walked backward. So if two
// sets of tiles have the same depths, the same steps are left of each.

// A step goes from one grid point to the next, and is no longer than a tile.
spec fn is_stride(step: Edge) -> Bool {
  line = way(step.from, step.to)
  is_short(line) and line.factors().count == 1
}

// The spots are a 300th of the way along the step, where no other step can cross it. They're moved
// off it by far less than that, in a direction that's too steep for any edge but an upright one.
spec fn beside(step: Edge, sign: Int) -> Spot {
  line = way(step.from, step.to)
  Spot {
    x: 60_000 * step.from.x + 200 * line.x + sign,
    y: 60_000 * step.from.y + 200 * line.y + 13 * sign,
    scale: 60_000,
  }
}

// If the step is level, the spots' rays pass on either side of the grid points to its right.
spec fn between_rays(point: Point, step: Edge) -> Int {
  Int(step.from.y == step.to.y and point.y == step.from.y and point.x > step.from.x)
}

// How often a walk leaves those grid points, less how often it comes to them.
spec fn departures(steps: [Edge], step: Edge) -> Int {
  steps.sum(other => between_rays(other.from, step) - between_rays(other.to, step))
}

spec fn is_walk(steps: [Edge], from: Point, to: Point) -> Bool {
  steps.all(is_stride) and every step: Edge {
    departures(steps, step) == between_rays(from, step) - between_rays(to, step)
  }
}

spec fn is_round_walk(steps: [Edge]) -> Bool {
  steps.all(is_stride) and every step: Edge { departures(steps, step) == 0 }
}

spec fn times_left(steps: [Edge], step: Edge) -> Int {
  steps.count_of(step) - steps.count_of(step.reversed())
}

// Just one of a step and its reverse does.
spec fn heads_right(step: Edge) -> Bool {
  step.to.x > step.from.x or (step.to.x == step.from.x and step.to.y < step.from.y)
}

proof fn same_cover_has_same_steps(tiles: [Tile], figure: [Tile], walked: [Edge], wanted: [Edge]) {
  require is_same_cover(tiles, figure) and is_round_walk(walked) and is_round_walk(wanted)
  require every spot: Spot { crossings(walked, spot) == windings(tiles, spot) }
  require every spot: Spot { crossings(wanted, spot) == windings(figure, spot) }
  claim every step: Edge { times_left(walked, step) == times_left(wanted, step) } by {
    if is_stride(step) {
      same_cover_has_same_outline(tiles, figure, walked, wanted, step)
    } else {
      if is_stride(step.reversed()) { reverse_is_stride(step.reversed()) }
    }
  }
}

proof fn same_cover_has_same_outline(
  tiles: [Tile],
  figure: [Tile],
  walked: [Edge],
  wanted: [Edge],
  step: Edge,
) {
  require is_same_cover(tiles, figure) and is_stride(step)
  require is_round_walk(walked) and is_round_walk(wanted)
  require every spot: Spot { crossings(walked, spot) == windings(tiles, spot) }
  require every spot: Spot { crossings(wanted, spot) == windings(figure, spot) }
  claim times_left(walked, step) == times_left(wanted, step)

  spec forward = if heads_right(step) { step } else { step.reversed() }
  reverse_is_stride(step)
  depths_differ_across(tiles, walked, forward)
  depths_differ_across(figure, wanted, forward)
}

proof fn reverse_is_stride(step: Edge) {
  require is_stride(step)
  claim is_stride(step.reversed())

  exact.reversed_stride_is_lowest(way(step.from, step.to))
}

proof fn depths_differ_across(tiles: [Tile], steps: [Edge], step: Edge) {
  spec (inner, outer) = (beside(step, 1), beside(step, -1))

  require is_stride(step) and heads_right(step) and is_round_walk(steps)
  require every spot: Spot { crossings(steps, spot) == windings(tiles, spot) }

  claim is_off_edges(tiles, inner) and is_off_edges(tiles, outer)
  claim depth(tiles, inner) - depth(tiles, outer) == times_left(steps, step)

  // Neither spot is on an edge, so the crossings of its ray give its depth.
  prove crossings(steps, inner) == depth(tiles, inner) and is_off_edges(tiles, inner) by {
    prove every tile in tiles { is_off_edge(tile, inner) } by { spot_is_off_edge(tile, step, 1) }
    windings_are_depth(tiles, inner)
  }

  // The same goes for the other side.
  prove crossings(steps, outer) == depth(tiles, outer) and is_off_edges(tiles, outer) by {
    prove every tile in tiles { is_off_edge(tile, outer) } by { spot_is_off_edge(tile, step, -1) }
    windings_are_depth(tiles, outer)
  }

  crossings_differ_across(steps, step)
}

spec fn is_off_edge(tile: Tile, spot: Spot) -> Bool {
  is_inside(tile, spot) or is_outside(tile, spot)
}

proof fn spot_is_off_edge(tile: Tile, step: Edge, sign: Int) {
  require sign == 1 or sign == -1
  claim is_off_edge(tile, beside(step, sign))

  spec c = tile.corners
  spot_is_off_line(c[0], c[1], step, sign)
  spot_is_off_line(c[1], c[2], step, sign)
  if c.size == 3 {
    spot_is_off_line(c[2], c[0], step, sign)
  } else {
    spot_is_off_line(c[2], c[3], step, sign)
    spot_is_off_line(c[3], c[0], step, sign)
  }
}

proof fn spot_is_off_line(from: Point, to: Point, step: Edge, sign: Int) {
  require (sign == 1 or sign == -1) and from != to and is_short(way(from, to))
  claim side(from, to, beside(step, sign)) != 0

  sides_beside(from, to, step)
}

// Each term is too small to outweigh the one before, unless that's 0.
proof fn sides_beside(from: Point, to: Point, step: Edge) {
  spec line = way(from, to)
  spec middle =
    60_000 * line.cross(way(from, step.from)) + 200 * line.cross(way(step.from, step.to))
  claim side(from, to, beside(step, 1)) == middle + (13 * line.x - line.y)
  claim side(from, to, beside(step, -1)) == middle - (13 * line.x - line.y)
}

proof fn crossings_differ_across(steps: [Edge], step: Edge) {
  require is_stride(step) and heads_right(step) and steps.all(is_stride)
  claim crossings(steps, beside(step, 1)) - crossings(steps, beside(step, -1))
    == times_left(steps, step) + departures(steps, step)

  if steps.last() is some(last) {
    crossing_differs_across(last, step)
    crossings_differ_across(steps[..steps.size - 1], step)
  }
}

spec fn jump(other: Edge, step: Edge) -> Int {
  crossing(other.from, other.to, beside(step, 1)) - crossing(other.from, other.to, beside(step, -1))
}

spec fn expected_jump(other: Edge, step: Edge) -> Int {
  Int(other == step)
    - Int(other == step.reversed())
    + between_rays(other.from, step)
    - between_rays(other.to, step)
}

proof fn crossing_differs_across(other: Edge, step: Edge) {
  require is_stride(other) and is_stride(step) and heads_right(step)
  claim jump(other, step) == expected_jump(other, step)

  spec (line, along) = (way(other.from, other.to), way(step.from, step.to))
  if along.y == 0 {
    jump_across_level_step(other, step)
  } else if line.cross(along) == 0 and line.cross(way(other.from, step.from)) == 0 {
    jump_of_step_in_line(other, step)
  } else {
    no_jump_out_of_line(other, step)
  }
}

proof fn no_jump_out_of_line(other: Edge, step: Edge) {
  spec (line, along) = (way(other.from, other.to), way(step.from, step.to))

  require is_short(line) and is_short(along) and along.y != 0
  require line.cross(along) != 0 or line.cross(way(other.from, step.from)) != 0

  claim jump(other, step) == 0 and expected_jump(other, step) == 0

  sides_beside(other.from, other.to, step)
  form.cross_is_small(line, along)
  spec (inner, outer) =
    (side(other.from, other.to, beside(step, 1)), side(other.from, other.to, beside(step, -1)))
  prove (inner > 0 and outer > 0) or (inner < 0 and outer < 0)
}

proof fn jump_of_step_in_line(other: Edge, step: Edge) {
  spec (line, along) = (way(other.from, other.to), way(step.from, step.to))

  require is_stride(other) and is_stride(step) and heads_right(step) and along.y != 0
  require line.cross(along) == 0 and line.cross(way(other.from, step.from)) == 0

  claim jump(other, step) == expected_jump(other, step)

  sides_beside(other.from, other.to, step)
  exact.parallel_strides_match(along, line)
  spec gap = way(step.from, other.from)
  spec count = gap.dot(along.factors().witness)

  // So the other step starts a whole number of strides along, and only passes the spots if it's
  // this very step, one way or the other.
  prove gap == along.times(count) by {
    prove along.cross(gap) == 0
    exact.parallel_is_multiple(along, gap)
  }

  prove if along.y > 0 {
    (count < 0 and gap.y <= -along.y) or count == 0 or count == 1 or gap.y >= 2 * along.y
  }

  prove if along.y < 0 {
    (count < 0 and gap.y >= -along.y) or count == 0 or count == 1 or gap.y <= 2 * along.y
  }
}

proof fn jump_across_level_step(other: Edge, step: Edge) {
  spec line = way(other.from, other.to)

  require step.to.x == step.from.x + 1 and step.to.y == step.from.y
  require is_short(line) and (line.y != 0 or line.x == 1 or line.x == -1)

  claim jump(other, step) == expected_jump(other, step)

  sides_beside(other.from, other.to, step)
  spec offset = line.cross(way(other.from, step.from))
  prove line.cross(way(step.from, step.to)) == -line.y
  prove if other.from.y == step.from.y { offset == line.y * (other.from.x - step.from.x) }
  prove if other.to.y == step.from.y { offset == line.y * (other.to.x - step.from.x) }
}
