part of form

pub proof fn cross_is_small(a: Vector, b: Vector) {
  require is_short(a) and is_short(b)
  claim -2 * max_span * max_span <= a.cross(b) <= 2 * max_span * max_span
}

pub proof fn heights_are_sweeps(a: Point, b: Point, c: Point, d: Point) {
  claim Form.through(a, b, c, d).heights()
    == Vector { x: exact_sweep(a, b, c), y: exact_sweep(a, b, d) }
}

// How many strides along the first edge the third and fourth corners have gone.
spec fn strides_between(before: Form, after: Form) -> Vector {
  witness = before.a.factors().witness
  Vector {
    x: after.b.dot(witness) - before.b.dot(witness),
    y: before.d.dot(witness) - after.d.dot(witness),
  }
}

pub spec fn notches_between(before: Form, after: Form) -> Int {
  strides_between(before, after).dot(before.heights().factors().witness)
}

pub proof fn shear_has_notches(before: Form, after: Form) {
  require before.is_closed() and after.is_closed() and not before.heights().is_zero()
  require after.a == before.a and after.heights() == before.heights()
  require after.area() == before.area()
  claim after == before.leaned_on_first(notches_between(before, after))

  spec (held, layers) = (before.a.factors(), before.heights().factors())
  spec (near, far) = (after.b.plus(before.b.times(-1)), before.d.plus(after.d.times(-1)))
  spec strides = strides_between(before, after)

  // Each corner keeps its height, so it goes a whole number of strides.
  exact.parallel_is_multiple(before.a, near)
  exact.parallel_is_multiple(before.a, far)
  prove near == held.stride.times(strides.x) and far == held.stride.times(strides.y)

  // The area is kept, so those numbers are in proportion to the heights.
  prove near.cross(before.d) + far.cross(before.a.plus(before.b)) == near.cross(far)
  prove held.stride.cross(before.d) * strides.x
      + held.stride.cross(before.a.plus(before.b)) * strides.y
    == 0
  prove before.heights().cross(strides)
    == held.count * (
      held.stride.cross(before.d) * strides.x
        + held.stride.cross(before.a.plus(before.b)) * strides.y
    )
  exact.parallel_is_multiple(before.heights(), strides)
  spec notches = notches_between(before, after)
  prove near == held.stride.times(notches).times(layers.stride.x)
  prove far == held.stride.times(notches).times(layers.stride.y)
}

pub proof fn area_from_any_edge(form: Form, edge: Int) {
  require form.is_closed()
  claim form.starting_at(edge).area() == form.area()
}

pub proof fn turns_add_up(form: Form, first: Int, second: Int) {
  require 0 <= first < 4 and 0 <= second < 4
  claim form.turned(first).turned(second) == form.turned((first + second) % 4)
}

pub proof fn span_ignores_turns(form: Form, quarters: Int) {
  claim form.turned(quarters).is_within_span() == form.is_within_span()
}

pub proof fn no_notches_change_nothing(form: Form, edge: Int) {
  require 0 <= edge < 4
  claim form.leaned(edge, 0) == form
}

pub proof fn leans_add_up(form: Form, edge: Int, first: Int, second: Int) {
  require 0 <= edge < 4
  claim form.leaned(edge, first).leaned(edge, second) == form.leaned(edge, first + second)

  spec seen = form.starting_at(edge)
  leans_on_first_add_up(seen, first, second)
}

proof fn leans_on_first_add_up(form: Form, first: Int, second: Int) {
  claim form.leaned_on_first(first).leaned_on_first(second) == form.leaned_on_first(first + second)

  // The first lean leaves the heights as they were, so the second has the same notch.
  prove form.a.cross(form.a.lowest_terms()) == 0
  prove form.leaned_on_first(first).heights() == form.heights()
}

pub proof fn lean_ignores_turns(form: Form, quarters: Int, edge: Int, notches: Int) {
  require 0 <= edge < 4 and not form.turned(quarters).starting_at(edge).a.is_zero()
  claim form.turned(quarters).leaned(edge, notches) == form.leaned(edge, notches).turned(quarters)

  lean_ignores_turn(form, edge, notches)
  lean_ignores_turn(form.turned_right(), edge, notches)
  lean_ignores_turn(form.turned_right().turned_right(), edge, notches)
}

proof fn lean_ignores_turn(form: Form, edge: Int, notches: Int) {
  require 0 <= edge < 4 and not form.starting_at(edge).a.is_zero()
  claim form.turned_right().leaned(edge, notches) == form.leaned(edge, notches).turned_right()

  spec seen = form.starting_at(edge)
  exact.lowest_terms_turn(seen.a)

  // A turn doesn't change any height.
  prove seen.turned_right().heights() == seen.heights()
  prove seen.turned_right().leaned_on_first(notches) == seen.leaned_on_first(notches).turned_right()
}
