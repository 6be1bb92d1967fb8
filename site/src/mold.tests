import random
import test_tabs { BrowserTab, css }
import vectors { vec2 }
import ./coach
import ./design { Design }
import ./drawing { Vec }
import ./numbering
import ./testing/generators { fiddly_design, random_design }
import ./testing/player { choose, open_studio }
import ./testing/readings { Patch, numbers_in, patches }
import ./tile { Tile }

with test_tabs

fn labels(tab: BrowserTab) -> List<Patch> { patches(tab, ".part-area") }

// Half the width of a painted line, and as much again for a font that's wider than this machine's.
const clearance = 0.2

fn touches(label: Patch, spot: Vec) -> Bool {
  gap = spot - label.middle
  vec2(max(gap.x.abs() - label.half_box.x, 0.0), max(gap.y.abs() - label.half_box.y, 0.0)).length()
    < clearance
}

test "the fox's eyes, the cat's mouth and the sailboat's portholes have no number on them" {
  (figure, areas, spots) = each(
    ("fox", "6 12 10 12 6 12 10 12", [vec2(6.1, 7.7), vec2(7.9, 7.7)]),
    ("cat", "2 2 10 6 18 12 6 4", [vec2(3.4, 4.8), vec2(4.0, 4.3)]),
    ("boat", "3 14 12½ 18 9", [vec2(4.6, 10.4), vec2(6.0, 10.4)]),
  )

  tab = open_studio(each(390, 1280), 800)
  choose(tab, "Apprentice", figure)
  expect tab.texts(css(".part-area")).join(" ") == areas
  for label in labels(tab) { expect not spots.any(spot => touches(label, spot)) }
}

// Points close together along a path. It knows just the commands that the markings use.
fn points_along(path: Str) -> List<Vec> {
  var spaced: Text = path
  for letter in ["M", "q", "l", "h", "v", "V", "a", "z"] {
    spaced = spaced.replace(letter, ";{letter} ")
  }

  var spots = List<Vec>(), start = vec2(0.0, 0.0), pen = start
  for command in spaced.split(';').list()[1..] {
    (letter, rest) = command.cut(' ')
    n = numbers_in(rest else "")
    if letter == "M" {
      (start, pen) = (vec2(n[0], n[1]), vec2(n[0], n[1]))
      continue
    }

    way = match (letter, n.size) {
      ("q", 4) | ("l", 2) | ("a", 7) => vec2(n[n.size - 2], n[n.size - 1])
      ("h", 1) => vec2(n[0], 0.0)
      ("v", 1) => vec2(0.0, n[0])
      ("V", 1) => vec2(0.0, n[0] - pen.y)
      ("z", 0) => start - pen
      else => panic("can't follow {command}")
    }

    bend = if letter == "q" { vec2(n[0], n[1]) } else { way / 2.0 }
    for step in 0..=100 {
      t = F64(step) / 100.0
      spots.push(
        pen
          + if letter == "a" {
            // The only arcs are round eyes, which hang from where they start.
            vec2((t * 6.3).sin(), 1.0 - (t * 6.3).cos()) * n[0]
          } else {
            (bend * t).mix(bend.mix(way, t), t)
          }
      )
    }

    pen = pen + way
  }

  spots
}

test "in every figure, each number is in its own part and clear of the paint" {
  set_time_limit(120s)
  tab = open_studio(each(390, 1280), 800)
  var misplaced = List<Text>()
  for figure in figures.nine {
    choose(tab, "Apprentice", figure.id())
    paint = points_along(tab.attribute(css(".markings"), "d") else panic("there's no paint"))
    (parts, numbers) = (figure.tiles(), labels(tab))
    expect not paint.is_empty() and tab.texts(css(".part-area")) == parts.map(coach.area)
    for index, label in numbers {
      if not is_in(parts[index], label.middle) or paint.any(spot => touches(label, spot)) {
        misplaced.push("{figure.id()} {index}")
      }
    }
  }

  expect misplaced == []
}

fn is_in(part: Tile, spot: Vec) -> Bool {
  part.edges().all(edge => {
    (from, to) = (drawing.at(edge.from), drawing.at(edge.to))
    (to - from).cross(spot - from) > 0.0
  })
}

// Points close together along the seams, the outline, and the outline that shows through the tiles.
fn points_on_lines(tab: BrowserTab) -> List<Vec> {
  ends = [".seams", ".mold .rim", ".rim.faint"].flat_map(selector => {
    numbers_in(tab.attribute(css(selector), "d") else panic("{selector} isn't drawn"))
  })

  ends.chunks(4).list().flat_map(n => {
    List.filled_by(201, step => vec2(n[0], n[1]).mix(vec2(n[2], n[3]), F64(step) / 200.0))
  })
}

fn comes_within(label: Patch, spot: Vec, margin: Vec) -> Bool {
  room = label.half_box + margin - (spot - label.middle).abs()
  room.x > 0.0 and room.y > 0.0
}

// Gives the part that each number is in.
fn expect_legible(tab: BrowserTab, parts: [Tile]) -> List<Int> {
  (numbers, texts, lines) = (labels(tab), tab.texts(css(".part-area")), points_on_lines(tab))
  var owners = List<Int>()
  for index, label in numbers {
    owner = parts.find_where(part => is_in(part, label.middle)) else panic("it's in no part")
    expect texts[index] == coach.area(parts[owner]) and not owners.has(owner)
    expect not numbers[..index].any(other => comes_within(label, other.middle, other.half_box))
    expect not lines.any(spot => comes_within(label, spot, vec2(0.03, 0.03)))
    owners.push(owner)
  }

  owners
}

fn open_figure(design: Design, width: Int) -> BrowserTab {
  tab = open_studio(width, 800)
  tab.visit("/#figure={design.code()}")
  tab
}

test "a fan of thin triangles and a sliver have numbers that can be read" {
  (code, areas) = each(
    ("040352627b1362727b2372827b3382927b46616ecd871b2a", "4½ 4½ 4½ 4½"),
    ("020303190414558588585468696ef60bfe89", "9 ½"),
  )

  design = Design.from_code(code) else panic("the code is damaged")
  tab = open_figure(design, each(390, 1280))
  expect tab.texts(css(".part-area")).join(" ") == areas
  _ = expect_legible(tab, Figure.kept(design).tiles())
}

test "any kept figure's numbers are all there, and can be read" {
  set_time_limit(120s)
  width = each(390, 1280)
  var rng = random.new(u32(width))
  tab = open_studio(width, 800)
  usual = labels(tab)[0].half_box.y
  for count in [3, 6, 12, 12] {
    for design in [fiddly_design(edit rng, count), random_design(edit rng)] {
      tab.visit("/#figure={design.code()}")
      (parts, numbers) = (Figure.kept(design).tiles(), labels(tab))
      owners = expect_legible(tab, parts)
      expect numbers.all(label => usual * 2.0 / 3.0 <= label.half_box.y <= usual * 1.001)
      expect owners.size == parts.size
    }
  }
}

test "the nine's numbers can all be read, and are at their usual size" {
  set_time_limit(120s)
  tab = open_studio(each(390, 1280), 800)
  usual = labels(tab)[0].half_box.y
  for figure in figures.nine {
    choose(tab, "Apprentice", figure.id())
    parts = figure.tiles()
    expect expect_legible(tab, parts) == List.filled_by(parts.size, index => index)
    for index, label in labels(tab) {
      place = numbering.clear_spot(figure, index) else drawing.middle_of(parts[index])
      expect (label.middle - place).length() < 0.03 and (label.half_box.y - usual).abs() < 0.001
    }
  }
}
