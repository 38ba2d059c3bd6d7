import vectors { vec2 }
import ./cut { Mark }
import ./outlines { is_in_a_hole, place_of }

fn outlines_of(paths: [List<(Int, Int)>]) -> List<List<Point>> {
  var sheet = Sheet.new()
  for path in paths {
    marks = path.map(((x, y)) => Mark { point: Point { x, y }, exact: vec2(F64(x), F64(y)) })
    sheet.cut(Cut { marks })
  }

  sheet.holes().outlines
}

fn holes_of(paths: [List<(Int, Int)>]) -> List<List<(Int, Int)>> {
  outlines_of(paths).map(hole => hole.map(point => (Int(point.x), Int(point.y))))
}

fn square(low: Int, high: Int) -> List<(Int, Int)> {
  [(low, low), (high, low), (high, high), (low, high), (low, low)]
}

expect holes_of([[], [(1, 1)], [(2, 2), (2, 2)]]).is_empty()
expect holes_of([[(0, 0), (5, 0), (5, 5)]]) == [[(0, 0), (5, 0), (5, 5), (5, 0)]]

test "a shape drops out once, along with the cuts inside it" {
  expect holes_of([square(2, 4), square(0, 9), square(0, 9)]) == [square(0, 9).first_items(4)]
  expect holes_of([square(0, 2), square(5, 9)]).size == 2
}

test "each of many separate shapes drops out, in whatever order they were cut" {
  lows = [40, 0, 70, 20, 60, 10, 50, 30]
  expect holes_of(lows.map(low => square(low, low + 5)))
    == lows.sorted().map(low => copy square(low, low + 5).first_items(4))
}

test "three open cuts drop the triangle between them" {
  expect holes_of([[(-2, 0), (12, 0)], [(0, -2), (0, 12)], [(11, -1), (-1, 11)]]) == [
    [
      (-2, 0),
      (0, 0),
      (0, -2),
      (0, 0),
      (10, 0),
      (11, -1),
      (10, 0),
      (12, 0),
      (10, 0),
      (0, 10),
      (0, 12),
      (0, 10),
      (-1, 11),
      (0, 10),
      (0, 0),
    ],
  ]
}

// The model is a board of squares, each in four triangles. Cuts run along their sides, so they
// often overlap and meet, and flooding the triangles from outside says exactly which ones stay.
const board = 5

type OnBoard = Int where 0 <= it <= board
type Heading = Int where 0 <= it < 8
data Stroke { heading: Heading, length: OnBoard }
data Doodle { x: OnBoard, y: OnBoard, strokes: List<Stroke> }

const compass = [(1, 0), (1, 1), (0, 1), (-1, 1), (-1, 0), (-1, -1), (0, -1), (1, -1)]

// The model counts 12 to a square. Each wall is named by its midpoint.
fn draw(doodle: Doodle, edit walls: Set<(Int, Int)>) -> List<(Int, Int)> {
  var x: Int = doodle.x * 12, y: Int = doodle.y * 12
  var path: List<(Int, Int)> = [(x, y)]
  for stroke in doodle.strokes {
    (dx, dy) = compass[stroke.heading]
    for _ in 0..=stroke.length {
      if not (0 <= x + dx <= board * 12 and 0 <= y + dy <= board * 12) { break }
      for step in [3, 6, 9] { walls.add((x + dx * step, y + dy * step)) }
      x += dx * 12
      y += dy * 12
    }

    path.push((x, y))
  }

  path
}

// A triangle is named by its square's centre, and the way that it faces.
fn flood(walls: Set<(Int, Int)>) -> Set<(Int, Int, Int, Int)> {
  var reached = Set<(Int, Int, Int, Int)>(), open: List<(Int, Int, Int, Int)> = [(-6, -6, 1, 0)]
  while open.pop() is some((x, y, dx, dy)) {
    if min(x, y) < -6 or max(x, y) > board * 12 + 6 or reached.has((x, y, dx, dy)) { continue }
    reached.add((x, y, dx, dy))
    if not walls.has((x + 6 * dx, y + 6 * dy)) { open.push((x + 12 * dx, y + 12 * dy, -dx, -dy)) }
    for (ex, ey) in [(dy, dx), (-dy, -dx)] {
      if not walls.has((x + 3 * (dx + ex), y + 3 * (dy + ey))) { open.push((x, y, ex, ey)) }
    }
  }

  reached
}

// Shearing the board changes no answer, but gives the cuts other slopes and spreads them over
// cells.
fn sheared(x: Int, y: Int, shear: Int) -> (Int, Int) { (x * 31 + y * shear - 900, y * 17 - 500) }

fn expect_same_as_flood(doodles: [Doodle], shear: Int) {
  var walls = Set<(Int, Int)>(), paths = List<List<(Int, Int)>>()
  for doodle in doodles {
    paths.push(draw(doodle, edit walls).map(((x, y)) => sheared(x, y, shear)))
  }

  (holes, stays) = (outlines_of(paths), flood(walls))
  for x in 6..board * 12 by 12 {
    for y in 6..board * 12 by 12 {
      for (dx, dy) in [(1, 0), (0, 1), (-1, 0), (0, -1)] {
        (across, down) = sheared(x + 4 * dx, y + 4 * dy, shear)
        place = place_of(Point { x: across, y: down })
        expect is_in_a_hole(holes, place) != stays.has((x, y, dx, dy))
      }
    }
  }
}

test "what drops out is what a flood from the edge can't reach" (doodles: List<Doodle>, shear: i8) {
  expect_same_as_flood(doodles, shear)
}
