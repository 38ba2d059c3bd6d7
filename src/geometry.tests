import vectors { vec2 }

fn segment(x1: Coordinate, y1: Coordinate, x2: Coordinate, y2: Coordinate) -> Segment {
  Segment { from: Point { x: x1, y: y1 }, to: Point { x: x2, y: y2 } }
}

test "segments can cross between grid points" {
  corner = segment(0, 0, 3, 0).crossing(segment(1, -1, 2, 2)) else panic("they cross")
  expect corner.x * 3 == corner.scale * 4 and corner.y == 0
  expect corner.nearest_point() == Point { x: 1, y: 0 }
  expect segment(0, 0, 3, 0).has(corner) and not segment(0, 0, 1, 0).has(corner)
}

expect segment(0, 0, 3, 0).crossing(segment(1, 1, 2, 2)) is none
expect segment(0, 0, 3, 0).crossing(segment(1, 0, 2, 0)) is none
expect Corner { x: -5, y: 8, scale: 3 }.nearest_point() == Point { x: -2, y: 3 }

test "a crossing is on both lines, anywhere on the paper" (first: Segment, second: Segment) {
  if first.crossing(second) is some(corner) {
    expect first.side(corner) == 0 and second.has(corner)
    expect not first.is_before(corner, corner)
  }
}

test "ways out are ordered from a sharp left turn to turning back" {
  eastward = segment(-1, 0, 0, 0)
  ways = [(-1, -1), (0, -1), (1, -1), (1, 0), (1, 1), (-1, 1), (-1, 0)].map(
    ((x, y)) => segment(0, 0, x, y)
  )
  for i, first in ways {
    for j, second in ways { expect eastward.is_further_left(first, second) == (i < j) }
  }
}

// On a grid this small, segments often overlap, share an end or just miss one.
type Near = Int where -8 <= it <= 8

expect segment(0, 0, 4, 0).touches(segment(4, 0, 6, 0))
expect segment(1, 0, 2, 0).touches(segment(0, 0, 6, 0))
expect not segment(0, 0, 4, 0).touches(segment(5, 0, 6, 0))
expect not segment(0, 0, 4, 0).touches(segment(2, 1, 2, 5))

test "a bridge reaches its segment, and is hardly longer than it has to be" (x: Near, y: Near) {
  other = segment(0, 0, x, y)
  if other.from == other.to { return }
  for across in -12..=12 {
    for down in -12..=12 {
      start = Point { x: across, y: down }
      if other.has(start.corner()) { continue }
      bridge = other.bridge_from(start)
      expect bridge.from == start and bridge.touches(other)

      for part in 0..=10 {
        place = vec2(F64(x * part), F64(y * part)) / 10.0
        expect F64(bridge.dot(bridge)).sqrt()
          < (place - vec2(F64(across), F64(down))).length() + 3.0
      }
    }
  }
}
