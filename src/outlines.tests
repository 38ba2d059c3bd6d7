// Says where a place is among outlines and holes, for other modules' tests. A place is in
// millimetres from the planet's centre.
import vectors { Vec2, vec2 }
import ./geometry { Point }
import ./stack { Layer }

pub type Place = Vec2<F64>

pub fn place_of(point: Point) -> Place { vec2(F64(point.x), F64(point.y)) / 100.0 }

pub fn places_of(path: [Point]) -> List<Place> { path.map(point => place_of(point)) }

pub fn clockwise(place: Place, radians: F64) -> Place {
  place.rotate(vec2(radians.cos(), radians.sin()))
}

// How many times an outline goes clockwise round `place`.
pub fn winding(outline: [Place], place: Place) -> Int {
  var laps = 0
  for at, corner in outline {
    (from, to) = (corner - place, outline[(at + 1) % outline.size] - place)
    if from.y <= 0.0 and to.y > 0.0 and from.cross(to) > 0.0 { laps += 1 }
    if to.y <= 0.0 and from.y > 0.0 and from.cross(to) < 0.0 { laps -= 1 }
  }

  laps
}

pub fn goes_round(path: [Point], place: Place) -> Bool { winding(places_of(path), place) != 0 }

// This goes by the even-odd rule, as the picture does, so two holes that overlap cancel out.
pub fn is_in_a_hole(holes: [List<Point>], place: Place) -> Bool {
  holes.sum(hole => winding(places_of(hole), place)) % 2 != 0
}

// How many sheets are missing at a place.
pub fn depth_at(stack: [Layer], x: F64, y: F64) -> Int {
  stack.count(layer => layer.holes.any(hole => goes_round(hole, vec2(x, y))))
}

test "an outline winds round the places inside it, once for each lap" {
  square = [vec2(0.0, 0.0), vec2(2.0, 0.0), vec2(2.0, 2.0), vec2(0.0, 2.0)]
  expect winding(square, vec2(1.0, 1.0)) == 1 and winding(square, vec2(-1.0, 0.0)) == 0
  expect winding(square.reversed() + square.reversed(), vec2(1.0, 1.0)) == -2
}
