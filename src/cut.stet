// The cut that a ball has made: a mark on its flight for every half second.
import vectors { Vec2, vec2 }
import ./flight { Shot, Ticks, pass_ticks }
import ./geometry { Point }
import ./round { Swing }

// A cut is drawn straight between marks half a second apart, which keeps it within 0.12 mm of the
// flight.
const ticks_per_segment = 50

// Where a point of a cut is drawn, and where it would be if nothing were rounded, not even its aim
// in a ring. Both are in hundredths of a millimetre, and they're at most 0.05 mm apart.
pub data Mark { point: Point, exact: Vec2<F64> }

pub data Cut { marks: List<Mark> }

// The cut that a swing's ball has made, `flown` after it was struck.
pub fn Cut.new(swing: Swing, flown: Ticks) -> Cut {
  claim traces(result.path(), swing.shot, flown)

  end = min(flown, swing.shot.petals() * pass_ticks)
  angle = (swing.in_ring?.unrounding() else 0.0).to_radians()
  unrounding = vec2(angle.cos(), angle.sin())
  marks = List.filled_by(end.ceil_div(ticks_per_segment) + 1, at => {
    place = swing.shot.position(min(at * ticks_per_segment, end))
    Mark { point: nearest_point(place), exact: place.rotate(unrounding) * 100.0 }
  })

  Cut { marks }
}

// The points that it's drawn through.
pub fn Cut.path(self) -> List<Point> { @marks.map(mark => mark.point) }

// `place` is in millimetres.
pub fn nearest_point(place: Vec2<F64>) -> Point {
  Point { x: coordinate(place.x), y: coordinate(place.y) }
}

fn coordinate(millimetres: F64) -> geometry.Coordinate {
  (millimetres * 100.0).round().to_int(-50_000, 50_000) else panic("a ball is always on the paper")
}

// Whether `path` visits the flight every half second, and ends where the ball is after `flown`, or
// where its figure closed.
pub spec fn traces(path: [Point], shot: Shot, flown: Int) -> Bool {
  end = min(flown, shot.petals() * pass_ticks)
  end >= 0 and path.size == end.ceil_div(ticks_per_segment) + 1 and every at, point in path {
    point == nearest_point(shot.position(min(at * ticks_per_segment, end)))
  }
}
