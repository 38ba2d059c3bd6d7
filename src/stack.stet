// The stack of paper, and what a round has done to it.
import vectors { vec2 }
import ./flight { Shot, Ticks, pass_ticks }
import ./geometry { Point }
import ./meeting { Mark, Paper }
import ./ring
import ./round { Round, Swing }

// One more than the deepest club cuts, so there's always a sheet left to show.
pub const sheet_count = 11

// A cut is drawn straight between points half a second apart, which keeps it within 0.12 mm of the
// flight.
const ticks_per_segment = 50

pub data Layer {
  holes: List<List<Point>>,
  scores: List<List<Point>>,  // left by balls that cut every sheet above this one, but not this
}

// Whether `path` visits the flight every half second, and ends where the ball is after `flown`, or
// where its figure closed.
spec fn traces(path: [Point], shot: Shot, flown: Int) -> Bool {
  end = min(flown, shot.petals() * pass_ticks)
  end >= 0
    and path.size == end.ceil_div(ticks_per_segment) + 1
    and every at, point in path { point == point_at(shot, min(at * ticks_per_segment, end)) }
}

// Whether there's one path for each ball of this depth, which traces its flight up to the clock.
spec fn are_cuts_of(paths: [List<Point>], played: Round, depth: Int) -> Bool {
  balls = played.balls.filter(ball => ball.swing.depth == depth)
  paths.size == balls.size and every at, ball in balls {
    traces(paths[at], ball.swing.shot, played.clock - ball.struck_at)
  }
}

// From the top sheet down.
pub fn layers(played: Round) -> List<Layer> {
  claim result.size == sheet_count
  claim every sheets_above, layer in result { are_cuts_of(layer.scores, played, sheets_above) }

  // A sheet has every cut that the one below it has, so we work upwards and keep adding to one.
  var from_bottom = List<Layer>(), paper = Paper.new()
  for sheets_above in reverse 0..sheet_count {
    invariant from_bottom.size == sheet_count - sheets_above
    invariant every at, layer in from_bottom {
      are_cuts_of(layer.scores, played, sheet_count - 1 - at)
    }

    holes = match from_bottom.last() {
      some(below) if below.scores.is_empty() => below.holes
      else => paper.holes()
    }

    balls = played.balls.filter(ball => ball.swing.depth == sheets_above)
    scores = balls.map(ball => cut_path(ball.swing.shot, played.clock - ball.struck_at))
    for at, ball in balls {
      paper.cut(marks(scores[at], ball.swing, played.clock - ball.struck_at))
    }

    from_bottom.push(Layer { holes, scores })
  }

  from_bottom.reversed()
}

fn cut_path(shot: Shot, flown: Ticks) -> List<Point> {
  claim traces(result, shot, flown)

  end = min(flown, shot.petals() * pass_ticks)
  var path = List<Point>()
  for age in 0..end by ticks_per_segment { path.push(point_at(shot, age)) }
  path.push(point_at(shot, end))
  path
}

// Pairs each point of a swing's cut with where it would be if nothing were rounded, not even its
// aim in a ring. That's at most 0.05 mm away.
fn marks(path: [Point], swing: Swing, flown: Ticks) -> List<Mark> {
  angle = ring.unrounding(swing.step, swing.folds).to_radians()
  turn = vec2(angle.cos(), angle.sin())
  List.filled_by(path.size, at => Mark {
    point: path[at],
    exact: swing.shot.position(min(at * ticks_per_segment, flown)).rotate(turn) * 100.0,
  })
}

fn point_at(shot: Shot, age: Ticks) -> Point {
  place = shot.position(age)
  Point { x: coordinate(place.x), y: coordinate(place.y) }
}

fn coordinate(millimetres: F64) -> geometry.Coordinate {
  (millimetres * 100.0).round().to_int(-50_000, 50_000) else panic("a ball is always on the paper")
}
