// Finds what drops out of a sheet of paper: everything that its cuts part from its edge.
//
// We walk round the outside of the cuts, always taking the leftmost way on, as in a maze. That only
// visits the crossings at the edge of a hole, and none of the many inside it.
import ./cut { Cut }
import ./geometry { Corner, Point, Segment }
import ./grid { Grid }

// `cut` is its index in the sheet's cuts, and `at` is the index of the mark that it ends at. A
// branch doesn't end at one.
type Piece { segment: Segment, cut: Size, at: Size? }

// A piece of one of the sheet's cuts, by the indexes of the marks at its ends.
pub data Span { cut: Size, from: Size, to: Size }

pub data Holes {
  outlines: List<List<Point>> = [],
  edges: Set<Segment> = Set(),  // the pieces that the outlines follow, with the paper on their left
}

pub type Sheet {
  pub readonly cuts: List<Cut> = [],
  leftmost: List<Point> = [],  // of each cut
  pieces: List<Piece> = [],
  grid: Grid<Size> = Grid(),  // the index of each piece
}

// One stretch of a walk, which leaves `start` along `segment`.
type Leg { start: Corner, segment: Segment }

pub fn Sheet.new() -> Sheet { Sheet {} }

// A piece has to have a direction. So of several marks in a row at one point, only the first is
// kept, and a cut that never leaves its first point isn't kept at all.
pub fn Sheet.cut(edit self, take cut: Cut) {
  cut.marks.dedup_by(mark => mark.point)
  if cut.marks.size < 2 { return }

  path = cut.path()
  for at in 1..path.size {
    @add(Piece { segment: Segment { from: path[at - 1], to: path[at] }, cut: @cuts.size, at })
  }

  @leftmost.push(path.min_by(point => (point.x, point.y)) else panic("the path isn't empty"))
  @cuts.push(cut)
}

// Adds a segment that starts on a cut, and counts as part of it.
pub fn Sheet.branch(edit self, cut: Size, segment: Segment) {
  require segment.from != segment.to

  @add(Piece { segment, cut, at: none })
  if (segment.to.x, segment.to.y) < (@leftmost[cut].x, @leftmost[cut].y) {
    @leftmost[cut] = segment.to
  }
}

fn Sheet.add(edit self, piece: Piece) {
  @grid.add(@pieces.size, piece.segment, 0)
  @pieces.push(piece)
}

// The outline of each hole, clockwise. Holes don't touch, and none is inside another. Where a cut
// encloses nothing, the outline runs out along it and back, as a slit.
pub fn Sheet.holes(self) -> Holes {
  var holes = Holes {}, is_done = List.filled(@cuts.size, false)

  // Going from left to right means that each walk starts outside everything that's left.
  order =
    List.filled_by(@cuts.size, cut => cut).sorted_by(cut => (@leftmost[cut].x, @leftmost[cut].y))
  for first in order {
    if is_done[first] { continue }
    legs = @walk_round(@leftmost[first], edit is_done)
    for cut, point in @leftmost { is_done[cut] = is_done[cut] or encloses(legs, point) }
    holes.outlines.push(legs.map(leg => leg.start.nearest_point()))
    for leg in legs { holes.edges.add(leg.segment) }
  }

  holes
}

// The pieces of cuts whose ends are within `slack` of the segment's, heading its way. One may be
// listed more than once.
pub fn Sheet.spans_beside(self, segment: Segment, slack: Int) -> List<Span> {
  var spans = List<Span>()
  @for_each_piece(segment.from.segment(), slack, piece => {
    (from, to, cut) = (piece.segment.from, piece.segment.to, piece.cut)
    at = piece.at else return
    if piece.segment.dot(segment) > 0 {
      if from.is_near(segment.from, slack) and to.is_near(segment.to, slack) {
        spans.push(Span { cut, from: at - 1, to: at })
      }
    } else if to.is_near(segment.from, slack) and from.is_near(segment.to, slack) {
      spans.push(Span { cut, from: at, to: at - 1 })
    }
  })

  spans
}

// Walks round the cuts whose leftmost point is `start`, and marks each cut that it meets.
fn Sheet.walk_round(self, start: Point, edit is_met: [Bool]) -> List<Leg> {
  eastward = Segment { from: Point { x: 0, y: 0 }, to: Point { x: 1, y: 0 } }
  around_start = @pieces_near(start.segment())
  first = leftmost_way(around_start, start.corner(), eastward, edit is_met)

  var legs = List<Leg>(), leg = first
  loop {
    legs.push(leg)
    near = @pieces_near(leg.segment)
    leg = leftmost_way(near, next_corner(near, leg), leg.segment, edit is_met)
    if leg.start.is_at(start) and leg.segment.heads_with(first.segment) { return legs }
  }
}

// Includes every piece that touches `segment`, perhaps more than once.
fn Sheet.pieces_near(self, segment: Segment) -> List<Piece> {
  var near = List<Piece>()
  @for_each_piece(segment, 0, piece => {
    if piece.segment.may_touch(segment) { near.push(piece) }
  })

  near
}

// Visits every piece that's within `margin` of `segment`, and some that aren't.
fn Sheet.for_each_piece(self, segment: Segment, margin: Int, visit: fn(Piece)) {
  @grid.for_each_near(segment, margin, index => visit(@pieces[index]))
}

// The first place after the start of `leg` where another piece meets it, or else its end.
fn next_corner(near: [Piece], leg: Leg) -> Corner {
  along = leg.segment
  var next = along.to.corner()
  for piece in near {
    // A piece that lies along the leg meets it at each of its own ends.
    crossing = along.crossing(piece.segment)
    for end in [piece.segment.from, piece.segment.to] {
      corner = crossing else end.corner()
      if along.side(corner) == 0
          and along.is_before(leg.start, corner)
          and along.is_before(corner, next) {
        next = corner
      }
    }
  }

  next
}

fn leftmost_way(near: [Piece], corner: Corner, arrival: Segment, edit is_met: [Bool]) -> Leg {
  var best: Segment? = none
  for piece in near {
    if not piece.segment.has(corner) { continue }
    is_met[piece.cut] = true
    for way in [piece.segment, piece.segment.reversed()] {
      if corner.is_at(way.to) { continue }
      if best is not some(other) or arrival.is_further_left(way, other) { best = way }
    }
  }

  Leg { start: corner, segment: best else panic("every corner is on a cut") }
}

// Whether a walk goes round `point`, which isn't on it. This counts the legs due east of the point.
fn encloses(legs: [Leg], point: Point) -> Bool {
  var is_inside = false
  for at, leg in legs {
    end = legs[(at + 1) % legs.size].start
    (starts_below, ends_below) =
      (leg.start.y > point.y * leg.start.scale, end.y > point.y * end.scale)
    if starts_below != ends_below and (leg.segment.side(point.corner()) > 0) == ends_below {
      is_inside = not is_inside
    }
  }

  is_inside
}
