// Makes cuts meet wherever they pass within half a millimetre, by cutting through the gap.
//
// A cut is only close to its flight, so the cuts of two flights that touch can miss each other, by
// up to 0.24 mm. And any limit has gaps that are right on it, so a gap is measured before its cuts'
// points, or a ring's aims, are rounded. That makes it the same at every petal, and they all fall
// on one side of the limit.
import vectors { Vec2 }
import ./cut { Mark }
import ./geometry { Point, Segment }
import ./grid { Grid }
import ./sheet { Sheet }

// In hundredths of a millimetre, as are all the lengths here.
const limit = 50

// Rounding changes the gap between two cuts by less than this.
const slack = 10

// A straight piece of a cut, which has paper on its left.
type Stretch { from: Mark, to: Mark }

// A mark, and the ones next to it on its cut. An end has just one, which is given twice.
type Turn { mark: Mark, sides: [Mark; 2], is_end: Bool }

// The shortest way from a turn to a piece of a cut.
type Gap { way: Vec2<F64>, to: Segment }

// What's along the edges of the holes. A gap anywhere else has no paper to hold.
type Rim {
  turns: Set<(Size, Size)> = Set(),  // by their cut, and their place in it
  stretches: Grid<Stretch> = Grid(),
}

// The outline of each hole, as a Sheet gives it, once the narrow gaps have been cut through.
pub fn holes(edit sheet: Sheet) -> List<List<Point>> {
  found = sheet.holes()
  rim = Rim(sheet, found.edges)
  var is_changed = false
  for (cut, at) in rim.turns {
    turn = turn_at(sheet.cuts[cut].marks, at)
    for gap in fewest(rim.gaps_from(turn)) {
      sheet.branch(cut, gap.to.bridge_from(turn.mark.point))
      is_changed = true
    }
  }

  if is_changed { sheet.holes().outlines } else { found.outlines }
}

fn Rim.new(sheet: Sheet, edges: Set<Segment>) -> Rim {
  var rim = Rim {}, seen = Set<(u64, u64, u64, u64)>()
  for edge in edges {
    // Of two cuts that nearly coincide, rounding may have hidden the one that's really outside.
    for span in sheet.spans_beside(edge, slack) {
      (from, to) = (sheet.cuts[span.cut].marks[span.from], sheet.cuts[span.cut].marks[span.to])

      // A thousand balls may have cut the very same stretch.
      key = (from.exact.x.bits(), from.exact.y.bits(), to.exact.x.bits(), to.exact.y.bits())
      if seen.has(key) { continue }
      seen.add(key)

      stretch = Stretch { from, to }
      rim.turns.extend([(span.cut, span.from), (span.cut, span.to)])
      rim.stretches.add(stretch, stretch.segment(), limit + slack)
    }
  }

  rim
}

fn Stretch.segment(self) -> Segment { Segment { from: @from.point, to: @to.point } }

fn turn_at(marks: [Mark], at: Size) -> Turn {
  last = marks.size - 1
  is_closed = marks[0] == marks[last]
  back = if at > 0 { at - 1 } else if is_closed { last - 1 } else { 1 }
  on = if at < last { at + 1 } else if is_closed { 1 } else { last - 1 }
  Turn { mark: marks[at], sides: [marks[back], marks[on]], is_end: back == on }
}

fn Rim.gaps_from(self, turn: Turn) -> List<Gap> {
  var gaps = List<Gap>()
  @stretches.for_each_near(turn.mark.point.segment(), 0, stretch => {
    if turn.gap_to(stretch) is some(gap) { gaps.push(gap) }
  })

  gaps
}

// A gap is only cut where it's narrowest, which is where one side juts towards the other. So the
// paper still comes to a point between two cuts that cross.
fn Turn.gap_to(self, other: Stretch) -> Gap? {
  (along, apart) = (other.to.exact - other.from.exact, @mark.exact - other.from.exact)
  juts = @is_end or @sides.all(side => along.cross(side.exact - @mark.exact) <= 0.0)
  if not juts { return none }

  way = along * (apart.dot(along) / along.length_squared()).clamp(0.0, 1.0) - apart
  if way.length() > F64(limit) { return none }

  to = other.segment()
  has_met = @sides.any(side => to.touches(Segment { from: @mark.point, to: side.point }))
  if has_met { none } else { Gap { way, to } }
}

// Among crowded cuts, a turn has many gaps. We leave one whose far end is clearly nearer to a
// shorter one's than to the turn, since the narrower gap between those ends gets closed too.
fn fewest(take gaps: List<Gap>) -> List<Gap> {
  gaps.sort_by(gap => gap.way.length())
  var kept = List<Gap>()
  for gap in gaps {
    if kept.all(shorter => (gap.way - shorter.way).length() + 1.0 > gap.way.length()) {
      kept.push(gap)
    }
  }

  kept
}
