// Makes cuts meet wherever they pass within half a millimetre, by cutting through the strip of
// paper between them.
//
// A cut is only close to its flight, so the cuts of two flights that touch can miss each other, by
// up to 0.24 mm. And any limit has strips that are right on it, so a strip is measured before its
// cuts' points, or a ring's aims, are rounded. That makes it the same at every petal, and they all
// fall on one side of the limit.
import vectors { Vec2 }
import ./cut { Mark }
import ./geometry { Point, Segment }
import ./grid { Grid }
import ./sheet { Sheet }

// In hundredths of a millimetre, as are all the lengths here.
const limit = 50

// Rounding changes the width of a strip by less than this.
const slack = 10

// One strip only counts as narrower than another by this much, which is far more than any error in
// the floats that measure them.
const clearly_narrower = 1.0

// A straight piece of a cut, which has paper on its left.
type Stretch { from: Mark, to: Mark }

// A mark, and the ones next to it on its cut. An end has just one, which is given twice.
type Vertex { mark: Mark, sides: [Mark; 2], is_end: Bool }

// The paper between a vertex and a piece of a cut. `across` is the shortest way from one to the
// other.
type Strip { across: Vec2<F64>, to: Segment }

// What's along the edges of the holes. A strip anywhere else has no paper to hold.
type Rim {
  vertices: Set<(Size, Size)> = Set(),  // by their cut, and the index of their mark
  stretches: Grid<Stretch> = Grid(),
}

// The outline of each hole, as a Sheet gives it, once the narrow strips have been cut through.
pub fn holes(edit sheet: Sheet) -> List<List<Point>> {
  found = sheet.holes()
  rim = Rim(sheet, found.edges)
  var is_changed = false
  for (cut, at) in rim.vertices {
    vertex = vertex_at(sheet.cuts[cut].marks, at)
    for strip in fewest(rim.strips_from(vertex)) {
      sheet.branch(cut, strip.to.bridge_from(vertex.mark.point))
      is_changed = true
    }
  }

  if is_changed { sheet.holes().outlines } else { found.outlines }
}

fn Rim.new(sheet: Sheet, edges: Set<Segment>) -> Rim {
  var rim = Rim {}, seen = Set<(u64, u64, u64, u64)>()
  for edge in edges {
    // Of two cuts that nearly coincide, rounding may have hidden the one that's really outside.
    for span in sheet.spans_beside(edge, slack) {
      (from, to) = (sheet.cuts[span.cut].marks[span.from], sheet.cuts[span.cut].marks[span.to])

      // A thousand balls may have cut the very same stretch.
      key = (from.exact.x.bits(), from.exact.y.bits(), to.exact.x.bits(), to.exact.y.bits())
      if seen.has(key) { continue }
      seen.add(key)

      stretch = Stretch { from, to }
      rim.vertices.extend([(span.cut, span.from), (span.cut, span.to)])
      rim.stretches.add(stretch, stretch.segment(), limit + slack)
    }
  }

  rim
}

fn Stretch.segment(self) -> Segment { Segment { from: @from.point, to: @to.point } }

fn vertex_at(marks: [Mark], at: Size) -> Vertex {
  last = marks.size - 1
  is_closed = marks[0] == marks[last]
  back = if at > 0 { at - 1 } else if is_closed { last - 1 } else { 1 }
  on = if at < last { at + 1 } else if is_closed { 1 } else { last - 1 }
  Vertex { mark: marks[at], sides: [marks[back], marks[on]], is_end: back == on }
}

fn Rim.strips_from(self, vertex: Vertex) -> List<Strip> {
  var strips = List<Strip>()
  @stretches.for_each_near(vertex.mark.point.segment(), 0, stretch => {
    if vertex.strip_to(stretch) is some(strip) { strips.push(strip) }
  })

  strips
}

// A strip is only cut where it's narrowest, which is where one side juts towards the other. So the
// paper still comes to a point between two cuts that cross.
fn Vertex.strip_to(self, other: Stretch) -> Strip? {
  if not @juts_towards(other) { return none }

  (along, apart) = (other.to.exact - other.from.exact, @mark.exact - other.from.exact)
  across = along * (apart.dot(along) / along.length_squared()).clamp(0.0, 1.0) - apart
  if across.length() > F64(limit) { return none }

  to = other.segment()
  has_met = @sides.any(side => to.touches(Segment { from: @mark.point, to: side.point }))
  if has_met { none } else { Strip { across, to } }
}

// Whether its cut comes no nearer to `other` on either side of it, or else ends here.
fn Vertex.juts_towards(self, other: Stretch) -> Bool {
  @is_end or @sides.all(side => other.is_no_nearer_after(side.exact - @mark.exact))
}

// Whether a step on the paper beside it goes further from it, or along it. The paper is on its
// left, and with y pointing down, that's where a cross product is negative.
fn Stretch.is_no_nearer_after(self, step: Vec2<F64>) -> Bool {
  (@to.exact - @from.exact).cross(step) <= 0.0
}

// Among crowded cuts, a vertex has many strips, and most of them needn't be cut.
fn fewest(take strips: List<Strip>) -> List<Strip> {
  strips.sort_by(strip => strip.across.length())
  var kept = List<Strip>()
  for strip in strips {
    if not kept.any(narrower => narrower.stands_in_for(strip)) { kept.push(strip) }
  }

  kept
}

// If the far sides of a vertex's two strips are nearer to each other than `wider` is wide, the
// strip between them gets cut too, and so `wider` needn't be. That only holds if it's really
// narrower, or two strips of one width could each be left for the other.
fn Strip.stands_in_for(self, wider: Strip) -> Bool {
  between_far_sides = (wider.across - @across).length()
  between_far_sides + clearly_narrower <= wider.across.length()
}
