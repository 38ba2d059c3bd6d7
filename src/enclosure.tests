// A second way to find what cuts enclose, for other modules' tests. It shares nothing with
// sheet.stet, and unlike the flood fill in sheet.tests, it can follow curves.
//
// A place is enclosed if some loop along the cuts crosses the line due east of it an odd number of
// times. Lengths are in hundredths of a millimetre.
import vectors { Vec2, vec2 }
import ./geometry { Point }

// A cut as the model takes it: the points that it goes through, and how many sheets it cuts.
pub data Trace { path: List<Point>, depth: Int }

type Stretch { from: Vec2<F64>, to: Vec2<F64>, depth: Int }

// Where two stretches meet, on the sheets that both cut. The way between them leaves the first at
// `from` and joins the second at `to`, which are the same unless there's paper between them.
type Joint { first: Size, second: Size, from: Vec2<F64>, to: Vec2<F64>, depth: Int }

pub type Enclosure { stretches: List<Stretch>, joints: List<Joint> }

// Cuts also meet across any strip that's narrower than `within`.
pub fn Enclosure.new(cuts: [Trace], within: F64 = 0.0) -> Enclosure {
  var stretches = List<Stretch>(), joints = List<Joint>()
  for cut in cuts {
    points = cut.path.map(point => vec2(F64(point.x), F64(point.y)))
    for at in 1..points.size {
      stretches.push(Stretch { from: points[at - 1], to: points[at], depth: cut.depth })
    }
  }

  stretches.sort_by(stretch => min(stretch.from.x, stretch.to.x))
  for first, one in stretches {
    for second in first + 1..stretches.size {
      other = stretches[second]
      if min(other.from.x, other.to.x) > max(one.from.x, one.to.x) + within { break }
      if is_well_above(one, other, within) or is_well_above(other, one, within) { continue }
      depth = min(one.depth, other.depth)
      if meeting(one, other) is some(place) {
        joints.push(Joint { first, second, from: place, to: place, depth })
        continue
      }

      for (from, to) in bridges(one, other) {
        if (to - from).length() < within { joints.push(Joint { first, second, from, to, depth }) }
      }
    }
  }

  joints.sort_by(joint => -joint.depth)
  Enclosure { stretches, joints }
}

// The most that may drop out: a strip of half a millimetre can be drawn a tenth wider.
pub fn Enclosure.generous(cuts: [Trace]) -> Enclosure { Enclosure(cuts, within: 60.0) }

fn is_well_above(one: Stretch, other: Stretch, margin: F64) -> Bool {
  max(one.from.y, one.to.y) + margin < min(other.from.y, other.to.y)
}

// The shortest way between two stretches that don't meet is one of these.
fn bridges(one: Stretch, other: Stretch) -> [(Vec2<F64>, Vec2<F64>); 4] {
  [
    (one.from, nearest(other.from, other.to, one.from)),
    (one.to, nearest(other.from, other.to, one.to)),
    (nearest(one.from, one.to, other.from), other.from),
    (nearest(one.from, one.to, other.to), other.to),
  ]
}

// The place between `from` and `to` that's nearest to `place`.
fn nearest(from: Vec2<F64>, to: Vec2<F64>, place: Vec2<F64>) -> Vec2<F64> {
  along = to - from
  from + along * ((place - from).dot(along) / max(along.length_squared(), 1.0)).clamp(0.0, 1.0)
}

// The products here are whole numbers that a float holds exactly.
fn meeting(one: Stretch, other: Stretch) -> Vec2<F64>? {
  if one.from == other.from or one.from == other.to { return one.from }
  if one.to == other.from or one.to == other.to { return one.to }

  (along, across, apart) = (one.to - one.from, other.to - other.from, other.from - one.from)
  turn = along.cross(across)
  if turn == 0.0 { return none }
  (part, other_part) = (apart.cross(across) / turn, apart.cross(along) / turn)
  if 0.0 <= part <= 1.0 and 0.0 <= other_part <= 1.0 { one.from + along * part } else { none }
}

// How many sheets are missing at `place`.
pub fn Enclosure.depth_at(self, place: Vec2<F64>) -> Int {
  // Joined stretches form trees. Each knows whether the way to its parent has an odd count.
  var parents = List.filled_by(@stretches.size, index => (index, false))
  for joint in @joints {
    (first, is_first_odd) = root(edit parents, joint.first)
    (second, is_second_odd) = root(edit parents, joint.second)
    is_way_odd = passes_east(@stretches[joint.first].from, joint.from, place)
      != passes_east(@stretches[joint.second].from, joint.to, place)
    is_joint_odd = is_way_odd != passes_east(joint.from, joint.to, place)
    is_odd = is_joint_odd != (is_first_odd != is_second_odd)
    if first != second { parents[first] = (second, is_odd) } else if is_odd { return joint.depth }
  }

  0
}

fn root(edit parents: [(Int, Bool)], start: Int) -> (Int, Bool) {
  var at = start, is_odd = false
  while parents[at].0 != at {
    // Skipping a generation keeps the trees shallow.
    (parent, is_step_odd) = parents[at]
    parents[at] = (parents[parent].0, is_step_odd != parents[parent].1)
    is_odd = is_odd != parents[at].1
    at = parents[at].0
  }

  (at, is_odd)
}

fn passes_east(from: Vec2<F64>, to: Vec2<F64>, place: Vec2<F64>) -> Bool {
  (from.y > place.y) != (to.y > place.y)
    and from.x + (place.y - from.y) * (to.x - from.x) / (to.y - from.y) > place.x
}

// Where cuts cross, which is where the smallest pockets are.
pub fn Enclosure.crossings(self) -> List<Vec2<F64>> {
  @joints
    .filter(joint => not [@stretches[joint.first].from, @stretches[joint.first].to].has(joint.from))
    .map(joint => joint.from)
}

// A hole's corners are rounded to the grid, so this close to a cut, either answer is right. A cut
// through a strip has its end rounded too.
pub fn Enclosure.is_on_a_cut(self, place: Vec2<F64>) -> Bool {
  @is_near_a_cut(place, 1.0) or @joints.any(joint => {
    joint.from != joint.to and (nearest(joint.from, joint.to, place) - place).length() < 3.0
  })
}

pub fn Enclosure.is_near_a_cut(self, place: Vec2<F64>, margin: F64) -> Bool {
  @stretches.any(stretch => (nearest(stretch.from, stretch.to, place) - place).length() < margin)
}

test "three open cuts enclose a triangle, as deep as the shallowest" {
  cuts = [(-2, 0, 12, 0, 5), (0, -2, 0, 12, 3), (11, -1, -1, 11, 7)].map(
    ((x1, y1, x2, y2, depth)) => Trace {
      path: [Point { x: x1, y: y1 }, Point { x: x2, y: y2 }],
      depth,
    }
  )
  expect Enclosure(cuts).depth_at(vec2(2.5, 2.5)) == 3
  expect Enclosure(cuts).depth_at(vec2(-1.5, 2.5)) == 0
  expect Enclosure(cuts[..2]).depth_at(vec2(2.5, 2.5)) == 0
}

test "a cut that almost closes encloses its shape, if the strip is narrow enough" {
  path = [(0, 0), (20, 0), (10, 20), (10, 3)].map(((x, y)) => Point { x, y })
  expect Enclosure([Trace { path, depth: 2 }], within: 3.1).depth_at(vec2(12.5, 1.5)) == 2
  expect Enclosure([Trace { path, depth: 2 }], within: 3.1).depth_at(vec2(8.5, 1.5)) == 0
  expect Enclosure([Trace { path, depth: 2 }], within: 2.9).depth_at(vec2(12.5, 1.5)) == 0
}
