// Exact geometry on the paper. Symmetric rounds are full of cuts that coincide, or that meet three
// at a point, where floats would give answers that contradict each other.

// In hundredths of a millimetre from the planet's centre.
pub type Coordinate = Int where -50_000 <= it <= 50_000
pub data Point { x: Coordinate, y: Coordinate }

// A short, straight piece of a cut.
pub data Segment { from: Point, to: Point }

// The point (x / scale, y / scale), which needn't be on the grid. It's where segments meet.
pub data Corner { x: i128, y: i128, scale: i128 } where scale > 0

pub fn Point.corner(self) -> Corner { Corner { x: @x, y: @y, scale: 1 } }

// The segment of no length that's just this point.
pub fn Point.segment(self) -> Segment { Segment { from: self, to: self } }

// Whether it's within `slack` of `other`, both across and down.
pub fn Point.is_near(self, other: Point, slack: Int) -> Bool {
  (@x - other.x).abs() <= slack and (@y - other.y).abs() <= slack
}

pub fn Corner.is_at(self, point: Point) -> Bool {
  @x == point.x * @scale and @y == point.y * @scale
}

pub fn Corner.nearest_point(self) -> Point {
  Point { x: Int(nearest(@x, @scale)), y: Int(nearest(@y, @scale)) }
}

fn nearest(value: i128, scale: i128) -> i128 {
  (2 * value + if value < 0 { -scale } else { scale }) / (2 * scale)
}

fn Segment.dx(self) -> Int { @to.x - @from.x }
fn Segment.dy(self) -> Int { @to.y - @from.y }
fn Segment.cross(self, other: Segment) -> Int { @dx() * other.dy() - @dy() * other.dx() }
pub fn Segment.dot(self, other: Segment) -> Int { @dx() * other.dx() + @dy() * other.dy() }

pub fn Segment.reversed(self) -> Segment { Segment { from: @to, to: @from } }

pub fn Segment.heads_with(self, other: Segment) -> Bool { @cross(other) == 0 and @dot(other) > 0 }

// Positive on the right of the segment's line as it's seen on the page, and 0 on the line.
pub fn Segment.side(self, corner: Corner) -> i128 {
  @dx() * (corner.y - @from.y * corner.scale) - @dy() * (corner.x - @from.x * corner.scale)
}

// Whether `first` comes strictly before `second`, in this segment's direction.
pub fn Segment.is_before(self, first: Corner, second: Corner) -> Bool {
  (first.x * @dx() + first.y * @dy()) * second.scale
    < (second.x * @dx() + second.y * @dy()) * first.scale
}

pub fn Segment.has(self, corner: Corner) -> Bool {
  @side(corner) == 0
    and not @is_before(corner, @from.corner())
    and not @is_before(@to.corner(), corner)
}

// A quick test, which is only false if one segment is wholly to one side of the other's line.
pub fn Segment.may_touch(self, other: Segment) -> Bool {
  not @has_to_one_side(other) and not other.has_to_one_side(self)
}

pub fn Segment.touches(self, other: Segment) -> Bool {
  if not @may_touch(other) { return false }

  // Two that are on one line still have to overlap.
  @cross(other) != 0
    or @has(other.from.corner())
    or @has(other.to.corner())
    or other.has(@from.corner())
}

// The shortest way from `start` to this segment, give or take a step of the grid. It ends on the
// grid, on the segment or just beyond it.
pub fn Segment.bridge_from(self, start: Point) -> Segment {
  require @from != @to, not @has(start.corner())

  whole = @dot(self)
  part = @dot(Segment { from: @from, to: start }).clamp(0, whole)
  (x, y) = (@dx() * part, @dy() * part)
  for across in [x.floor_div(whole), x.ceil_div(whole)] {
    for down in [y.floor_div(whole), y.ceil_div(whole)] {
      bridge = Segment { from: start, to: Point { x: @from.x + across, y: @from.y + down } }
      if bridge.to != start and @touches(bridge) { return bridge }
    }
  }

  // They all slipped past an end.
  Segment { from: start, to: if 2 * part < whole { @from } else { @to } }
}

fn Segment.has_to_one_side(self, other: Segment) -> Bool {
  start = @cross(Segment { from: @from, to: other.from })
  end = @cross(Segment { from: @from, to: other.to })
  (start > 0 and end > 0) or (start < 0 and end < 0)
}

// Where `other` crosses or touches this segment's line. It's none if they're parallel.
pub fn Segment.crossing(self, other: Segment) -> Corner? {
  (start, end) = (@side(other.from.corner()), @side(other.to.corner()))
  if start == end or @has_to_one_side(other) { return none }

  sign: i128 = if start > end { 1 } else { -1 }
  Corner {
    x: sign * (start * other.to.x - end * other.from.x),
    y: sign * (start * other.to.y - end * other.from.y),
    scale: sign * (start - end),
  }
}

// Whether someone who arrives along this segment has `first` further to their left than `second`.
// Turning back counts as furthest to the right.
pub fn Segment.is_further_left(self, first: Segment, second: Segment) -> Bool {
  (first_way, second_way) = (@way(first), @way(second))
  if first_way == second_way { first.cross(second) > 0 } else { Int(first_way) < Int(second_way) }
}

type Way = left | ahead | right | back

fn Segment.way(self, next: Segment) -> Way {
  turn = @cross(next)
  if turn < 0 { :left } else if turn > 0 { :right } else if @dot(next) > 0 { :ahead } else { :back }
}
