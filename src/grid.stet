// Finds the things that are near a place on the paper, by keeping each in the squares that it
// crosses.
import ./geometry { Point, Segment }

// The side of a square, in hundredths of a millimetre. It only affects speed.
const cell_size = 512

type Cell = (Int, Int)

pub type Grid<T: Plain> { cells: Map<Cell, List<T>> }

pub fn Grid.new<T: Plain>() -> Grid<T> { Grid { cells: Map() } }

// Adds an item that's to be found from anywhere within `margin` of `segment`.
pub fn Grid.add(edit self, item: T, segment: Segment, margin: Int) {
  for_each_cell(segment, margin, cell => @cells.get_or_insert(cell, []).push(item))
}

// Visits every item that's within `margin` of `segment`, and some that aren't. An item may be
// visited more than once.
pub fn Grid.for_each_near(self, segment: Segment, margin: Int, visit: fn(T)) {
  for_each_cell(segment, margin, cell => {
    if @cells.get(cell) is some(items) {
      for item in items { visit(item) }
    }
  })
}

fn for_each_cell(segment: Segment, margin: Int, visit: fn(Cell)) {
  (from, to) = (segment.from, segment.to)
  (left, right) = (min(from.x, to.x) - margin, max(from.x, to.x) + margin)
  (top, bottom) = (min(from.y, to.y) - margin, max(from.y, to.y) + margin)
  for x in left.floor_div(cell_size)..=right.floor_div(cell_size) {
    for y in top.floor_div(cell_size)..=bottom.floor_div(cell_size) { visit((x, y)) }
  }
}

test "an item is found from anywhere within the two margins" (x: i16, y: i16, dx: i8, dy: i8) {
  (here, there) = (Point { x, y }, Point { x: Int(x) + dx, y: Int(y) + dy })
  apart = max(Int(dx).abs(), Int(dy).abs())
  var grid = Grid<Int>(), found = List<Int>()
  grid.add(7, here.segment(), apart / 2)
  grid.for_each_near(there.segment(), apart - apart / 2, item => found.push(item))
  expect found.has(7)
}
