import random
import vectors { vec2 }
import ./cut { Cut }
import ./enclosure { Enclosure, Trace }
import ./outlines { is_in_a_hole }

// Rounding has moved the whole of each cut, by its shift.
fn sheet_of(paths: [List<Point>], shifts: [(Int, Int)]) -> Sheet {
  var sheet = Sheet.new()
  for at, path in paths {
    (dx, dy) = shifts[at]
    marks = path.map(point => Mark {
      point: Point { x: point.x + dx, y: point.y + dy },
      exact: vec2(F64(point.x), F64(point.y)),
    })

    sheet.cut(Cut { marks })
  }

  sheet
}

fn holes_of(paths: [List<Point>], shifts: [(Int, Int)]) -> List<List<Point>> {
  var sheet = sheet_of(paths, shifts)
  holes(edit sheet)
}

fn path_of(points: [(Int, Int)]) -> List<Point> { points.map(((x, y)) => Point { x, y }) }

test "the limit is half a millimetre before rounding, however the strip is drawn" {
  (width, shift) = (each(-4, 0, 50, 51), each(-8, 0, 8))
  hook = path_of([(100, -100), (100, 500), (500, width), (900, 500)])
  holes = holes_of([path_of([(0, 0), (1000, 0)]), hook], [(0, 0), (0, shift)])
  expect is_in_a_hole(holes, vec2(2.005, 1.005)) == (width <= 50)
}

test "a strip is measured from the nearer of two cuts, even if it's drawn behind the other" {
  hooks = [49, 52].map(width => path_of([(100, -100), (100, 500), (500, width), (900, 500)]))
  holes = holes_of([path_of([(0, 0), (1000, 0)])] + hooks, [(0, 0), (0, 4), (0, -4)])
  expect is_in_a_hole(holes, vec2(2.005, 1.005))
}

test "the paper comes to a point between two cuts that cross" {
  paths = [path_of([(0, 0), (2000, 0)]), path_of([(0, -80), (800, -16), (1200, 16), (2000, 80)])]
  unmoved = [(0, 0), (0, 0)]
  expect holes_of(paths, unmoved) == sheet_of(paths, unmoved).holes().outlines
}

// Up to a dozen short, jagged cuts in a square centimetre, so that there are many narrow strips.
fn scribbles(edit rng: random.Rng) -> List<List<Point>> {
  var paths = List<List<Point>>()
  for _ in 0..rng.between(1, 12) {
    var path: List<Point> = [Point { x: rng.below(1000), y: rng.below(1000) }]
    stride = [30, 150, 400][rng.below(3)]
    for at in 0..rng.between(1, 8) {
      (dx, dy) = (rng.between(-stride, stride), rng.between(-stride, stride))
      path.push(Point { x: path[at].x + dx, y: path[at].y + dy })
    }

    if rng.chance(0.2) { path.push(path[0]) }
    if path.all(point => point == path[0]) { continue }
    paths.push(path)
    if rng.chance(0.2) { paths.push(path) }
  }

  paths
}

test "what drops out is what would be enclosed if every strip within the limit were cut" (
  seed: u64,
) {
  var rng = random.new(seed)
  paths = scribbles(edit rng)
  holes = holes_of(paths, paths.map(_ => (rng.between(-3, 3), rng.between(-3, 3))))
  model = Enclosure(paths.map(path => Trace { path, depth: 1 }), within: 50.001)
  for _ in 0..200 {
    place = vec2(rng.float(), rng.float()) * 1000.0

    // A sliver that's narrower than the limit may stay, if it's held at its wide end.
    if model.is_near_a_cut(place, 40.0) { continue }
    expect is_in_a_hole(holes, place / 100.0) == (model.depth_at(place) == 1)
  }
}
