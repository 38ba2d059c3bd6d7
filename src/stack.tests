// What drops out of the stack. cut.tests has where the cuts go, and petals.tests has the symmetry
// of the holes.
import math { tau }
import random
import vectors { vec2 }
import ./enclosure { Enclosure, Trace }
import ./flight { Shot, Ticks }
import ./outlines { clockwise, depth_at, goes_round, place_of }
import ./round { Ball }
import ./samples { layers_of }

// How deep a hole goes

// In square millimetres.
fn area(outline: [Point]) -> F64 {
  var twice = 0.0
  for at, point in outline {
    twice += place_of(point).cross(place_of(outline[(at + 1) % outline.size]))
  }

  twice / 2.0
}

test "a straight shot drops an ellipse out of as many sheets as its club says" {
  (club, depth) = each(("driver", 1), ("4 iron", 4), ("wedge", 10))
  for sheets_above, layer in layers_of("take the {club}, give it 300, swing") {
    expect layer.scores.size == if sheets_above == depth { 1 } else { 0 }
    expect layer.holes.size == if sheets_above < depth { 1 } else { 0 }
    for hole in layer.holes { expect area(hole).is_near(3.14159 * 300.0 * 120.0, 30.0) }
  }
}

test "where shapes overlap, the deeper club decides" {
  stack = layers_of("take the 3 iron, swing, take the 7 iron, aim at 90, wait for a gap, swing")
  expect depth_at(stack, 0.0, -350.0) == 3
  expect depth_at(stack, 350.0, 0.0) == 7
  expect depth_at(stack, 0.0, 0.0) == 7
  expect depth_at(stack, 300.0, 300.0) == 0
}

test "a pocket between two balls' petals drops out of the sheets that both cut" {
  first = "hook it 120, give it 480, take the 5 iron, swing\n"
  second = "aim at 25, take the 2 iron, wait for a gap, swing\n"

  // This is at a bearing of 12.5 degrees, where both petals are still too narrow to reach it.
  (x, y) = (42.2, -190.4)
  expect depth_at(layers_of(first), x, y) == 0
  expect depth_at(layers_of("hook it 120, give it 480, {second}"), x, y) == 0
  expect depth_at(layers_of(first + second), x, y) == 2
}

// Rounds that stop early

test "a frozen round has only the cuts made so far" {
  stack = layers_of("swing, wait 116, swing")
  expect stack[1].scores.size == 1
  expect stack[0].holes.size == 1 and area(stack[0].holes[0]).abs() < 1e-6
}

test "putting out keeps the paper between the four fans of a hook of 91" {
  early = layers_of("hook it 91, swing, wait 1200, putt out")
  late = layers_of("hook it 91, swing, wait 1200")

  // Each petal is 89 degrees on from the last, so the fans spread anticlockwise of the quarters.
  for (x, y) in [(-60.0, -380.0), (380.0, -60.0), (60.0, 380.0), (-380.0, 60.0)] {
    between = vec2(x, y).rotate(vec2(1.0, 1.0) / 2.0.sqrt())
    expect depth_at(early, x, y) == 1
    expect depth_at(early, between.x, between.y) == 0 and depth_at(late, between.x, between.y) == 1
  }
}

test "putting out after every figure has closed changes no cut" {
  expect layers_of("swing, wait {each("120", "300.25")}, putt out") == layers_of("swing")
}

test "a ball that's struck as she putts out cuts nothing" {
  earlier = each("", "hook it 120, swing, wait 400")
  stack = layers_of("{earlier}, take the wedge, aim at 45, wait for a gap, swing, putt out")
  expect stack[10].scores.map(path => path.size) == [1]
  expect stack.map(layer => layer.holes) == layers_of(earlier).map(layer => layer.holes)
}

test "putting out with no swing leaves the paper blank" {
  for layer in layers_of("wait 12.5, putt out") { expect layer == Layer { holes: [], scores: [] } }
}

// Generated rounds, against what their cuts enclose

test "whatever a ball goes round is missing from its sheets" (shots: List<Shot>, x: i8, y: i8) {
  var source = ""
  for at, shot in shots.first_items(4) {
    degrees = 360 * shot.bend.laps / shot.petals() - 180
    source.add("take the {at + 2} iron, aim at {shot.aim / 100}, give it {shot.reach}, ")
    source.add("keep it straight, {samples.bent(degrees / 30 * 30)}, wait for a gap, swing\n")
  }

  (stack, place) = (layers_of(source), vec2(F64(x) * 3.1 + 0.123, F64(y) * 3.1 + 0.456))
  for sheets_above, layer in stack {
    if layer.scores.any(path => goes_round(path, place)) {
      expect depth_at(stack, place.x, place.y) >= sheets_above
    }
  }
}

// Every enclosed place has to drop out, and no other may, unless it's held by a strip that's drawn
// under 0.6 mm wide. This tries places all over the paper, and within a millimetre of where cuts
// cross.
fn expect_enclosed_places_drop(source: Str, seed: u64) {
  stack = layers_of(source)
  var cuts = List<Trace>(), rng = random.new(seed)
  for depth, layer in stack {
    for path in layer.scores { cuts.push(Trace { path, depth }) }
  }

  (model, generous) = (Enclosure(cuts), Enclosure.generous(cuts))
  var places = List.filled_by(40, _ => vec2(rng.float() - 0.5, rng.float() - 0.5) * 80_000.0)
  for crossing in rng.sample(model.crossings(), 40) {
    places.push(crossing + vec2(rng.float() - 0.5, rng.float() - 0.5) * 140.0)
  }

  for place in places {
    if generous.is_on_a_cut(place) { continue }
    depth = depth_at(stack, place.x / 100.0, place.y / 100.0)
    expect model.depth_at(place) <= depth <= generous.depth_at(place)
    for sheets_above, layer in stack {
      expect layer.holes.count(hole => goes_round(hole, place / 100.0))
        == if sheets_above < depth { 1 } else { 0 }
    }
  }
}

test "a finished round loses what its cuts enclose, or at most what they nearly enclose" (
  seed: u64,
) {
  expect_enclosed_places_drop(samples.finished(seed), seed)
}

test "a frozen round loses what its cuts enclose, or at most what they nearly enclose" (seed: u64) {
  expect_enclosed_places_drop(samples.frozen(seed), seed)
}

test "putting out loses what the cuts enclose, or at most what they nearly enclose" (seed: u64) {
  expect_enclosed_places_drop(samples.putted_out(seed), seed)
}

// Flights that only just meet

// The ball is going at 0.21 mm a hundredth.
test "a figure drops out once it's within half a millimetre of closing, and no sooner" {
  expect depth_at(layers_of("swing, wait 119.97, putt out"), 0.0, -300.0) == 0
  expect depth_at(layers_of("swing, wait 119.98, putt out"), 0.0, -300.0) == 1
}

test "a leaf between two flights that meet at a tip drops out at every aim" {
  shots = "hook it 30, swing, slice it for 7 petals, swing"
  ending = each("wait 90, putt out", "wait 63, aim right 270, swing")
  for aim in 0..360 {
    leaf = clockwise(vec2(120.0, -200.0), F64(aim).to_radians())
    expect (aim, depth_at(layers_of("aim at {aim}, {shots}, {ending}"), leaf.x, leaf.y)) == (aim, 1)
  }
}

// Where a ball has been, every tenth of a second. That's within 0.012 mm of its flight.
fn flight_of(ball: Ball, clock: Ticks) -> Trace {
  end = min(clock - ball.struck_at, ball.swing.shot.petals() * 6000)
  path = List.filled_by(
    end.ceil_div(10) + 1,
    at => cut.nearest_point(ball.swing.shot.position(min(at * 10, end))),
  )
  Trace { path, depth: ball.swing.depth }
}

// This goes by the flights, and knows nothing of how they're drawn.
fn expect_what_flights_enclose_drops(source: Str, seed: u64) {
  played = samples.played(source)
  (stack, flights) = (layers(played), played.balls.map(ball => flight_of(ball, played.clock)))
  (touching, within_1_mm) = (Enclosure(flights, within: 2.5), Enclosure(flights, within: 100.0))
  var rng = random.new(seed)
  for _ in 0..60 {
    place =
      clockwise(vec2(F64(rng.below(played.balls[0].swing.shot.reach)), 0.0), rng.float() * tau)
    if touching.is_near_a_cut(place * 100.0, 50.0) { continue }
    depth = depth_at(stack, place.x, place.y)
    expect touching.depth_at(place * 100.0) <= depth
    expect depth <= within_1_mm.depth_at(place * 100.0)
  }
}

test "what flights enclose drops out, however lightly they touch, and what's held by 1 mm stays" (
  seed: u64,
) {
  set_time_limit(120s)

  expect_what_flights_enclose_drops(samples.grazing(seed), seed)
}
