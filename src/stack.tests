import math { tau }
import random
import vectors { Vec2, vec2 }
import ./enclosure { Enclosure, Trace }
import ./flight { Bearing, Bend, Count, Shot, Ticks }
import ./outlines { clockwise, depth_at, goes_round, place_of }
import ./ring
import ./round { Ball, Cue, Swing }
import ./samples

fn layers_of(source: Str) -> List<Layer> { layers(samples.played(source)) }

// In square millimetres.
fn area(outline: [Point]) -> F64 {
  var twice = 0.0
  for at, point in outline {
    twice += place_of(point).cross(place_of(outline[(at + 1) % outline.size]))
  }

  twice / 2.0
}

fn cut_path(shot: Shot, flown: Ticks) -> List<Point> {
  Cut(Swing { shot, depth: 1, cue: Cue { line: 1 } }, flown).path()
}

test "a cut stays within 0.12 mm of the flight, until the ball stops or closes it" (
  shot: Shot,
  flown: u16,
) {
  path = cut_path(shot, flown)
  end = min(Int(flown), shot.petals() * 6000)
  expect path.size == end.ceil_div(50) + 1
  expect (place_of(path[path.size - 1]) - shot.position(end)).length() < 0.01
  for at in 0..end / 50 {
    middle = (place_of(path[at]) + place_of(path[at + 1])) / 2.0
    expect (middle - shot.position(at * 50 + 25)).length() < 0.12
  }
}

test "a straight shot drops an ellipse out of as many sheets as its club says" {
  (club, depth) = each(("driver", 1), ("4 iron", 4), ("wedge", 10))
  for sheets_above, layer in layers_of("take the {club}, give it 300, swing") {
    expect layer.scores.size == if sheets_above == depth { 1 } else { 0 }
    expect layer.holes.size == if sheets_above < depth { 1 } else { 0 }
    for hole in layer.holes { expect area(hole).is_near(3.14159 * 300.0 * 120.0, 30.0) }
  }
}

test "where shapes overlap, the deeper club decides" {
  stack = layers_of("take the 3 iron, swing, take the 7 iron, aim at 90, wait for a gap, swing")
  expect depth_at(stack, 0.0, -350.0) == 3
  expect depth_at(stack, 350.0, 0.0) == 7
  expect depth_at(stack, 0.0, 0.0) == 7
  expect depth_at(stack, 300.0, 300.0) == 0
}

test "a pocket between two balls' petals drops out of the sheets that both cut" {
  first = "hook it 120, give it 480, take the 5 iron, swing\n"
  second = "aim at 25, take the 2 iron, wait for a gap, swing\n"

  // This is at a bearing of 12.5 degrees, where both petals are still too narrow to reach it.
  (x, y) = (42.2, -190.4)
  expect depth_at(layers_of(first), x, y) == 0
  expect depth_at(layers_of("hook it 120, give it 480, {second}"), x, y) == 0
  expect depth_at(layers_of(first + second), x, y) == 2
}

test "a frozen round has only the cuts made so far" {
  stack = layers_of("swing, wait 116, swing")
  expect stack[1].scores.size == 1
  expect stack[0].holes.size == 1 and area(stack[0].holes[0]).abs() < 1e-6
}

test "in a frozen round, each cut runs from its tee to where its own ball stopped" {
  // The first ball left at 0:01 and the second at 0:31, and she's hit at 1:57.61.
  stack = layers_of("swing, wait 29, club down, aim at 90, swing, wait 86, aim at 0, swing")
  (first, second) = (stack[1].scores[0], stack[2].scores[0])
  expect (first[0], first.last()) == (Point { x: -12_000, y: 0 }, Point { x: -11_811, y: 7063 })
  expect (second[0], second.last()) == (Point { x: 0, y: -12_000 }, Point { x: -39_372, y: 2119 })
}

test "putting out keeps the paper between the four fans of a hook of 91" {
  early = layers_of("hook it 91, swing, wait 1200, putt out")
  late = layers_of("hook it 91, swing, wait 1200")

  // Each petal is 89 degrees on from the last, so the fans spread anticlockwise of the quarters.
  for (x, y) in [(-60.0, -380.0), (380.0, -60.0), (60.0, 380.0), (-380.0, 60.0)] {
    between = vec2(x, y).rotate(vec2(1.0, 1.0) / 2.0.sqrt())
    expect depth_at(early, x, y) == 1
    expect depth_at(early, between.x, between.y) == 0 and depth_at(late, between.x, between.y) == 1
  }
}

test "putting out after every figure has closed changes no cut" {
  expect layers_of("swing, wait {each("120", "300.25")}, putt out") == layers_of("swing")
}

// The ball is going at 0.21 mm a hundredth.
test "a figure drops out once it's within half a millimetre of closing, and no sooner" {
  expect depth_at(layers_of("swing, wait 119.97, putt out"), 0.0, -300.0) == 0
  expect depth_at(layers_of("swing, wait 119.98, putt out"), 0.0, -300.0) == 1
}

test "a ball that's struck as she putts out cuts nothing" {
  earlier = each("", "hook it 120, swing, wait 400")
  stack = layers_of("{earlier}, take the wedge, aim at 45, wait for a gap, swing, putt out")
  expect stack[10].scores.map(path => path.size) == [1]
  expect stack.map(layer => layer.holes) == layers_of(earlier).map(layer => layer.holes)
}

test "putting out with no swing leaves the paper blank" {
  for layer in layers_of("wait 12.5, putt out") { expect layer == Layer { holes: [], scores: [] } }
}

test "every ball has a cut that ends where it is, or else is closed" (seed: u64) {
  expect_cuts_end_at_the_clock(samples.played(samples.frozen(seed)))
  expect_cuts_end_at_the_clock(samples.played(samples.putted_out(seed)))
}

fn expect_cuts_end_at_the_clock(played: Round) {
  stack = layers(played)
  expect stack.sum(layer => layer.scores.size) == played.balls.size
  for ball in played.balls {
    (shot, age) = (ball.swing.shot, played.clock - ball.struck_at)
    end = shot.position(if age < shot.petals() * 6000 { age } else { 0 })
    expect stack[ball.swing.depth].scores.any(path => {
      (place_of(path[0]) - shot.position(0)).length() < 0.01
        and (place_of(path[path.size - 1]) - end).length() < 0.01
    })
  }
}

test "whatever a ball goes round is missing from its sheets" (shots: List<Shot>, x: i8, y: i8) {
  var source = ""
  for at, shot in shots.first_items(4) {
    degrees = 360 * shot.bend.laps / shot.petals() - 180
    source.add("take the {at + 2} iron, aim at {shot.aim / 100}, give it {shot.reach}, ")
    source.add("keep it straight, {samples.bent(degrees / 30 * 30)}, wait for a gap, swing\n")
  }

  (stack, place) = (layers_of(source), vec2(F64(x) * 3.1 + 0.123, F64(y) * 3.1 + 0.456))
  for sheets_above, layer in stack {
    if layer.scores.any(path => goes_round(path, place)) {
      expect depth_at(stack, place.x, place.y) >= sheets_above
    }
  }
}

// Tries places all over the paper, and within a millimetre of where cuts cross.
fn expect_only_enclosed_places_drop(source: Str, seed: u64) {
  stack = layers_of(source)
  var cuts = List<Trace>(), rng = random.new(seed)
  for depth, layer in stack {
    for path in layer.scores { cuts.push(Trace { path, depth }) }
  }

  (model, generous) = (Enclosure(cuts), Enclosure.generous(cuts))
  var places = List.filled_by(40, _ => vec2(rng.float() - 0.5, rng.float() - 0.5) * 80_000.0)
  for crossing in rng.sample(model.crossings(), 40) {
    places.push(crossing + vec2(rng.float() - 0.5, rng.float() - 0.5) * 140.0)
  }

  for place in places {
    if generous.is_on_a_cut(place) { continue }
    depth = depth_at(stack, place.x / 100.0, place.y / 100.0)
    expect model.depth_at(place) <= depth <= generous.depth_at(place)
    for sheets_above, layer in stack {
      expect layer.holes.count(hole => goes_round(hole, place / 100.0))
        == if sheets_above < depth { 1 } else { 0 }
    }
  }
}

test "what drops out of a finished round is just what its cuts enclose" (seed: u64) {
  expect_only_enclosed_places_drop(samples.finished(seed), seed)
}

test "what drops out of a frozen round is just what its cuts enclose" (seed: u64) {
  expect_only_enclosed_places_drop(samples.frozen(seed), seed)
}

test "what drops out when she putts out is just what the cuts enclose" (seed: u64) {
  expect_only_enclosed_places_drop(samples.putted_out(seed), seed)
}

// Where a ball has been, every tenth of a second. That's within 0.012 mm of its flight.
fn flight_of(ball: Ball, clock: Ticks) -> Trace {
  end = min(clock - ball.struck_at, ball.swing.shot.petals() * 6000)
  path = List.filled_by(
    end.ceil_div(10) + 1,
    at => cut.nearest_point(ball.swing.shot.position(min(at * 10, end))),
  )
  Trace { path, depth: ball.swing.depth }
}

// This goes by the flights, and knows nothing of how they're drawn.
fn expect_what_flights_enclose_drops(source: Str, seed: u64) {
  played = samples.played(source)
  (stack, flights) = (layers(played), played.balls.map(ball => flight_of(ball, played.clock)))
  (touching, within_1_mm) = (Enclosure(flights, within: 2.5), Enclosure(flights, within: 100.0))
  var rng = random.new(seed)
  for _ in 0..60 {
    place =
      clockwise(vec2(F64(rng.below(played.balls[0].swing.shot.reach)), 0.0), rng.float() * tau)
    if touching.is_near_a_cut(place * 100.0, 50.0) { continue }
    depth = depth_at(stack, place.x, place.y)
    expect touching.depth_at(place * 100.0) <= depth
    expect depth <= within_1_mm.depth_at(place * 100.0)
  }
}

test "what flights enclose drops out, however lightly they touch, and what's held by 1 mm stays" (
  seed: u64,
) {
  set_time_limit(120s)

  expect_what_flights_enclose_drops(samples.grazing(seed), seed)
}

// A pass is 120 segments, with the tip of its petal half way along.
fn tip_angle(petal: [Point]) -> F64 { F64(petal[60].y).atan2(F64(petal[60].x)) }

fn expect_ring(cuts: [List<Point>], folds: Int) {
  var petals = List<[Point]>()
  for cut in cuts {
    for start in 0..cut.size - 1 by 120 { petals.push(cut[start..=start + 120]) }
  }

  petals.sort_by(petal => tip_angle(petal))
  turn = vec2((tau / F64(folds)).cos(), (tau / F64(folds)).sin())
  for at, petal in petals {
    // No petal is cut twice, or anywhere near it.
    if at > 0 {
      expect tip_angle(petal) - tip_angle(petals[at - 1]) > tau / F64(petals.size) / 2.0
    }

    other = petals[(at + petals.size / folds) % petals.size]
    for step, point in petal {
      expect (place_of(point).rotate(turn) - place_of(other[step])).length() < 0.1
    }
  }
}

test "a ring that's played has the same cuts when it's turned, and retraces nothing" {
  (folds, petals) = (each(1, 2, 7, 12, 21), each(1, 4, 7))
  stack = layers_of("aim at 1.01, hook it for {petals} petals, swing a ring of {folds}")
  expect_ring(stack[1].scores, folds)
}

test "a ring has the same cuts when it's turned, however soon she putts out" {
  (folds, petals, seconds) = (each(2, 7, 12), each(1, 4, 7), each(0, 200))
  stack =
    layers_of("hook it for {petals} petals, swing a ring of {folds}, wait {seconds}, putt out")
  expect stack[1].scores.all(cut => cut.size == 120 * petals + 1)
  expect_ring(stack[1].scores, folds)
}

// The longest shots show the rounding of their aims the most.
test "any ring within the limits has the same cuts when it's turned, and retraces nothing" (
  aim: Bearing,
  folds: Count,
  bend: Bend,
) {
  set_time_limit(120s)

  shots = ring.aims(aim, folds, bend.petals).map(turned => Shot { aim: turned, bend, reach: 480 })
  if shots.size * bend.petals > 10_000 { return }
  expect_ring(shots.map(shot => cut_path(shot, 360 * 6000)), folds)
}

test "a leaf between two flights that meet at a tip drops out at every aim" {
  shots = "hook it 30, swing, slice it for 7 petals, swing"
  ending = each("wait 90, putt out", "wait 63, aim right 270, swing")
  for aim in 0..360 {
    leaf = clockwise(vec2(120.0, -200.0), F64(aim).to_radians())
    expect (aim, depth_at(layers_of("aim at {aim}, {shots}, {ending}"), leaf.x, leaf.y)) == (aim, 1)
  }
}

// Where a ball is on its way out, every fifth of a second, turned so that its petal points east.
fn way_out(shot: Shot) -> List<Vec2<F64>> {
  tip = shot.position(3000)
  List.filled_by(151, at => shot.position(at * 20).rotate(vec2(tip.x, -tip.y) / tip.length()))
}

// Where a petal's tip loops, there's a shape between its waist and the next one's. This says
// whether each of those has dropped out, in a round that's one flower or one ring.
fn dropped_between_petals(source: Str) -> List<Bool> {
  played = samples.played(source)
  (stack, shot) = (layers(played), played.balls[0].swing.shot)
  petals = played.balls.size * shot.petals()
  waist = way_out(shot).first_where(place => place.y > 0.0) else panic("the petal has a loop")
  under_tip = shot.position(3000) / F64(shot.reach) * waist.x
  List.filled_by(petals, at => {
    place = clockwise(under_tip, tau * (F64(at) + 0.5) / F64(petals))
    depth_at(stack, place.x, place.y) == 1
  })
}

test "a flower whose petals barely cross, or almost touch, loses every shape between them" {
  (shot, petals) =
    each(("hook it 116 for 17 petals, give it 357", 17), ("hook it 138, give it 190", 60))
  source = "aim at {each(0, 1, 5)}, {shot}, swing"
  expect dropped_between_petals(source) == List.filled(petals, true)
}

test "a ring loses all of its spikes, or none" {
  (shot, folds, is_lost) = each(
    ("hook it 90, give it 345", 44, false),
    ("hook it 90, give it 352", 44, true),
    ("hook it 90, give it 353", 44, true),
    ("hook it 77 for 7 petals, give it 441", 42, true),
  )
  expect dropped_between_petals("{shot}, swing a ring of {folds}") == List.filled(folds, is_lost)
}

// The narrowest strip between the loops of two neighbours, when there are this many petals in all.
// It's negative if they cross.
fn width_between_loops(shot: Shot, petals: Int) -> F64 {
  half_way = clockwise(vec2(1.0, 0.0), tau / F64(2 * petals))
  widths = way_out(shot).filter(place => place.y > 0.0).map(place => 2.0 * place.cross(half_way))
  widths.min_by(width => width) else F64.infinity()
}

// Draws a bend and a ring, and plays it at each length from where its petals are well apart to
// where they cross. So wherever the limit for meeting is, this tries both sides of it.
fn expect_even_as_petals_meet(edit rng: random.Rng, petal_counts: [Int], fold_counts: [Int]) {
  loop {
    (hook, folds) = (rng.between(50, 150), fold_counts[rng.below(fold_counts.size)])
    bend = Bend.nearest(-hook, petal_counts[rng.below(petal_counts.size)])
    petals = folds * bend.petals / folds.gcd(bend.petals)
    if petals > 70 { continue }

    shots = List.filled_by(351, at => Shot { aim: 0, bend, reach: 130 + at })
    first = shots.partition_point(shot => width_between_loops(shot, petals) > 1.3)
    end = shots.partition_point(shot => width_between_loops(shot, petals) > -0.3)
    if end <= first { continue }

    for shot in shots[first..end] {
      dropped = dropped_between_petals(
        "aim at {rng.below(360)}.{rng.below(10)}, hook it {hook} for {bend.petals} petals, "
          + "give it {shot.reach}, swing a ring of {folds}"
      )
      expect dropped == List.filled(petals, dropped[0])

      width = width_between_loops(shot, petals)
      if width <= 0.0 { expect dropped[0] }
      if width > 1.0 { expect not dropped[0] }
    }

    return
  }
}

test "any flower loses the same shapes at every petal, however near they are" (seed: u64) {
  set_time_limit(120s)

  var rng = random.new(seed)
  expect_even_as_petals_meet(edit rng, List.filled_by(56, at => 5 + at), [1])
}

test "any ring loses the same shapes at every petal, however near they are" (seed: u64) {
  set_time_limit(120s)

  var rng = random.new(seed)
  expect_even_as_petals_meet(edit rng, [3, 4, 5, 6, 7, 11], List.filled_by(69, at => 2 + at))
}

test "a ring whose strips are right on the limit loses every spike or none" {
  dropped = dropped_between_petals("hook it 91 for 10 petals, give it 377, swing a ring of 22")
  expect dropped == List.filled(110, dropped[0])
}
