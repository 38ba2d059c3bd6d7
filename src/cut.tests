// Where the cuts go. stack.tests has what drops out between them.
import math { tau }
import ./flight { Bearing, Bend, Count }
import ./outlines { place_of }
import ./ring
import ./round { Cue, Round }
import ./samples { layers_of }
import ./stack { layers }

fn cut_path(shot: Shot, flown: Ticks) -> List<Point> {
  Cut(Swing { shot, depth: 1, cue: Cue { line: 1 } }, flown).path()
}

test "a cut stays within 0.12 mm of the flight, until the ball stops or closes it" (
  shot: Shot,
  flown: u16,
) {
  path = cut_path(shot, flown)
  end = min(Int(flown), shot.petals() * 6000)
  expect path.size == end.ceil_div(50) + 1
  expect (place_of(path[path.size - 1]) - shot.position(end)).length() < 0.01
  for at in 0..end / 50 {
    middle = (place_of(path[at]) + place_of(path[at + 1])) / 2.0
    expect (middle - shot.position(at * 50 + 25)).length() < 0.12
  }
}

test "in a frozen round, each cut runs from its tee to where its own ball stopped" {
  // The first ball left at 0:01 and the second at 0:31, and she's hit at 1:57.61.
  stack = layers_of("swing, wait 29, club down, aim at 90, swing, wait 86, aim at 0, swing")
  (first, second) = (stack[1].scores[0], stack[2].scores[0])
  expect (first[0], first.last()) == (Point { x: -12_000, y: 0 }, Point { x: -11_811, y: 7063 })
  expect (second[0], second.last()) == (Point { x: 0, y: -12_000 }, Point { x: -39_372, y: 2119 })
}

fn expect_cuts_end_at_the_clock(played: Round) {
  stack = layers(played)
  expect stack.sum(layer => layer.scores.size) == played.balls.size
  for ball in played.balls {
    (shot, age) = (ball.swing.shot, played.clock - ball.struck_at)
    end = shot.position(if age < shot.petals() * 6000 { age } else { 0 })
    expect stack[ball.swing.depth].scores.any(path => {
      (place_of(path[0]) - shot.position(0)).length() < 0.01
        and (place_of(path[path.size - 1]) - end).length() < 0.01
    })
  }
}

test "every ball has a cut that ends where it is, or else is closed" (seed: u64) {
  expect_cuts_end_at_the_clock(samples.played(samples.frozen(seed)))
  expect_cuts_end_at_the_clock(samples.played(samples.putted_out(seed)))
}

// A ring's symmetry

// A pass is 120 segments, with the tip of its petal half way along.
fn tip_angle(petal: [Point]) -> F64 { F64(petal[60].y).atan2(F64(petal[60].x)) }

fn expect_ring(cuts: [List<Point>], folds: Int) {
  var petals = List<[Point]>()
  for cut in cuts {
    for start in 0..cut.size - 1 by 120 { petals.push(cut[start..=start + 120]) }
  }

  petals.sort_by(petal => tip_angle(petal))
  turn = vec2((tau / F64(folds)).cos(), (tau / F64(folds)).sin())
  for at, petal in petals {
    // No petal is cut twice, or anywhere near it.
    if at > 0 {
      expect tip_angle(petal) - tip_angle(petals[at - 1]) > tau / F64(petals.size) / 2.0
    }

    other = petals[(at + petals.size / folds) % petals.size]
    for step, point in petal {
      expect (place_of(point).rotate(turn) - place_of(other[step])).length() < 0.1
    }
  }
}

test "a ring that's played has the same cuts when it's turned, and retraces nothing" {
  (folds, petals) = (each(1, 2, 7, 12, 21), each(1, 4, 7))
  stack = layers_of("aim at 1.01, hook it for {petals} petals, swing a ring of {folds}")
  expect_ring(stack[1].scores, folds)
}

test "a ring has the same cuts when it's turned, however soon she putts out" {
  (folds, petals, seconds) = (each(2, 7, 12), each(1, 4, 7), each(0, 200))
  stack =
    layers_of("hook it for {petals} petals, swing a ring of {folds}, wait {seconds}, putt out")
  expect stack[1].scores.all(cut => cut.size == 120 * petals + 1)
  expect_ring(stack[1].scores, folds)
}

// The longest shots show the rounding of their aims the most.
test "any ring within the limits has the same cuts when it's turned, and retraces nothing" (
  aim: Bearing,
  folds: Count,
  bend: Bend,
) {
  set_time_limit(120s)

  shots = ring.aims(aim, folds, bend.petals).map(turned => Shot { aim: turned, bend, reach: 480 })
  if shots.size * bend.petals > 10_000 { return }
  expect_ring(shots.map(shot => cut_path(shot, 360 * 6000)), folds)
}
