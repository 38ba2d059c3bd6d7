import ./flight { Bend }

fn swing_at(aim: flight.Bearing, line: Int = 1) -> Swing {
  Swing { shot: Shot { aim, bend: Bend.whole(0), reach: 300 }, depth: 1, cue: Cue { line } }
}

// Plays the same straight shot twice, with a wait between.
fn two_swings(wait: Ticks) -> Round {
  var round = Round.new()
  round.swing(swing_at(0, line: 1))
  round.wait(wait)
  round.swing(swing_at(0, line: 2))
  round
}

test "the first swing is safe, and takes a second" (swing: Swing) {
  var round = Round.new()
  round.swing(swing)
  expect round.balls == [Ball { swing, struck_at: 100 }]
  expect round.hit is none and round.shave is none
}

test "a straight shot comes round after two minutes, and hits her in the back" {
  round = two_swings(11_500)
  expect round.hit == Hit { ball: 0, during: swing_at(0, line: 2) }
  expect round.balls.size == 1
  expect 11_600 < round.clock < 11_700

  ball = round.balls[0]
  place = ball.swing.shot.position(round.clock - 100, up: golfer.stance(ball.swing.shot))
  expect -16.5 <= place.x < -16.3
}

test "it passes over her if she's crouching" { expect two_swings(12_000).hit is none }

test "a swing that ends just in time is a close shave" {
  touch = two_swings(11_500).clock
  round = two_swings(touch - 201)
  expect round.hit is none
  expect round.shave is some(shave) and shave.tick == touch - 1 and 0 < shave.clearance < 200
  expect two_swings(touch - 200).hit is not none
}

// This works from the flight, and counts out her second for itself.
fn first_touch(ball: Ball, shot: Shot, start: Int) -> Int? {
  for tick in start..=start + 100 {
    place = ball.swing.shot.position(tick - ball.struck_at, up: golfer.stance(shot))
    if golfer.clearance(place) <= 0 { return tick }
  }

  none
}

test "whichever hundredth of a swing a ball arrives in, it hits her, and isn't in a gap" (
  swing: Swing,
) {
  var round = Round.new()
  round.swing(swing)
  ball = round.balls[0]

  // She stands where the ball will skim the planet, at the end of its second pass.
  skim = flight.turned(swing.shot.tee(), 2 * swing.shot.bend.laps, swing.shot.petals())
  next = swing_at(flight.bearing_of(skim + 11_400))

  // Look back for when it reaches her. The slowest hooks have been there all along.
  var start = 12_100
  while start > 200 and first_touch(ball, next.shot, start) is not none { start -= 100 }
  arrival = first_touch(ball, next.shot, start + 100) else panic("it touched her a second later")

  for lead in 0..=101 {
    var hasty = copy round
    hasty.wait(arrival - lead - round.clock)
    touch = first_touch(ball, next.shot, hasty.clock)

    var patient = copy hasty
    expect patient.wait_for_gap(next.shot) is :found
    expect first_touch(ball, next.shot, patient.clock) is none

    hasty.swing(next)
    if touch is some(tick) {
      expect hasty.hit is not none and hasty.clock == tick and hasty.balls == [ball]
    } else {
      expect hasty.hit is none and hasty.balls.size == 2
    }
  }
}

test "a wider miss doesn't replace the closest shave" {
  var round = two_swings(11_400)
  closest = round.shave
  round.wait(3000)
  round.swing(swing_at(0))
  expect round.balls.size == 3 and round.shave == closest
}

test "of equal shaves, the first counts" {
  var round = two_swings(two_swings(11_500).clock - 201)
  first = round.shave else panic("she has played two balls")

  // She swings again exactly one orbit later, so the first ball comes just as close.
  round.wait(12_000 - swing_ticks)
  again = nearest_approach(round.balls, swing_at(0).shot, round.clock)
  expect again == Approach { ..first, tick: first.tick + 12_000 }
  round.swing(swing_at(0))
  expect round.balls.size == 3 and round.shave == first
}

test "if she stands up into two balls, the older is blamed, even if the other is closer" {
  var round = two_swings(0)
  round.wait(11_630)
  clearances = round.balls.map(ball => clearance(ball, swing_at(0).shot, round.clock))
  expect clearances[1] < clearances[0] <= 0

  round.swing(swing_at(0))
  expect round.hit == Hit { ball: 0, during: swing_at(0) } and round.clock == 11_830
}

test "a gap is safe, and no earlier second was" (swings: List<Swing>) {
  var round = Round.new()
  for swing in swings.first_items(6) {
    before = round
    if round.wait_for_gap(swing.shot) is not :found { return }
    for sooner in 0..round.clock - before.clock by 100 {
      var hasty = copy before
      hasty.wait(sooner)
      hasty.swing(swing)
      expect hasty.hit is not none
    }

    round.swing(swing)
    expect round.hit is none
  }
}

test "the caddie waits for a ball to pass" {
  var round = Round.new()
  round.swing(swing_at(0))
  round.wait(11_500)
  expect round.wait_for_gap(swing_at(0).shot) is :found
  expect round.clock == 11_900
}

// One long shot with each of these counts of petals.
fn sky_of(counts: [flight.Count]) -> Round {
  var round = Round.new()
  for petals in counts {
    swing = Swing {
      ..swing_at(0),
      shot: Shot { aim: 0, bend: Bend { laps: 1, petals }, reach: 480 },
    }

    expect round.wait_for_gap(swing.shot) is :found
    round.swing(swing)
  }

  round
}

test "the sky repeats when every ball's petals come round together" {
  expect sky_of([4, 5, 6]).seconds_to_repeat() == 60 * 60
  expect sky_of([8, 9, 5]).seconds_to_repeat() == 6 * 60 * 60
  expect sky_of([7, 52]).seconds_to_repeat() is none

  // The minutes that these take to come round together wouldn't fit in an Int.
  expect sky_of([7, 11, 13, 17, 19, 23, 29, 31, 37, 41, 43, 47, 53, 59, 61, 67]).seconds_to_repeat()
    is none
}

// She has to move and to vary her shots, or the gap that she last swung in comes round again.
test "low balls fill the sky, and there's only said to be no gap ever if it repeats in six hours" {
  set_time_limit(120s)

  (counts, verdict) = each<(List<flight.Count>, WaitOutcome)>(
    ([], :not_ever),
    ([7], :not_ever),
    ([7, 52], :not_in_time),
  )
  var round = sky_of(counts)
  var swing = Swing { ..swing_at(0), shot: Shot { aim: 0, bend: Bend.whole(0), reach: 130 } }
  var outcome = round.wait_for_gap(swing.shot)
  while outcome is :found {
    expect round.balls.size < 200
    round.swing(swing)
    swing.shot.aim = flight.bearing_of(swing.shot.aim - 1100)
    swing.shot.bend = Bend.whole(if swing.shot.bend == Bend.whole(0) { 180 } else { 0 })
    outcome = round.wait_for_gap(swing.shot)
  }

  expect outcome == verdict
  for seconds in [0, 1, 77, 21_599, 100_000] {
    if verdict is :not_in_time and seconds >= 21_600 { continue }
    var hasty = copy round
    hasty.wait(100 * seconds)
    hasty.swing(swing)
    expect hasty.hit is not none
  }
}

test "the last putt waits for the last figure to close, unless she's been hit" {
  var safe = two_swings(500), struck = two_swings(11_500)
  safe.finish()
  struck.finish()
  expect safe.clock == 700 + 12_000
  expect struck.clock == two_swings(11_500).clock
}
