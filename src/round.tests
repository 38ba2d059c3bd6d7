import ./flight

fn swing_at(aim: flight.Bearing, line: Int = 1) -> Swing {
  Swing { shot: Shot { aim, bend: 0, reach: 300 }, depth: 1, cue: Cue { line } }
}

// Plays the same straight shot twice, with a wait between.
fn two_swings(wait: Ticks) -> Round {
  var round = Round.new()
  round.swing(swing_at(0, line: 1))
  round.wait(wait)
  round.swing(swing_at(0, line: 2))
  round
}

test "the first swing is safe, and takes a second" (swing: Swing) {
  var round = Round.new()
  round.swing(swing)
  expect round.balls == [Ball { swing, struck_at: 100 }]
  expect round.hit is none and round.shave is none
}

test "a straight shot comes round after two minutes, and hits her in the back" {
  round = two_swings(11_500)
  expect round.hit == Hit { ball: 0, during: swing_at(0, line: 2) }
  expect round.balls.size == 1
  expect 11_600 < round.clock < 11_700

  ball = round.balls[0]
  place = ball.swing.shot.position(round.clock - 100, up: golfer.stance(ball.swing.shot))
  expect -16.5 <= place.x < -16.3
}

test "it passes over her if she's crouching" { expect two_swings(12_000).hit is none }

test "a swing that ends just in time is a close shave" {
  touch = two_swings(11_500).clock
  round = two_swings(touch - 200)
  expect round.hit is none
  expect round.shave is some(shave) and shave.tick == touch - 1 and 0 < shave.gap < 200
  expect two_swings(touch - 199).hit is not none
}

test "a wider miss doesn't replace the closest shave" {
  var round = two_swings(11_400)
  closest = round.shave
  round.wait(3000)
  round.swing(swing_at(0))
  expect round.balls.size == 3 and round.shave == closest
}
