import ./golfer
import ./samples { played }

// Only the second ball comes near her, and it's neither the oldest nor the newest.
const three_balls = """
  remember the shot:
    swing
  that's it
  aim at 90, swing, wait 9
  take the 5 iron, aim at 0
  play the shot
  take the wedge, aim at 180, wait 9, swing
  aim at 0
  """

test "a hit names the ball that touched her, its line and the way there" {
  expect lines(played("{three_balls}\nwait 106, play the shot")) == [
    "Fore! She was hit by ball 2, the 5 iron from line 2 (by way of 6).",
    "Frozen at 2:07.61 after 3 misses, in the swing on line 2 (by way of 9).",
  ]
}

test "the closest shave names the ball that came closest" {
  expect lines(played("{three_balls}\nwait 104, swing")) == [
    "4 misses in 4:06.00, and one putt to go.",
    "Closest shave: 31.101 mm at 2:06.00, by ball 2, the 5 iron from line 2 (by way of 6).",
  ]
}

// Ball 2 is 0.173 mm behind her as one swing ends, and ball 1 as far in front as the next begins.
test "of equal shaves at a moment that two swings share, the earlier swing's counts" {
  tied = played("aim at 90, swing\nwait 5.8, aim at 0, swing\nwait 115.6, swing\naim at 138, swing")
  expect space(tied, 1, tied.balls[2].swing, 12_440) == space(tied, 0, tied.balls[3].swing, 12_440)
  expect lines(tied)[1] == "Closest shave: 0.173 mm at 2:04.40, by ball 2, the driver from line 2."
}

// These work from the flights, and don't look at the ball that the round blames.
fn space(game: Round, ball: Int, during: round.Swing, tick: Int) -> Int {
  flying = game.balls[ball]
  golfer.clearance(flying.swing.shot.position(tick - flying.struck_at, golfer.stance(during.shot)))
}

fn named(game: Round, ball: Int) -> Text {
  "ball {ball + 1}, the {samples.club_name(game.balls[ball].swing.depth)} from line {ball + 1}."
}

test "the line that's named launched the oldest ball that's touching her" (seed: u64) {
  frozen = played(samples.frozen(seed))
  hit = frozen.hit else panic("the sample is frozen")
  spaces = List.filled_by(frozen.balls.size, ball => space(frozen, ball, hit.during, frozen.clock))
  culprit = spaces.find_where(clearance => clearance <= 0) else panic("something is touching her")
  expect lines(frozen)[0] == "Fore! She was hit by {named(frozen, culprit)}"
  expect lines(frozen)[1].ends_with("in the swing on line {frozen.balls.size + 1}.")
}

test "the shave that's reported is the least of all the spaces in all her swings" (seed: u64) {
  finished = played(samples.finished(seed))
  var spaces = List<(Int, Int, Int, Int)>()
  for later, ball in finished.balls {
    for tick in ball.struck_at - 100..=ball.struck_at {
      for earlier in 0..later {
        spaces.push((space(finished, earlier, ball.swing, tick), tick, later, earlier))
      }
    }
  }

  (clearance, tick, _, closest) = spaces.min() else panic("the sample has two balls or more")
  expect lines(finished)[1]
    == "Closest shave: {(F64(clearance) / 1000.0).to_fixed(3)} mm "
      + "at {clock_face(tick)}, by {named(finished, closest)}"
}
