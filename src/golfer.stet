// Where the golfer stands for a shot, and what a ball has to miss.
//
// Crouched, she's below the tee, where no ball comes. On her feet, she's a post with a rounded top,
// as wide as her head. Her arms and her club don't count.
import vectors { Vec2, vec2 }
import ./flight { Bearing, Bend, Shot, ball_radius, bearing_of }

// Heights are from the planet's centre.
pub const planet_radius = 38.0
pub const head_height = 144.0
pub const head_radius = 13.0

// How far round the planet the tee is from her feet, in hundredths of a degree.
pub const tee_ahead = 2400

pub fn stance(shot: Shot) -> Bearing { bearing_of(shot.tee() - tee_ahead) }

// The space between her and a ball, in micrometres, when she's on her feet at the top of the
// planet. They touch if it's 0 or less.
pub fn clearance(ball: Vec2<F64>) -> Int {
  nearest_on_spine = vec2(0.0, ball.y.clamp(-head_height, -planet_radius))
  space = (ball - nearest_on_spine).length() - head_radius - ball_radius
  (space * 1000.0).ceil().to_int() else panic("a ball is always on the paper")
}

expect clearance(vec2(0.0, -161.5)) == 1000  // over her head
expect clearance(vec2(0.0, -160.5)) == 0
expect clearance(vec2(-18.5, -125.0)) == 2000  // behind her back
expect clearance(vec2(10.0, -125.0)) < 0
expect clearance(vec2(0.0, 140.0)) > 100_000  // on the far side of the planet

expect stance(Shot { aim: 0, bend: Bend.whole(0), reach: 400 }) == 24_600
expect stance(Shot { aim: 0, bend: Bend.whole(-120), reach: 400 }) == 30_600

test "a ball on the tee is clear of her" (shot: Shot) {
  expect clearance(shot.position(0, up: stance(shot))) > 30_000
}
