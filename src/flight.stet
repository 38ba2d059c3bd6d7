// Where a ball is, at any time after it's struck.
//
// The planet pulls like elastic, in proportion to distance, so a straight shot flies an ellipse
// with the planet at its centre. Sidespin pushes a ball sideways in proportion to its speed, and
// lifts it a little against that pull, which swings the whole ellipse round at a steady rate. That
// has an exact solution, so nothing is integrated and no error builds up.
//
// Lengths are in millimetres from the planet's centre, with y pointing down as it does in SVG.
import math { pi }
import vectors { Vec2, vec2 }

pub const ticks_per_second = 100

// Every ball comes back to skim the planet once a minute, whatever the shot. We call that a pass.
pub const pass_ticks = 60 * ticks_per_second

// How far the top of the tee is from the planet's centre. No ball comes lower than this.
pub const tee_height = 120.0
pub const ball_radius = 3.5

// A time or a duration, in hundredths of a second.
pub type Ticks = Int where it >= 0

// A direction from the planet's centre, in hundredths of a degree clockwise from the top.
pub type Bearing = Int where 0 <= it < 36_000

// How many degrees the spin adds to the half turn of each pass, as the caddie says it. A hook is
// negative, and a slice is positive. A hook of 180 would cancel the half turn, so that the ball
// never got round her.
pub type Degrees = Int where -179 <= it <= 180

pub type Count = Int where 1 <= it <= 360

// A ball goes `laps` times round her in `petals` passes, and is then back on the tee. This keeps a
// bend exact, even if it isn't a whole number of degrees.
pub data Bend { laps: Count, petals: Count } where laps <= petals and laps.gcd(petals) == 1

pub fn Bend.whole(degrees: Degrees) -> Bend {
  claim 360 * result.laps == (180 + degrees) * result.petals

  common = (180 + degrees).gcd(360)
  Bend { laps: (180 + degrees) / common, petals: 360 / common }
}

// How far a bend of `laps` in `petals` is from one of `degrees`. It's in degrees, times the petals.
spec fn distance(laps: Int, petals: Int, degrees: Int) -> Int {
  (360 * laps - (180 + degrees) * petals).abs()
}

// Whether no bend with fewer laps than `end` closes in exactly `petals`, and is nearer than `best`,
// or as near and more hooked.
spec fn is_nearest(best: Int, end: Int, petals: Count, degrees: Int) -> Bool {
  every laps in 1..min(end, petals + 1) {
    if laps.gcd(petals) == 1 {
      distance(best, petals, degrees) <= distance(laps, petals, degrees)
        and (best <= laps or distance(best, petals, degrees) < distance(laps, petals, degrees))
    }
  }
}

// Of the bends that close a figure in exactly `petals`, the nearest to `degrees`. Of two as near,
// it's the more hooked.
pub fn Bend.nearest(degrees: Degrees, petals: Count) -> Bend {
  claim result.petals == petals and is_nearest(result.laps, petals + 1, petals, degrees)

  wanted = (180 + degrees) * petals
  var best: Count = 1
  for laps in 2..petals {
    invariant best < laps and is_nearest(best, laps, petals, degrees)

    if (360 * laps - wanted).abs() < (360 * best - wanted).abs() and laps.gcd(petals) == 1 {
      best = laps
    }
  }

  Bend { laps: best, petals }
}

pub fn Bend.degrees(self) -> F64 { F64(360 * @laps - 180 * @petals) / F64(@petals) }

// How far from the planet's centre a ball gets. It has to clear the tee and stay on the paper.
pub type Reach = Int where 130 <= it <= 480

// `aim` is the bearing of the flight's first far point, which is the tip of its first petal.
pub data Shot { aim: Bearing, bend: Bend, reach: Reach }

pub fn bearing_of(hundredths: Int) -> Bearing { hundredths.floor_mod(36_000) }

// The bearing that's `parts / whole` of a circle clockwise of `from`, to the nearest hundredth of a
// degree, with halves clockwise.
pub fn turned(from: Bearing, parts: Int, whole: Int) -> Bearing {
  require 0 <= parts, 0 < whole

  (from + (72_000 * parts + whole) / (2 * whole)) % 36_000
}

// The tee goes wherever it has to, for the shot to end up where it's aimed.
pub fn Shot.tee(self) -> Bearing {
  turned(@aim, 2 * @bend.petals - @bend.laps, 2 * @bend.petals)
}

// How many passes the ball makes before it's back on the tee, and starts to retrace its cut.
pub fn Shot.petals(self) -> Count { @bend.petals }

// Where the ball is `age` after it was struck, with the view turned so that `up` is at the top.
pub fn Shot.position(self, age: Ticks, up: Bearing = 0) -> Vec2<F64> {
  // Whole passes are counted in integers, so a ball retraces its cut exactly, however old it is.
  // A skim is a bearing times the petals, so that it needn't be rounded. This is the hottest code
  // in the program, and subtracting a circle is quicker than taking a remainder.
  petals = @bend.petals
  skim = bearing_of(@tee() - up) * petals + age / pass_ticks * @bend.laps % petals * 36_000
  last_skim = if skim < 36_000 * petals { skim } else { skim - 36_000 * petals }
  part = F64(age % pass_ticks) / F64(pass_ticks)

  on_ellipse = vec2(F64(@reach) * (pi * part).sin(), -tee_height * (pi * part).cos())
  turn = (F64(last_skim) / F64(100 * petals) + @bend.degrees() * part).to_radians()
  on_ellipse.rotate(vec2(turn.cos(), turn.sin()))
}

// A ball retraces its flight exactly after any number of passes that its petals divide.
pub proof fn retraces(shot: Shot, age: Ticks, passes: Int, up: Bearing) {
  require passes >= 0, passes % shot.petals() == 0, age + passes * pass_ticks <= Int.max_value()

  claim identical(shot.position(age + passes * pass_ticks, up), shot.position(age, up))

  spec later = age + passes * pass_ticks
  prove later / pass_ticks == age / pass_ticks + passes

  // The extra passes add up to whole laps, so the last skim was at the same bearing.
  prove later / pass_ticks * shot.bend.laps % shot.petals()
    == age / pass_ticks * shot.bend.laps % shot.petals()
}

// A figure doesn't close any sooner: until then, no pass ends on a whole lap.
pub proof fn closes_no_sooner(bend: Bend, passes: Int) {
  require 0 < passes < bend.petals

  claim passes * bend.laps % bend.petals != 0

  if passes * bend.laps % bend.petals == 0 { fewest_steps(passes, bend.laps, bend.petals) }
}

// Going `stride` places at a time round a circle of `places`, it takes at least this many steps to
// get back.
pub proof fn fewest_steps(steps: Int, stride: Count, places: Count) {
  require steps > 0, steps * stride % places == 0

  claim steps * stride.gcd(places) >= places
  decreases steps

  if places % steps != 0 {
    // The remainder gets back too, in fewer steps.
    fewest_steps(places % steps, stride, places)
  } else {
    // This divides both, so it's no more than their greatest common divisor.
    spec common = places / steps
    prove stride == steps * stride / places * common
    prove stride % common == 0 and places % common == 0
  }
}
