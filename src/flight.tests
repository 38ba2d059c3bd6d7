fn toward(bearing: Int, distance: F64) -> Vec2<F64> {
  angle = (F64(bearing) / 100.0).to_radians()
  vec2(angle.sin(), -angle.cos()) * distance
}

fn is_near(a: Vec2<F64>, b: Vec2<F64>) -> Bool { (a - b).length() < 1e-6 }

fn shot_bent(bend: Bend) -> Shot { Shot { aim: 0, bend, reach: 300 } }

expect [0, -60, -90, -108, -120, -150, -1, 180].map(degrees => Bend.whole(degrees).petals)
  == [2, 3, 4, 5, 6, 12, 360, 1]

expect Bend.nearest(-77, 7).degrees() == -540.0 / 7.0  // a hook of 77 1/7
expect Bend.nearest(-60, 1) == Bend.whole(180)
expect Bend.nearest(180, 2) == Bend.whole(0)
expect Bend.nearest(0, 4) == Bend.whole(-90)  // as near as a slice of 90
expect Bend.nearest(-179, 360) == Bend.whole(-179)

test "a whole bend is the nearest for its own petals" {
  for degrees in -179..=180 {
    expect Bend.nearest(degrees, Bend.whole(degrees).petals) == Bend.whole(degrees)
  }
}

test "a shot that's asked for any count of petals is back on its tee after that many, and no sooner" (
  aim: Bearing,
  degrees: Degrees,
) {
  for petals in 1..=360 {
    shot = Shot { aim, bend: Bend.nearest(degrees, petals), reach: 300 }
    expect -179.0 <= shot.bend.degrees() <= 180.0

    // This is a hundredth before the pass ends, so a ball can't jump to the tee and be counted.
    for pass in 1..=petals {
      from_tee = (shot.position(pass * 6000 - 1) - shot.position(0)).length()
      expect (from_tee < 0.3) == (pass == petals)
    }
  }
}

// These tees would be 51.4286, 5.625 and 16.875 degrees anticlockwise of the top.
expect shot_bent(Bend { laps: 2, petals: 7 }).tee() == 30_857
expect shot_bent(Bend { laps: 1, petals: 32 }).tee() == 35_438
expect shot_bent(Bend { laps: 3, petals: 32 }).tee() == 34_313

// Old rounds have to keep their cuts and their scorecards, so this is compared to the last bit.
test "a bend of whole degrees flies exactly as it does when it's worked out in degrees" (
  aim: Bearing,
  reach: Reach,
  age: Ticks,
  up: Bearing,
) {
  part = F64(age % 6000) / 6000.0
  on_ellipse = vec2(F64(reach) * (pi * part).sin(), -120.0 * (pi * part).cos())
  for degrees in -179..=180 {
    skim = bearing_of(aim - up + (180 + degrees) * (age / 6000 % 360 * 100 - 50))
    turn = (F64(skim) / 100.0 + F64(degrees) * part).to_radians()
    expect Shot { aim, bend: Bend.whole(degrees), reach }.position(age, up)
      == on_ellipse.rotate(vec2(turn.cos(), turn.sin()))
  }
}

test "a ball leaves the tee, and half a minute later is where it was aimed" (shot: Shot) {
  expect is_near(shot.position(0), toward(shot.tee(), 120.0))

  // The tip is off by just as much as the tee was rounded.
  exact_tee = F64(shot.aim) - 18_000.0 * F64(shot.bend.laps) / F64(shot.petals())
  rounding = F64(shot.tee()) - exact_tee - if exact_tee < -0.5 { 36_000.0 } else { 0.0 }
  expect -0.5 < rounding <= 0.5
  off = (rounding / 100.0).to_radians()
  tip = toward(shot.aim, F64(shot.reach)).rotate(vec2(off.cos(), off.sin()))
  expect is_near(shot.position(3000), tip)
}

test "a ball never comes below the tee, or goes beyond its reach" (shot: Shot, age: Ticks) {
  expect 120.0 - 1e-9 <= shot.position(age).length() <= F64(shot.reach) + 1e-9
}

test "a ball retraces its cut exactly, once it has made its petals" (shot: Shot, age: u32) {
  expect shot.position(Int(age) + shot.petals() * 6000) == shot.position(age)
  for pass in 1..shot.petals() {
    expect not is_near(shot.position(pass * 6000), shot.position(0))
  }
}

test "every ball goes round the planet" {
  shot = Shot { aim: 0, bend: Bend.whole(each(-179, -120, 0, 180)), reach: each(130, 480) }
  var turned = 0.0
  for age in 0..shot.petals() * 6000 by 100 {
    (from, to) = (shot.position(age), shot.position(age + 100))
    turned += from.cross(to).atan2(from.dot(to))
  }

  expect turned > 2.0 * pi - 1e-6
}

test "turning the view turns the flight" (shot: Shot, age: Ticks, up: Bearing) {
  turned = Shot { ..shot, aim: bearing_of(shot.aim - up) }
  expect is_near(shot.position(age, up), turned.position(age))
}

// How far past a half turn each pass goes, in radians.
fn extra_turn(bend: Bend) -> F64 { 2.0 * pi * F64(bend.laps) / F64(bend.petals) - pi }

// The forces that README.md describes, in millimetres and seconds.
fn acceleration(bend: Bend, place: Vec2<F64>, velocity: Vec2<F64>) -> Vec2<F64> {
  gravity = (pi / 60.0).powi(2)
  spin = extra_turn(bend) / 60.0
  place * (spin * spin - gravity) + vec2(-velocity.y, velocity.x) * (2.0 * spin)
}

test "the flight is what Newton's laws give, a small step at a time" (shot: Shot) {
  speed = (pi * F64(shot.reach) + extra_turn(shot.bend) * 120.0) / 60.0
  var place = toward(shot.tee(), 120.0), velocity = toward(shot.tee() + 9000, speed)
  for age in 0..20_000 {
    if age % 250 == 0 { expect (shot.position(age) - place).length() < 0.01 }

    // This is the midpoint method, with a step of one tick.
    half_place = place + velocity * 0.005
    half_velocity = velocity + acceleration(shot.bend, place, velocity) * 0.005
    place += half_velocity * 0.01
    velocity += acceleration(shot.bend, half_place, half_velocity) * 0.01
  }
}
