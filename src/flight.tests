fn toward(bearing: Int, distance: F64) -> Vec2<F64> {
  angle = (F64(bearing) / 100.0).to_radians()
  vec2(angle.sin(), -angle.cos()) * distance
}

fn is_near(a: Vec2<F64>, b: Vec2<F64>) -> Bool { (a - b).length() < 1e-6 }

fn shot_bent(bend: Bend) -> Shot { Shot { aim: 0, bend, reach: 300 } }

expect [0, -60, -90, -108, -120, -150, -1, 180].map(bend => shot_bent(bend).petals())
  == [2, 3, 4, 5, 6, 12, 360, 1]

test "a ball leaves the tee, and half a minute later is where it was aimed" (shot: Shot) {
  expect is_near(shot.position(0), toward(shot.tee(), 120.0))
  expect is_near(shot.position(3000), toward(shot.aim, F64(shot.reach)))
}

test "a ball never comes below the tee, or goes beyond its reach" (shot: Shot, age: Ticks) {
  expect 120.0 - 1e-9 <= shot.position(age).length() <= F64(shot.reach) + 1e-9
}

test "a ball retraces its cut exactly, once it has made its petals" (shot: Shot, age: u32) {
  expect shot.position(Int(age) + shot.petals() * 6000) == shot.position(age)
  for pass in 1..shot.petals() {
    expect not is_near(shot.position(pass * 6000), shot.position(0))
  }
}

test "every ball goes round the planet" {
  shot = Shot { aim: 0, bend: each(-179, -120, 0, 180), reach: each(130, 480) }
  var turned = 0.0
  for age in 0..shot.petals() * 6000 by 100 {
    (from, to) = (shot.position(age), shot.position(age + 100))
    turned += from.cross(to).atan2(from.dot(to))
  }

  expect turned > 2.0 * pi - 1e-6
}

test "turning the view turns the flight" (shot: Shot, age: Ticks, up: Bearing) {
  turned = Shot { ..shot, aim: bearing_of(shot.aim - up) }
  expect is_near(shot.position(age, up), turned.position(age))
}

// The forces that README.md describes, in millimetres and seconds.
fn acceleration(bend: Int, place: Vec2<F64>, velocity: Vec2<F64>) -> Vec2<F64> {
  gravity = (pi / 60.0).powi(2)
  spin = F64(bend).to_radians() / 60.0
  place * (spin * spin - gravity) + vec2(-velocity.y, velocity.x) * (2.0 * spin)
}

test "the flight is what Newton's laws give, a small step at a time" (shot: Shot) {
  speed = (pi * F64(shot.reach) + F64(shot.bend).to_radians() * 120.0) / 60.0
  var place = toward(shot.tee(), 120.0), velocity = toward(shot.tee() + 9000, speed)
  for age in 0..20_000 {
    if age % 250 == 0 { expect (shot.position(age) - place).length() < 0.01 }

    // This is the midpoint method, with a step of one tick.
    half_place = place + velocity * 0.005
    half_velocity = velocity + acceleration(shot.bend, place, velocity) * 0.005
    place += half_velocity * 0.01
    velocity += acceleration(shot.bend, half_place, half_velocity) * 0.01
  }
}
