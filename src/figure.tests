import ./samples
import ./viewer { Shape }

fn scene_of(source: Str) -> Text { scene(samples.played(source)).text() }

test "a finished round has her crouched, with a curl if anything came near" {
  (alone, shaved) = (scene_of("swing"), scene_of("swing, wait 114, swing"))
  for drawing in [alone, shaved] {
    expect drawing.contains("id=\"crouching\"") and not drawing.contains("id=\"standing\"")
  }

  expect not alone.contains("id=\"curl\"") and shaved.contains("id=\"curl\"")
}

test "a frozen round has her standing where she was, with the ball against her back" {
  drawing = scene_of("swing, wait 116, swing")
  expect drawing.contains("id=\"standing\"") and not drawing.contains("id=\"crouching\"")
  expect drawing.contains("rotate(246)")  // The tee is at 270.

  // This is 3.39 seconds before it's back on the tee, on an ellipse of 120 by 400.
  expect drawing.contains("id=\"culprit\" cx=\"-118.11\" cy=\"70.63\"")
}

fn length(strip: [Vec2<F64>]) -> F64 {
  var total = 0.0
  for at in 1..strip.size { total += (strip[at] - strip[at - 1]).length() }
  total
}

test "a closer shave leaves a longer curl" (clearance: u16) {
  expect length(curl(clearance)) > length(curl(Int(clearance) + 100))
}

fn view_of(source: Str) -> List<Shape> { viewer.view(scene_of(source)).shapes }

fn centre(circle: Shape) -> Vec2<F64> {
  (circle.outlines[0][0] + circle.outlines[0][circle.outlines[0].size / 2]) / 2.0
}

fn with_id(shapes: [Shape], id: Str) -> List<Shape> { shapes.filter(shape => shape.ids.has(id)) }

test "in a frozen round, each ball is drawn solid, where it had got to when the clock stopped" (
  seed: u64,
) {
  (played, shapes) = (samples.played(samples.frozen(seed)), view_of(samples.frozen(seed)))
  drawn = with_id(shapes, "orbiting")
  expect drawn.size == played.balls.size
  for index, ball in played.balls {
    place = ball.swing.shot.position(played.clock - ball.struck_at)
    expect (centre(drawn[index]) - place).length() < 0.01 and drawn[index].get("r") == "3.5"
  }

  expect drawn.all(shape => shape.get("fill") == "#fff")
  expect shapes.all(shape => shape.style.keys().all(name => not name.contains("opacity")))

  // The only others are the one on the tee, and the one that hit her, again in front of her.
  expect shapes.count(shape => shape.get("r") == "3.5") == drawn.size + 2
}

test "in a finished round, the only ball is the one that she's putting" (seed: u64) {
  drawn = view_of(samples.finished(seed)).filter(shape => shape.get("r") == "3.5")
  expect drawn.size == 1 and centre(drawn[0]).length() < 42.0
}

test "when she putts out, she's crouched with her curl, just as if she'd waited" (seed: u64) {
  source = samples.putted_out(seed)
  drawing = scene_of(source)
  expect drawing == scene_of(source.replace("putt out", ""))
  expect drawing.contains("id=\"crouching\"") and drawing.contains("id=\"curl\"")
  expect not drawing.contains("id=\"orbiting\"")
}

// From the closest that there can be without a hit, to the far side of the planet.
const shaves = ["115.6", "115", "114", "100"]

fn shaved_after(seconds: Str) -> Text { "swing, wait {seconds}, swing" }

test "the curl in the picture hangs from her visor, and is shorter after each wider shave" {
  var longest = F64.infinity()
  for seconds in shaves {
    shapes = view_of(shaved_after(seconds))
    spirals = shapes.filter(shape => shape.ids.has("curl")).map(shape => shape.outlines[0])
    expect shapes.any(shape => shape.get("fill") == visor_colour and shape.covers(spirals[0][0]))
    expect length(spirals[0]) < longest - 1.0
    longest = length(spirals[0])
  }
}

test "a frozen round has the curl from the swings that she finished" {
  curl_in = each(("swing, wait 116, swing", false), ("swing, swing, wait 115, swing", true))
  expect samples.played(curl_in.0).hit is not none
  expect view_of(curl_in.0).any(shape => shape.ids.has("curl")) == curl_in.1
}

// How far a shape's outline spreads beyond it.
fn ink(shape: Shape) -> F64 {
  (shape.get("stroke-width").to_float() else panic("the scene sets a width")) / 2.0
}

test "at the last putt, she and everything on the planet are below every orbit" {
  for shape in view_of(each("swing", shaved_after(shaves[0]), shaved_after(shaves[3]))) {
    for point in shape.outlines.join([]) { expect point.length() + ink(shape) < 120.0 - 3.5 }
  }
}

// Her head and her shirt, which are all that a ball can hit. The rest of her is either below the
// orbits, or is one of the parts that NOTES.md lets off.
fn head_and_shirt(shapes: [Shape]) -> List<Shape> {
  hers = shapes.filter(shape => shape.ids.has("standing"))
  head_shape = hers.first_where(shape => shape.tag == "circle" and shape.get("r") == "13")
  shirt = hers.first_where(shape => shape.get("fill") == "#1f9fb0")
  [head_shape else panic("she has a head"), shirt else panic("she has a shirt")]
}

// The space that a viewer sees between her and a ball, in millimetres.
fn space_to(body: [Shape], ball: Vec2<F64>) -> F64 {
  if body.any(shape => shape.covers(ball)) { return -3.5 }
  var nearest = F64.infinity()
  for point in body.flat_map(shape => shape.outlines[0]) {
    nearest = min(nearest, (point - ball).length())
  }

  nearest - 3.5
}

// The post is as wide as her head all the way down, and her neck is narrower than that.
const slack_at_her_neck = 4.0

test "on her feet, she's drawn in the shape that the balls have to miss" {
  source = "aim at 114, swing, wait 116, swing"  // This has her at the top of the planet.
  body = head_and_shirt(view_of(source))
  for x in -40..=40 {
    for y in -180..=-110 {
      ball = vec2(F64(x), F64(y))
      if ball.length() < 120.0 { continue }
      (seen, measured) = (space_to(body, ball), F64(golfer.clearance(ball)) / 1000.0)
      if measured > 0.0 { expect seen > -0.1 } else { expect seen < slack_at_her_neck }
      if y < -144 and measured > 0.0 { expect seen.is_near(measured, 0.1) }
    }
  }
}

test "wherever she's hit, the ball is drawn against her, and her own is still on the tee" (
  seed: u64,
) {
  (played, shapes) = (samples.played(samples.frozen(seed)), view_of(samples.frozen(seed)))
  hit = played.hit else panic("the sample is frozen")
  culprit = shapes.first_where(shape => shape.ids.has("culprit")) else panic("a ball is marked")
  expect (centre(culprit) - centre(with_id(shapes, "orbiting")[hit.ball])).length() < 0.01
  expect space_to(head_and_shirt(shapes), centre(culprit)) < slack_at_her_neck
  expect shapes.any(
    shape => shape.get("r") == "3.5"
      and (centre(shape) - hit.during.shot.position(0)).length() < 0.01
  )
}

test "wherever she's hit, the burst is behind everything, and the ball is in front" (seed: u64) {
  shapes = view_of(samples.frozen(seed))
  expect with_id(shapes, "burst").size == 1 and shapes[0].ids.has("burst")
  expect shapes[shapes.size - 1].ids.has("culprit")
  expect shapes[0].covers(centre(shapes[shapes.size - 1]))
}

test "the burst shows, even if the ball is over her face" {
  drawing = viewer.view(scene_of("""
    hook it 120, give it 480
    10 times: swing, wait 51, give it 30 less, aim right 7, that's it
    """))
  (star, culprit) = (with_id(drawing.shapes, "burst")[0], with_id(drawing.shapes, "culprit")[0])
  expect head_and_shirt(drawing.shapes)[0].covers(centre(culprit))

  // These are just inside each of its corners.
  places = star.outlines[0].map(corner => corner.mix(centre(culprit), 0.1))
  expect places.count(place => drawing.colour_at(place) == "#ffd83d") >= places.size / 2
}

// The least and the most that these shapes are clockwise of `up`, in degrees from -90 to 270.
fn spread(shapes: [Shape], up: Bearing) -> (F64, F64) {
  angles = shapes.flat_map(shape => shape.outlines.join([])).map(point => {
    angle = point.x.atan2(-point.y) * 180.0 / pi - degrees(up) + 90.0
    angle - 360.0 * (angle / 360.0).floor() - 90.0
  })

  (angles.min() else panic("they're drawn"), angles.max() else panic("they're drawn"))
}

test "wherever she's hit, the flag and the caddie are clear of her, the tee and the orbits" (
  seed: u64,
) {
  (played, shapes) = (samples.played(samples.frozen(seed)), view_of(samples.frozen(seed)))
  hit = played.hit else panic("the sample is frozen")
  up = golfer.stance(hit.during.shot)
  (_, hers_end) = spread(with_id(shapes, "standing") + with_id(shapes, "tee"), up)
  for other in [with_id(shapes, "flag"), with_id(shapes, "caddie")] {
    (start, end) = spread(other, up)
    expect hers_end + 20.0 < start and end < 250.0
    for shape in other {
      for point in shape.outlines.join([]) { expect point.length() + ink(shape) < 120.0 - 3.5 }
    }
  }
}
