import ./caddie
import ./script

fn scene_of(source: Str) -> Text { scene(caddie.play(script.parse(source))).text() }

test "a finished round has her crouched, with a curl if anything came near" {
  (alone, shaved) = (scene_of("swing"), scene_of("swing, wait 114, swing"))
  for drawing in [alone, shaved] {
    expect drawing.contains("id=\"crouching\"") and not drawing.contains("id=\"standing\"")
  }

  expect not alone.contains("id=\"curl\"") and shaved.contains("id=\"curl\"")
}

test "a frozen round has her standing where she was, with the ball against her back" {
  drawing = scene_of("swing, wait 116, swing")
  expect drawing.contains("id=\"standing\"") and not drawing.contains("id=\"crouching\"")
  expect drawing.contains("rotate(246)")  // The tee is at 270.

  // This is 3.39 seconds before it's back on the tee, on an ellipse of 120 by 400.
  expect drawing.contains("id=\"culprit\" cx=\"-118.11\" cy=\"70.63\"")
}

fn length(strip: [Vec2<F64>]) -> F64 {
  var total = 0.0
  for at in 1..strip.size { total += (strip[at] - strip[at - 1]).length() }
  total
}

test "a closer shave leaves a longer curl" (gap: u16) {
  expect length(curl(gap)) > length(curl(Int(gap) + 100))
}
