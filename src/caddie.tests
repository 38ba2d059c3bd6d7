fn played(source: Str) -> Round { play(script.parse(source)) }

fn complaint(source: Str) -> Text {
  _ = played(source) catch mistake { return "{mistake.line}: {mistake.message}" }
  "none"
}

test "she starts with a straight drive, and keeps each setting until it's changed" {
  balls = played("""
    swing
    aim at 350, take the 5 iron, hook it 120, give it 300, wait 10, swing
    aim right 20, club down, slice it 30 more, give it 50 less, wait for a gap, swing
    """).balls
  expect balls.map(ball => (ball.swing.shot, ball.swing.depth)) == [
    (Shot { aim: 0, bend: 0, reach: 400 }, 1),
    (Shot { aim: 35_000, bend: -120, reach: 300 }, 5),
    (Shot { aim: 1000, bend: -90, reach: 250 }, 6),
  ]
  expect balls[1].struck_at == 1200
}

test "a ball remembers the line that launched it, and the way there" {
  balls = played("""
    remember the shot: wait for a gap
      swing
    that's it
    remember the pair: play the shot 2 times, that's it
    play the pair
    play the shot
    """).balls
  expect balls.map(ball => ball.swing.cue)
    == [Cue { line: 2, via: [4, 5] }, Cue { line: 2, via: [4, 5] }, Cue { line: 2, via: [6] }]
}

test "nothing happens after a hit" {
  frozen = played("swing\nwait 117\n1000000000000 times: swing, wait 5, that's it\nswing")
  expect frozen.hit is some(hit) and hit.ball == 0 and hit.during.cue.line == 3
  expect frozen.balls.size == 1 and 11_800 <= frozen.clock < 11_900
}

test "a loop can go through the whole bag" {
  balls = played("10 times: wait for a gap, swing, club down, that's it").balls
  expect balls.map(ball => Int(ball.swing.depth)) == [1, 2, 3, 4, 5, 6, 7, 8, 9, 10]
}

test "a shot that she can't play names the line that spoiled it" {
  expect complaint("\nhook it 180\nswing") == "2: she can hook it 179 at most"
  expect complaint("slice it 181\nwait for a gap") == "1: she can slice it 180 at most"
  expect complaint("give it 81 more\nswing")
    == "1: she can give it from 130 to 480, and this comes to 481"
  expect complaint("club up\nswing") == "1: the bag only runs from the driver down to the wedge"
  expect complaint("give it 90000000000000000 more 200 times") == "1: that's more than I can count"
  expect complaint("wait 40000000000000000 2 times") == "1: that's longer than my watch can count"
}

test "a full sky is a mistake, and not an endless wait" {
  expect complaint("""
    give it 130, 100 times:
      keep it straight, wait for a gap, swing, aim left 11
      slice it 180, wait for a gap, swing, aim left 11
    that's it
    """)
    == "2: the sky's full: no gap will ever come for this shot"
}

test "a long chain of routines doesn't overflow the stack" {
  var source = "remember r0, swing, that's it\n"
  for n in 1..=1500 { source.add("remember r{n}, play r{n - 1}, that's it\n") }
  expect complaint("{source}play r1500").ends_with(script.too_deep)
  expect played("{source}play r999").balls.size == 1
}
