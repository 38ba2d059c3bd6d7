// Plays rounds that are written by hand, or drawn to reach a limit. model.tests has the others.
import random
import ./samples { bent, decimal, mistake_in, played }

fn complaint(source: Str) -> Text { mistake_in(() => played(source)) }

// Carries on from a round that's too slow to play again for each case.
fn Caddie.after(self, source: Str) -> Caddie {
  plan = script.parse(source)
  var next = copy self
  next.follow(plan.routines, plan.steps, 0)
  next
}

// Settings

test "she starts with a straight drive, and keeps each setting until it's changed" {
  balls = played("""
    swing
    aim at 350, take the 5 iron, hook it 120, give it 300, wait 10, swing
    aim right 20, club down, slice it 30 more, give it 50 less, wait for a gap, swing
    """).balls
  expect balls.map(ball => (ball.swing.shot, ball.swing.depth)) == [
    (Shot { aim: 0, bend: Bend.whole(0), reach: 400 }, 1),
    (Shot { aim: 35_000, bend: Bend.whole(-120), reach: 300 }, 5),
    (Shot { aim: 1000, bend: Bend.whole(-90), reach: 250 }, 6),
  ]
  expect balls[1].struck_at == 1200
}

test "a count of petals outlasts more and less, and a plain bend drops it" {
  (said, laps, petals) = each(
    ("", 2, 7),
    ("hook it 30 more", 1, 7),
    ("hook it 60 less", 3, 7),
    ("slice it 100 more", 4, 7),
    ("hook it 20 more, hook it 20 more, hook it 40 less", 2, 7),
    ("hook it 30 more for 5 petals", 1, 5),
    ("hook it 60", 1, 3),
    ("slice it 60", 2, 3),
    ("keep it straight, hook it 90 more", 1, 4),
  )
  balls = played("hook it 77 for 7 petals, swing, {said}, wait for a gap, swing").balls
  expect balls.map(ball => ball.swing.shot.bend)
    == [Bend { laps: 2, petals: 7 }, Bend { laps, petals }]
}

test "a loop can go through the whole bag" {
  balls = played("10 times: wait for a gap, swing, club down, that's it").balls
  expect balls.map(ball => Int(ball.swing.depth)) == [1, 2, 3, 4, 5, 6, 7, 8, 9, 10]
}

test "a shot that she can't play names the line that spoiled it" {
  expect complaint("\nhook it 180\nswing") == "2: she can hook it 179 at most"
  expect complaint("slice it 181\nwait for a gap") == "1: she can slice it 180 at most"
  expect complaint("hook it for 7 petals\nhook it 90 more\nswing")
    == "2: she can hook it 179 at most"
  expect complaint("slice it 181 for 1 petal\nswing") == "1: she can slice it 180 at most"
  expect complaint("give it 81 more\nswing")
    == "1: she can give it from 130 to 480, and this comes to 481"
  expect complaint("give it 140\ngive it 11 less\nswing")
    == "2: she can give it from 130 to 480, and this comes to 129"
  expect complaint("club up\nswing") == "1: the bag only runs from the driver down to the wedge"
  expect complaint("give it 90000000000000000 more 200 times") == "1: that's more than I can count"
  expect complaint("wait 40000000000000000 2 times") == "1: that's longer than my watch can count"
}

// Swings and hits

test "a ball remembers the line that launched it, and the way there" {
  balls = played("""
    remember the shot: wait for a gap
      swing
    that's it
    remember the pair: play the shot 2 times, that's it
    play the pair
    play the shot
    """).balls
  expect balls.map(ball => ball.swing.cue)
    == [Cue { line: 2, via: [4, 5] }, Cue { line: 2, via: [4, 5] }, Cue { line: 2, via: [6] }]
}

test "nothing happens after a hit" {
  frozen = played("swing\nwait 117\n1000000000000 times: swing, wait 5, that's it\nswing")
  expect frozen.hit is some(hit) and hit.ball == 0 and hit.during.cue.line == 3
  expect frozen.balls.size == 1 and 11_800 <= frozen.clock < 11_900
}

// Gaps

test "the caddie's gap is for the shot that she's about to play" {
  setup = "swing, aim at 30, wait 120"
  expect played("{setup}, swing").hit is not none
  expect played("{setup}, wait for a gap, swing").hit is none
}

test "a full sky is a mistake, and not an endless wait" {
  expect complaint("""
    give it 130, 100 times:
      keep it straight, wait for a gap, swing, aim left 11
      slice it 180, wait for a gap, swing, aim left 11
    that's it
    """)
    == "2: the sky's full: no gap will ever come for this shot"
}

test "a full sky that takes years to repeat isn't said to be full for ever" {
  set_time_limit(120s)

  var source = "give it 480"
  for petals in [7, 11, 13, 17, 19, 23] {
    source.add(", hook it for {petals} petals, wait for a gap, swing")
  }

  expect complaint("""
    {source}, give it 130, 100 times:
      keep it straight, wait for a gap, swing, aim left 11
      slice it 180, wait for a gap, swing, aim left 11
    that's it
    """)
    == "3: the sky's full: no gap comes for this shot in under six hours"
}

// Rings, and aiming between the petals

test "a ring waits for its gaps, even if a swing would have been hit" {
  setup = "swing, aim at 30, wait 120"
  expect played("{setup}, swing").hit is not none

  ringed = played("{setup}, swing a ring of 8")
  expect ringed.hit is none and ringed.balls.size == 5

  by_hand = played("{setup}, 4 times: wait for a gap, swing, aim right 45, that's it")
  expect (ringed.clock, ringed.shave, ringed.hit) == (by_hand.clock, by_hand.shave, by_hand.hit)
  expect ringed.balls.map(ball => round.Ball {
    ..ball,
    swing: Swing { ..ball.swing, in_ring: none },
  }) == by_hand.balls
}

test "a ring has the mistakes and the limits of its swings, and isn't a repeat" {
  expect complaint("hook it 180\nswing a ring of 3") == "1: she can hook it 179 at most"
  expect complaint("club up\nswing a ring of 3").starts_with("1: the bag only runs")
  expect complaint("hook it 77\nswing a ring of 29")
    == "2: a round may have 10,000 petals, and this shot's bend makes 360 petals, which comes to 10,080"
  expect complaint("1000000 times: that's it, swing a ring of 12") == "none"
}

test "a ring finds that the sky's full before it finds that the club is wrong" {
  var full = Caddie {}.after("give it 130")
  while mistake_in(() => full.after("wait for a gap")) == "none" {
    bend = if full.bend.value == 0 { 180 } else { 0 }
    full = full.after("wait for a gap, swing, aim left 11, slice it {bend}")
  }

  expect mistake_in(() => full.after("club up\nswing a ring of 3")).starts_with("2: the sky's full")
}

test "aiming between the petals goes by what was played last, whatever has been said since" {
  (said, aim) = each(
    ("swing", 5500),
    ("swing a ring of 12", 2500),
    ("swing a ring of 12, aim between the petals", 2500),
    ("swing a ring of 12, aim at 200, hook it 120, wait for a gap", 2500),
    ("swing a ring of 12, aim at 200, hook it for 7 petals, wait for a gap, swing", 22_571),
    ("swing a ring of 12, aim between the petals, swing a ring of 7", 3143),
  )
  expect Caddie {}.after("aim at 10, hook it 90, {said}, aim between the petals").aim == aim
}

test "there are no petals to aim between before any swing" {
  expect complaint("swing 0 times, wait for a gap\naim between the petals\nswing")
    == "2: there are no petals to aim between until she has swung"
  expect complaint("remember x, aim between the petals, that's it, swing, play x") == "none"
}

// Putting out

test "she can putt out just when standing up would get her hit" {
  setup = "swing, wait 117"
  expect played("{setup}, swing").hit is not none and played("{setup}, swing").clock == 11_800

  early = played("{setup}, putt out")
  expect early.hit is none and early.shave is none and early.clock == 11_800
}

test "putting out waits for a ring that's still open, and for nothing else" {
  (said, clock) = each(
    ("swing a ring of 12", 24_800),
    ("swing a ring of 12, wait 239.99", 24_800),
    ("swing a ring of 12, wait 240.01", 24_801),
    ("swing a ring of 12, hook it 91, wait for a gap, swing", 24_800),
    ("swing a ring of 12, keep it straight, swing a ring of 2", 24_800),
    ("swing a ring of 4", 24_100),
    ("swing a ring of 1", 100),
    ("swing a ring of 12 0 times, swing", 100),
    ("3 times: wait for a gap, swing, aim right 30, that's it", 800),
  )
  expect played("hook it 90, {said}, putt out").clock == clock
}

test "a hit stops the clock before she putts out, even with a ring still open" {
  frozen = played("slice it for 5 petals, swing a ring of 2, hook it 0, swing, putt out")
  expect frozen.hit is not none and frozen.clock == 297
}

// The limits on misses and petals

// Waits until she'd be hit in her next swing.
fn Caddie.badly_timed(self) -> Caddie {
  var next = copy self
  loop {
    var trial = copy next.round
    trial.swing(Swing { shot: next.shot(), depth: 1, cue: Cue { line: 1 } })
    if trial.hit is not none { return next }
    next.round.wait(100)
  }
}

test "the last swing that's allowed can be a miss or a hit, and the next is refused either way" {
  set_time_limit(120s)

  // A hook of 144 has 10 petals, so a thousand of them reach both limits at once.
  (hook, allowed, limit) =
    each((90, 1000, "1,000 misses"), (144, 1000, "1,000 misses"), (77, 27, "10,000 petals"))
  safe_swing = "wait for a gap, swing, aim right 137.51"
  nearly =
    Caddie {}.after("give it 480, hook it {hook}, {allowed - 1} times: {safe_swing}, that's it")
  expect nearly.badly_timed().after("swing, swing").round.hit is not none

  full = nearly.after(safe_swing)
  expect full.round.balls.size == allowed and full.round.hit is none
  for ready in [full.after("wait for a gap"), full.badly_timed()] {
    expect mistake_in(() => ready.after("remember the shot\nswing\nthat's it\nplay the shot"))
      .starts_with("2: a round may have {limit}")
  }
}

// Counts passes until the ball is back on the tee.
fn petals_of(bend: Int) -> Int {
  var passes = 1
  while passes * (180 + bend) % 360 != 0 { passes += 1 }
  passes
}

test "with any bends, a round is refused at the swing that passes 10,000 petals, and no sooner" (
  seed: u64,
) {
  set_time_limit(120s)

  // Half of the rounds only go over by one petal.
  var rng = random.new(seed)
  most = 10_000 + if rng.below(2) == 0 { 1 } else { 360 }
  var lines = List<Text>(), total = 0, last = 0
  while total <= 10_000 {
    bend = rng.between(-179, 180)
    if total + petals_of(bend) > most { continue }
    last = petals_of(bend)
    total += last
    lines.push("{bent(bend)}, aim at {rng.below(360)}, wait for a gap, swing")
  }

  expect played(lines[..lines.size - 1].join("\n")).balls.size == lines.size - 1
  expect complaint(lines.join("\n")).starts_with(
    "{lines.size}: a round may have 10,000 petals, and this shot's bend makes {last} petal"
  )
}

test "the limit on petals counts whole figures, even if she putts out before they close" {
  expect complaint("hook it 77\nswing a ring of 29\nputt out")
    == "2: a round may have 10,000 petals, and this shot's bend makes 360 petals, which comes to 10,080"
}

// The limits on turns, plays and nesting

test "a million turns and plays are allowed, and the next is a mistake" {
  petal = "remember the petal: aim right 1, that's it\n999988 times: that's it\n"
  expect complaint("{petal}play the petal 6 times") == "none"
  expect complaint("{petal}play the petal 6 times\nplay the petal")
    == "4: repeats may go round, and routines be played, 1,000,000 times between them"
}

test "a hit in the last turn that's allowed still freezes the picture" {
  ending = "times: that's it\nswing, wait 116\n5 times: swing, that's it"
  expect played("999999 {ending}").hit is not none
  expect complaint("1000000 {ending}").starts_with("3: repeats may go round")
}

// Some lines of a round, with the line of each turn and play that they come to, in order.
type Passage { lines: List<Text> = [], counted: List<Int> = [] }

// Repeats and plays, nested up to `depth`, that start on line `first`. Routine n is called rn.
fn passage(edit rng: random.Rng, first: Int, routines: [Passage], depth: Int) -> Passage {
  var drawn = Passage {}
  for _ in 0..rng.between(1, 2) {
    (line, times) = (first + drawn.lines.size, rng.below(4))
    if depth > 0 and rng.below(2) == 0 {
      inner = passage(edit rng, line + 1, routines, depth - 1)
      drawn.lines += ["{times} times:"] + inner.lines + ["that's it"]
      for _ in 0..times { drawn.counted += [line] + inner.counted }
    } else if routines.is_empty() {
      drawn.lines.push("aim right 1 {times} times")
      for _ in 0..times { drawn.counted.push(line) }
    } else {
      routine = rng.below(routines.size)
      drawn.lines.push("play r{routine} {times} times, play r{routine}")
      for _ in 0..times { drawn.counted += [line, line] + routines[routine].counted }
      drawn.counted += [line] + routines[routine].counted
    }
  }

  drawn
}

test "however they nest, the turn or play that passes a million is refused, and no sooner one" (
  seed: u64,
) {
  // Line 1 is kept for a repeat that uses up all but a few of the turns.
  var rng = random.new(seed), lines = List<Text>(), routines = List<Passage>()
  for number in 0..2 {
    routine = passage(edit rng, lines.size + 3, routines, 1)
    lines += ["remember r{number}"] + routine.lines + ["that's it"]
    routines.push(routine)
  }

  body = passage(edit rng, lines.size + 2, routines, 2)
  rest = (lines + body.lines).join("\n")
  expect complaint("{1_000_000 - body.counted.size} times: that's it\n{rest}") == "none"
  if body.counted.is_empty() { return }

  left = rng.below(body.counted.size)
  refusal = complaint("{1_000_000 - left} times: that's it\n{rest}")
  expect refusal.starts_with("{body.counted[left]}: ") and refusal.contains("1,000,000")
}

test "a long chain of routines doesn't overflow the stack" {
  var source = "remember r0, swing, that's it\n"
  for n in 1..=1500 { source.add("remember r{n}, play r{n - 1}, that's it\n") }
  expect complaint("{source}play r1500").ends_with(script.too_deep)
  expect complaint("{source}play r1000").ends_with(script.too_deep)
  expect played("{source}play r999").balls.size == 1
}
