// For other modules' tests: ways to write a round and to play it, and random rounds, in each of
// which ball n is launched by line n.
import random
import ./caddie
import ./flight
import ./murmur { Mistake }
import ./round { Round }
import ./script
import ./stack { Layer }

pub fn played(source: Str) -> Round { caddie.play(script.parse(source)) }

pub fn layers_of(source: Str) -> List<Layer> { stack.layers(played(source)) }

// The line and the message of the mistake that `attempt` finds, or "none".
pub fn mistake_in<T>(attempt: fn() -> T fails Mistake) -> Text {
  _ = attempt() catch mistake { return "{mistake.line}: {mistake.message}" }
  "none"
}

// As README.md names them.
pub fn club_name(depth: Int) -> Text {
  if depth == 1 { "driver" } else if depth == 10 { "wedge" } else { "{depth} iron" }
}

pub fn decimal(hundredths: Int) -> Text { "{hundredths / 100}.{(hundredths % 100).zero_pad(2)}" }

pub fn bent(degrees: Int) -> Text {
  "{if degrees < 0 { "hook" } else { "slice" }} it {degrees.abs()}"
}

// Two to five safe swings, with up to a minute after each. Every bend is a multiple of `bend_step`.
fn safe_swings(edit rng: random.Rng, bend_step: Int) -> Text {
  var source = ""
  for _ in 0..rng.between(2, 5) {
    bend = rng.between(-179 / bend_step, 180 / bend_step) * bend_step
    source.add("take the {club_name(rng.between(1, 10))}, aim at {decimal(rng.below(36_000))}, ")
    source.add("{bent(bend)}, give it {rng.between(130, 480)}, wait for a gap, swing, ")
    source.add("wait {decimal(rng.below(6000))}\n")
  }

  source
}

// Its figures have at most 12 petals, which keeps them quick to cut.
pub fn finished(seed: u64) -> Text {
  var rng = random.new(seed)
  safe_swings(edit rng, 30)
}

// She putts out within four minutes of the last swing, so most of its figures are still open.
pub fn putted_out(seed: u64) -> Text {
  var rng = random.new(seed)
  "{safe_swings(edit rng, 1)}wait {60 * rng.below(4)}, putt out\n"
}

// On the last line, she stands where one of the balls is about to skim the planet.
pub fn frozen(seed: u64) -> Text {
  var rng = random.new(seed)
  source = safe_swings(edit rng, 1)
  balls = played(source).balls
  ball = balls[rng.below(balls.size)]

  // By then each ball has made a few passes, so some have closed loops and others haven't.
  last = balls[balls.size - 1]
  passes = (last.struck_at - ball.struck_at) / 6000 + rng.between(3, 4)
  shot = ball.swing.shot
  skim = flight.turned(shot.tee(), passes * shot.bend.laps, shot.petals())

  // Without the wait that ends `source`, the clock is at the last ball's swing.
  (swings, _) = source.cut_last(',')
  wait = ball.struck_at + passes * 6000 - rng.below(100) - last.struck_at
  "{swings}\nkeep it straight, aim at {decimal(skim + 11_400)}, wait {decimal(wait)}, swing\n"
}

// Two or three shots whose flights touch, at the tip of their first petal or at the tee, or pass
// very close to each other there. She putts out while most of them are still open.
pub fn grazing(seed: u64) -> Text {
  var rng = random.new(seed), source = ""
  (bearing, reach, is_at_the_tee) = (rng.below(36_000), rng.between(130, 480), rng.chance(0.3))
  for _ in 0..rng.between(2, 3) {
    (degrees, petals) = (rng.between(-179, 180), rng.between(1, 14))
    bend = flight.Bend.nearest(degrees, petals)
    aim = if is_at_the_tee { flight.turned(bearing, bend.laps, 2 * petals) } else { bearing }
    source.add("take the {club_name(rng.between(1, 3))}, aim at {decimal(aim + rng.below(2))}, ")
    source.add("{bent(degrees)} for {petals} petals, give it {reach}, wait for a gap, swing\n")
  }

  "{source}wait {decimal(rng.between(5000, 12_000))}, putt out\n"
}

test "the samples end as they say" (seed: u64) {
  expect played(finished(seed)).hit is none
  expect played(putted_out(seed)).hit is none
  expect played(grazing(seed)).hit is none
  expect played(frozen(seed)).hit is not none
}
