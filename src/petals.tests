// A flower or a ring loses the same shapes between all its petals, however nearly they meet.
import math { tau }
import random
import vectors { Vec2, vec2 }
import ./flight { Bend, Shot }
import ./outlines { clockwise, depth_at }
import ./samples
import ./stack { layers }

// Where a ball is on its way out, every fifth of a second, turned so that its petal points east.
fn way_out(shot: Shot) -> List<Vec2<F64>> {
  tip = shot.position(3000)
  List.filled_by(151, at => shot.position(at * 20).rotate(vec2(tip.x, -tip.y) / tip.length()))
}

// Where a petal's tip loops, there's a shape between its waist and the next one's. This says
// whether each of those has dropped out, in a round that's one flower or one ring.
fn dropped_between_petals(source: Str) -> List<Bool> {
  played = samples.played(source)
  (stack, shot) = (layers(played), played.balls[0].swing.shot)
  petals = played.balls.size * shot.petals()
  waist = way_out(shot).first_where(place => place.y > 0.0) else panic("the petal has a loop")
  under_tip = shot.position(3000) / F64(shot.reach) * waist.x
  List.filled_by(petals, at => {
    place = clockwise(under_tip, tau * (F64(at) + 0.5) / F64(petals))
    depth_at(stack, place.x, place.y) == 1
  })
}

test "a flower whose petals barely cross, or almost touch, loses every shape between them" {
  (shot, petals) =
    each(("hook it 116 for 17 petals, give it 357", 17), ("hook it 138, give it 190", 60))
  source = "aim at {each(0, 1, 5)}, {shot}, swing"
  expect dropped_between_petals(source) == List.filled(petals, true)
}

test "a ring loses all of its spikes, or none" {
  (shot, folds, is_lost) = each(
    ("hook it 90, give it 345", 44, false),
    ("hook it 90, give it 352", 44, true),
    ("hook it 90, give it 353", 44, true),
    ("hook it 77 for 7 petals, give it 441", 42, true),
  )
  expect dropped_between_petals("{shot}, swing a ring of {folds}") == List.filled(folds, is_lost)
}

test "a ring whose strips are right on the limit loses every spike or none" {
  dropped = dropped_between_petals("hook it 91 for 10 petals, give it 377, swing a ring of 22")
  expect dropped == List.filled(110, dropped[0])
}

// The narrowest strip between the loops of two neighbours, when there are this many petals in all.
// It's negative if they cross.
fn width_between_loops(shot: Shot, petals: Int) -> F64 {
  half_way = clockwise(vec2(1.0, 0.0), tau / F64(2 * petals))
  widths = way_out(shot).filter(place => place.y > 0.0).map(place => 2.0 * place.cross(half_way))
  widths.min_by(width => width) else F64.infinity()
}

// Draws a bend and a ring, and plays it at each length from where its petals are well apart to
// where they cross. So wherever the limit for meeting is, this tries both sides of it.
fn expect_even_as_petals_meet(edit rng: random.Rng, petal_counts: [Int], fold_counts: [Int]) {
  loop {
    (hook, folds) = (rng.between(50, 150), fold_counts[rng.below(fold_counts.size)])
    bend = Bend.nearest(-hook, petal_counts[rng.below(petal_counts.size)])
    petals = folds * bend.petals / folds.gcd(bend.petals)
    if petals > 70 { continue }

    shots = List.filled_by(351, at => Shot { aim: 0, bend, reach: 130 + at })
    first = shots.partition_point(shot => width_between_loops(shot, petals) > 1.3)
    end = shots.partition_point(shot => width_between_loops(shot, petals) > -0.3)
    if end <= first { continue }

    for shot in shots[first..end] {
      dropped = dropped_between_petals(
        "aim at {rng.below(360)}.{rng.below(10)}, hook it {hook} for {bend.petals} petals, "
          + "give it {shot.reach}, swing a ring of {folds}"
      )
      expect dropped == List.filled(petals, dropped[0])

      width = width_between_loops(shot, petals)
      if width <= 0.0 { expect dropped[0] }
      if width > 1.0 { expect not dropped[0] }
    }

    return
  }
}

test "any flower loses the same shapes at every petal, however near they are" (seed: u64) {
  set_time_limit(120s)

  var rng = random.new(seed)
  expect_even_as_petals_meet(edit rng, List.filled_by(56, at => 5 + at), [1])
}

test "any ring loses the same shapes at every petal, however near they are" (seed: u64) {
  set_time_limit(120s)

  var rng = random.new(seed)
  expect_even_as_petals_meet(edit rng, [3, 4, 5, 6, 7, 11], List.filled_by(69, at => 2 + at))
}
