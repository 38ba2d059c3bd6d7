// A round in play: the balls in the air, the clock, and whether anything has hit her.
import ./flight { Bearing, Shot, Ticks, pass_ticks, ticks_per_second }
import ./golfer
import ./ring { Slot }

// She's on her feet for a second, and ducks as the ball leaves. A swing includes both its first
// moment and its last, so two in a row share one.
pub const swing_ticks = ticks_per_second

// A wait for a gap is shorter than this many seconds, which is six hours.
const patience = 6 * 60 * 60

// How many sheets a ball cuts through.
pub type Depth = Int where 1 <= it <= 10

// The line that said "swing", and the lines that played the routines around it, innermost first.
pub data Cue { line: Int, via: List<Int> = [] }

// `in_ring` is none for a swing by itself.
pub data Swing { shot: Shot, depth: Depth, cue: Cue, in_ring: Slot? = none }
pub data Ball { swing: Swing, struck_at: Ticks }

// How near a ball came to her at one moment. `ball` is its index, and `clearance` is in
// micrometres.
pub data Approach { ball: Size, tick: Ticks, clearance: Int }

// The ball that hit her, and the swing that she never finished.
pub data Hit { ball: Size, during: Swing }

// How a wait for a gap ends.
pub type WaitOutcome = found | not_in_time | not_ever

pub type Round {
  pub readonly balls: List<Ball> = [],
  pub readonly clock: Ticks = 0,
  pub readonly shave: Approach? = none,
  pub readonly hit: Hit? = none,
}
  claim every ball in @balls { ball.struck_at <= @clock }

  // In the swings that she has finished, nothing touched her or came closer than the closest shave.
  claim (@shave is none) == (@balls.size < 2)
  claim if @shave is some(shave) { shave.clearance > 0 and kept_away(@balls, shave.clearance) }

  // The closest shave really happened, and of equal shaves it's the first.
  claim if @shave is some(shave) {
    any during in shave.ball + 1..@balls.size {
      has_happened(@balls, shave, during) and is_first(@balls, shave, during)
    }
  }

  // If she's been hit, the clock has stopped with that ball touching her, and no older one.
  claim if @hit is some(hit) {
    hit.ball < @balls.size
      and clearance(@balls[hit.ball], hit.during.shot, @clock) <= 0
      and every older in 0..hit.ball { clearance(@balls[older], hit.during.shot, @clock) > 0 }
  }

// The space between her and a ball at `tick`, if she's on her feet to play `shot`.
fn clearance(ball: Ball, shot: Shot, tick: Int) -> Int {
  clearance_from(golfer.stance(shot), ball, tick)
}

fn clearance_from(stance: Bearing, ball: Ball, tick: Int) -> Int {
  golfer.clearance(ball.swing.shot.position(tick - ball.struck_at, up: stance))
}

// Whether every ball stays at least `margin` from her, from `start` up to `end`.
spec fn stays_away(balls: [Ball], shot: Shot, start: Int, end: Int, margin: Int) -> Bool {
  every tick in start..end {
    every ball in balls { clearance(ball, shot, tick) >= margin }
  }
}

// The same, for the whole of a swing, including its last moment.
spec fn is_clear(balls: [Ball], shot: Shot, start: Int, margin: Int) -> Bool {
  stays_away(balls, shot, start, start + swing_ticks + 1, margin)
}

// Whether she'd be hit after each wait from `start` that's a whole number of seconds below `limit`.
spec fn has_no_gap(balls: [Ball], shot: Shot, start: Int, limit: Int) -> Bool {
  every seconds in 0..limit {
    not is_clear(balls, shot, start + seconds * ticks_per_second, 1)
  }
}

// Whether she played each of these balls with all the earlier ones at least `margin` from her.
spec fn kept_away(balls: [Ball], margin: Int) -> Bool {
  every later in 0..balls.size {
    every earlier in 0..later {
      every tick in balls[later].struck_at - swing_ticks..=balls[later].struck_at {
        clearance(balls[earlier], balls[later].swing.shot, tick) >= margin
      }
    }
  }
}

// Whether the shave's ball was at that distance at that moment, as she played ball `during`.
spec fn has_happened(balls: [Ball], shave: Approach, during: Int) -> Bool {
  balls[during].struck_at - swing_ticks <= shave.tick <= balls[during].struck_at
    and clearance(balls[shave.ball], balls[during].swing.shot, shave.tick) == shave.clearance
}

// Whether no ball came as close in an earlier swing or at an earlier moment, and no older ball did
// at the same moment of the same swing.
spec fn is_first(balls: [Ball], shave: Approach, during: Int) -> Bool {
  every later in 0..balls.size {
    every earlier in 0..later {
      every tick in balls[later].struck_at - swing_ticks..=balls[later].struck_at {
        if later < during
            or tick < shave.tick
            or (later == during and tick == shave.tick and earlier < shave.ball) {
          clearance(balls[earlier], balls[later].swing.shot, tick) > shave.clearance
        }
      }
    }
  }
}

// The first touch in a swing that begins at `start`, or if there's none, the nearest miss.
fn nearest_approach(balls: [Ball], shot: Shot, start: Ticks) -> Approach? {
  claim (result is none) == balls.is_empty()
  claim if result is some(near) {
    near.ball < balls.size
      and start <= near.tick <= start + swing_ticks
      and near.clearance == clearance(balls[near.ball], shot, near.tick)
  }

  claim if result is some(near) {
    if near.clearance > 0 {
      is_clear(balls, shot, start, near.clearance)
    } else {
      stays_away(balls, shot, start, near.tick, 1)
    }
  }

  // A tie goes to the earlier moment, and then to the older ball.
  claim if result is some(near) {
    stays_away(balls, shot, start, near.tick, near.clearance + 1)
      and every older in 0..near.ball { clearance(balls[older], shot, near.tick) > near.clearance }
  }

  end = start + swing_ticks + 1  // just after the swing's last moment
  first = balls.first() else return none
  var nearest = Approach { ball: 0, tick: start, clearance: clearance(first, shot, start) }
  if nearest.clearance <= 0 { return nearest }
  stance = golfer.stance(shot)
  for tick in start..end {
    invariant stays_away(balls, shot, start, tick, nearest.clearance)

    for index, ball in balls {
      invariant every seen in balls[..index] { clearance(seen, shot, tick) >= nearest.clearance }

      space = clearance_from(stance, ball, tick)
      if space < nearest.clearance { nearest = Approach { ball: index, tick, clearance: space } }
      if space <= 0 { return nearest }
    }
  }

  nearest
}

pub fn Round.new() -> Round { Round {} }

pub fn Round.wait(edit self, ticks: Ticks) {
  proved require @hit is none

  claim @clock == old @clock + ticks
  claim @balls == old @balls and @shave == old @shave and @hit is none

  @clock += ticks
}

pub fn Round.swing(edit self, swing: Swing) {
  proved require @hit is none

  // She's hit exactly when a ball would touch her, and the clock stops at the first touch.
  claim (@hit is none) == is_clear(old @balls, swing.shot, old @clock, 1)
  claim stays_away(old @balls, swing.shot, old @clock, @clock, 1)
  claim if @hit is some(hit) {
    hit.during == swing and @balls == old @balls
  } else {
    @clock == old @clock + swing_ticks
      and @balls == old @balls + [Ball { swing, struck_at: @clock }]
  }

  // A new closest shave is a real moment of this swing.
  claim if @shave != old @shave {
    @shave is some(shave)
      and shave.ball < @balls.size
      and old @clock <= shave.tick <= @clock
      and shave.clearance == clearance(@balls[shave.ball], swing.shot, shave.tick)
  }

  if nearest_approach(@balls, swing.shot, @clock) is some(near) {
    if near.clearance <= 0 {
      @clock = near.tick
      @hit = Hit { ball: near.ball, during: swing }
      return
    }

    if @shave is not some(closest) or near.clearance < closest.clearance { @shave = near }
  }

  @clock += swing_ticks
  @balls.push(Ball { swing, struck_at: @clock })
}

// After this many seconds, every ball is back where it is now. It's none if that takes longer than
// she'll wait, and it may take years.
fn Round.seconds_to_repeat(self) -> Int? {
  claim if result is some(seconds) {
    0 < seconds <= patience
      and seconds % 60 == 0
      and every ball in @balls { (seconds / 60) % ball.swing.shot.petals() == 0 }
  }

  var passes = 1
  for index, ball in @balls {
    invariant 0 < passes <= patience / 60
    invariant every seen in @balls[..index] { passes % seen.swing.shot.petals() == 0 }

    petals = ball.swing.shot.petals()
    passes *= petals / petals.gcd(passes)
    if passes * pass_ticks > patience * ticks_per_second { return none }
  }

  passes * pass_ticks / ticks_per_second
}

// Waits for as few whole seconds as will make it safe to play `shot`, if that's under six hours.
pub fn Round.wait_for_gap(edit self, shot: Shot) -> WaitOutcome {
  proved require @hit is none

  claim @balls == old @balls and @shave == old @shave and @hit is none
  claim if result is :found { is_clear(@balls, shot, @clock, 1) } else { @clock == old @clock }

  // The clock goes forward by whole seconds, and she'd have been hit after any fewer.
  claim @clock >= old @clock and (@clock - old @clock) % ticks_per_second == 0
  claim has_no_gap(@balls, shot, old @clock, (@clock - old @clock) / ticks_per_second)

  // She waits under six hours, and only gives up if no such wait would do. If it says that no gap
  // will ever come, none does for as long as the clock can count.
  claim @clock - old @clock < 21_600 * ticks_per_second
  claim if result is :not_in_time { has_no_gap(@balls, shot, @clock, 21_600) }
  claim if result is :not_ever { has_no_gap(@balls, shot, @clock, seconds_left(@clock)) }

  repeat = @seconds_to_repeat()
  for seconds in 0..(repeat else patience) {
    // Every shorter wait has been tried.
    invariant has_no_gap(@balls, shot, @clock, seconds)
    invariant @clock + seconds * ticks_per_second <= Int.max_value()

    start = @clock + seconds * ticks_per_second
    if nearest_approach(@balls, shot, start) is not some(near) or near.clearance > 0 {
      @clock = start
      return :found
    }
  }

  period = repeat else return :not_in_time
  prove every seconds in 0..seconds_left(@clock) {
    not is_clear(@balls, shot, @clock + seconds * ticks_per_second, 1)
  } by {
    stays_full(@balls, shot, @clock, period, seconds)
  }

  :not_ever
}

spec fn seconds_left(clock: Int) -> Int { (Int.max_value() - clock) / ticks_per_second }

// A sky that has no gap before it repeats never has one.
proof fn stays_full(balls: [Ball], shot: Shot, start: Int, period: Int, seconds: Int) {
  require start >= 0, period > 0, period % 60 == 0, 0 <= seconds < seconds_left(start)
  require every ball in balls {
    ball.struck_at <= start and (period / 60) % ball.swing.shot.petals() == 0
  }

  require has_no_gap(balls, shot, start, min(period, seconds_left(start)))

  claim not is_clear(balls, shot, start + seconds * ticks_per_second, 1)
  decreases seconds

  if seconds >= period {
    stays_full(balls, shot, start, period, seconds - period)
    spec sooner = start + (seconds - period) * ticks_per_second
    prove every tick in sooner..=sooner + swing_ticks {
      every ball in balls {
        clearance(ball, shot, tick) == clearance(ball, shot, tick + period * ticks_per_second)
      }
    } by {
      flight.retraces(ball.swing.shot, tick - ball.struck_at, period / 60, golfer.stance(shot))
    }
  }
}

// She takes her time over the last putt, until every ball has closed its figure. If she putts out,
// she only waits for rings, which are lopsided until they close. If she's been hit, the clock stays
// stopped.
pub fn Round.finish(edit self, putts_out: Bool = false) {
  claim @balls == old @balls and @hit == old @hit and @shave == old @shave
  claim if @hit is not none {
    @clock == old @clock
  } else {
    every ball in @balls {
      if not putts_out or ball.swing.in_ring is not none {
        @clock - ball.struck_at >= ball.swing.shot.petals() * pass_ticks
      }
    }
  }

  // The clock never goes back, and she waits no longer than the last of those figures takes.
  claim @clock >= old @clock
  claim @clock == old @clock or any ball in @balls {
    (not putts_out or ball.swing.in_ring is not none)
      and @clock - ball.struck_at == ball.swing.shot.petals() * pass_ticks
  }

  if @hit is not none { return }
  for ball in @balls {
    if putts_out and ball.swing.in_ring is none { continue }
    @clock = max(@clock, ball.struck_at + ball.swing.shot.petals() * pass_ticks)
  }
}
