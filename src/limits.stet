// How big a round may be. Each check fails with a mistake on the line that would pass its limit.
import ./flight { Ticks }
import ./murmur { Mistake }
import ./round { Round, Swing }
import ./script

// Petals are what make a picture large.
const max_misses = 1000
const max_petals = 10_000
pub const max_turns = 1_000_000

// The waits may add up to this much, which leaves the clock room for every swing after them.
const last_tick = Int.max_value() / 2

pub fn check_swing(played: Round, swing: Swing) {
  line = swing.cue.line
  if played.balls.size >= max_misses {
    fail Mistake {
      line,
      message: "a round may have {max_misses.with_commas()} misses, and this swing is one too many",
    }
  }

  petals = swing.shot.petals()
  total = played.balls.sum(ball => ball.swing.shot.petals()) + petals
  if total > max_petals {
    fail Mistake {
      line,
      message: "a round may have {max_petals.with_commas()} petals, and this shot's bend makes "
        + "{petals.with_noun("petal", "petals")}, which comes to {total.with_commas()}",
    }
  }
}

// `turns` is how many times repeats have already gone round, and routines been played.
pub fn check_turn(turns: Int, line: Int) {
  if turns >= max_turns {
    fail Mistake {
      line,
      message: "repeats may go round, and routines be played, "
        + "{max_turns.with_commas()} times between them",
    }
  }
}

pub fn check_wait(clock: Ticks, ticks: Ticks, line: Int) {
  if ticks > last_tick - clock {
    fail Mistake { line, message: "that's longer than my watch can count" }
  }
}

// The parser only sees how deep the repeats go, and not the routines that they play.
pub fn check_nesting(nesting: Int, line: Int) {
  if nesting > script.max_nesting { fail Mistake { line, message: script.too_deep } }
}

// Whether the round is no bigger than README.md allows, counting a swing that a hit cut short.
pub spec fn is_within_limits(played: Round) -> Bool {
  petals = played.balls.sum(ball => ball.swing.shot.petals())
  if played.hit is some(hit) {
    played.balls.size + 1 <= 1000 and petals + hit.during.shot.petals() <= 10_000
  } else {
    played.balls.size <= 1000 and petals <= 10_000
  }
}
