// Specifies the swings and the turns that a script calls for, and what it is to have followed it.
// None of this runs. It's what the claims in caddie.stet hold her to, so it shares no code with
// her.
import ./flight { Count }
import ./round { Cue, Round, Swing }
import ./script { Step }

// A swing that's called for: where it was said, how many petals its shot has, and if it's in a ring
// of 2 or more, that ring's count.
pub spec data Call { cue: Cue, petals: Count, folds: Count? = none }

// The swings that have been called for so far, in order, and the bend and the count that stand.
pub spec data Said { calls: List<Call> = [], bend: Int = 0, count: Count? = none }

// What has been said after `steps` too, with repeats, routines and rings written out. `via` is
// innermost first, as in a cue.
pub spec fn said_after(
  start: Said,
  routines: [List<Step>],
  steps: [Step],
  via: [Int],
  nesting: Int,
) -> Said {
  claim start.calls.is_prefix_of(result.calls)
  decreases (script.max_nesting + 1 - nesting, 0, steps.size)

  step = steps.last() else return start
  if nesting > script.max_nesting { return start }
  earlier = said_after(start, routines, steps[..steps.size - 1], via, nesting)
  said_after_step(earlier, routines, step, via, nesting)
}

pub spec fn said_after_step(
  said: Said,
  routines: [List<Step>],
  step: Step,
  via: [Int],
  nesting: Int,
) -> Said {
  claim said.calls.is_prefix_of(result.calls)
  decreases (script.max_nesting + 1 - nesting, 0, 0)

  if nesting > script.max_nesting or via.size > script.max_nesting { return said }
  call = Call { cue: Cue { line: step.line, via }, petals: petals_said(said) }
  match step.action {
    :bend(:exactly(bend)) => Said { ..said, bend, count: none }
    :bend(:changed_by(change)) => Said { ..said, bend: said.bend + change }
    :bend_for(:exactly(bend), count) => Said { ..said, bend, count }
    :bend_for(:changed_by(change), count) => Said { ..said, bend: said.bend + change, count }
    :swing => Said { ..said, calls: said.calls + [call] }
    :swing_ring(folds) => Said { ..said, calls: said.calls + ring_of(folds, call) }
    :repeat(times, repeated) => times_over(said, times, routines, repeated, via, nesting + 1)
    :play(routine) =>
      said_after(said, routines, routines.get(routine) else [], [step.line] + via, nesting + 1)
    else => said
  }
}

pub spec fn times_over(
  start: Said,
  times: Int,
  routines: [List<Step>],
  steps: [Step],
  via: [Int],
  nesting: Int,
) -> Said {
  claim start.calls.is_prefix_of(result.calls)
  decreases (script.max_nesting + 1 - nesting, times, 0)

  if times <= 0 or nesting > script.max_nesting { return start }
  said_after(
    times_over(start, times - 1, routines, steps, via, nesting),
    routines,
    steps,
    via,
    nesting,
  )
}

// A hit can end a round part way through its steps, or a repeat. These two say that the swings up
// to there are the start of all that were called for.
pub proof fn steps_go_on(
  start: Said,
  routines: [List<Step>],
  steps: [Step],
  done: Int,
  via: [Int],
  nesting: Int,
) {
  require 0 <= done <= steps.size

  claim said_after(start, routines, steps[..done], via, nesting).calls
    .is_prefix_of(said_after(start, routines, steps, via, nesting).calls)
  decreases steps.size

  if done < steps.size {
    steps_go_on(start, routines, steps[..steps.size - 1], done, via, nesting)
  }
}

pub proof fn repeats_go_on(
  start: Said,
  done: Int,
  times: Int,
  routines: [List<Step>],
  steps: [Step],
  via: [Int],
  nesting: Int,
) {
  require done <= times

  claim times_over(start, done, routines, steps, via, nesting).calls
    .is_prefix_of(times_over(start, times, routines, steps, via, nesting).calls)
}

pub spec fn ring_of(folds: Count, call: Call) -> [Call] {
  copies(in_ring_of(folds, call), folds / call.petals.gcd(folds))
}

pub spec fn in_ring_of(folds: Count, call: Call) -> Call {
  if folds >= 2 { Call { ..call, folds } } else { call }
}

pub spec fn copies(call: Call, count: Int) -> [Call] {
  if count <= 0 { [] } else { copies(call, count - 1) + [call] }
}

pub spec fn petals_said(said: Said) -> Count {
  said.count else (360 / (180 + said.bend).floor_mod(360).gcd(360))
}

// How many times `steps` call for a repeat to go round, or a routine to be played.
pub spec fn turns_in(routines: [List<Step>], steps: [Step], nesting: Int) -> Int {
  decreases (script.max_nesting + 1 - nesting, steps.size)

  step = steps.last() else return 0
  if nesting > script.max_nesting { return 0 }
  turns_in(routines, steps[..steps.size - 1], nesting) + turns_in_step(routines, step, nesting)
}

pub spec fn turns_in_step(routines: [List<Step>], step: Step, nesting: Int) -> Int {
  decreases (script.max_nesting + 1 - nesting, 0)

  if nesting > script.max_nesting { return 0 }
  match step.action {
    :repeat(times, repeated) => max(times, 0) * (1 + turns_in(routines, repeated, nesting + 1))
    :play(routine) => 1 + turns_in(routines, routines.get(routine) else [], nesting + 1)
    else => 0
  }
}

spec fn call_of(swing: Swing) -> Call {
  Call { cue: swing.cue, petals: swing.shot.petals(), folds: swing.in_ring?.folds }
}

// Each swing that she has begun, including one that a hit cut short.
pub spec fn begun(played: Round) -> [Call] {
  finished = played.balls.map(ball => call_of(ball.swing))
  if played.hit is some(hit) { finished + [call_of(hit.during)] } else { finished }
}

// Whether she has played all of these swings in order, or else all up to the one that she was hit
// in.
pub spec fn has_followed(played: Round, calls: [Call]) -> Bool {
  if played.hit is none { begun(played) == calls } else { begun(played).is_prefix_of(calls) }
}
