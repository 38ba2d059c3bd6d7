// Follows a script step by step, until it ends or a ball hits her.
import ./flight { Bearing, Bend, Count, Degrees, Reach, Shot, bearing_of }
import ./murmur { Mistake }
import ./ring
import ./round { Cue, Depth, Round, Swing }
import ./script { Amount, Script, Step }

// The waits may add up to this much, which leaves the clock room for every swing after them.
const last_tick = Int.max_value() / 2

// A round that's any bigger is refused. Petals are what make a picture large.
const max_misses = 1000
const max_petals = 10_000
const max_turns = 1_000_000

// A setting's range isn't checked until a shot needs it, so that a loop's last "club down" is
// harmless. `line` is where it was last changed.
type Setting { value: Int, line: Int = 1 }

fn Setting.change(edit self, amount: Amount, line: Int) {
  @line = line
  @value = match amount {
    :exactly(value) => value
    :changed_by(change) =>
      @value.checked_add(change) else fail @mistake("that's more than I can count")
  }
}

fn Setting.mistake(self, message: Str) -> Mistake { Mistake { line: @line, message } }

type Caddie {
  round: Round = Round.new(),
  aim: Bearing = 0,
  between: Bearing? = none,  // the aim between the petals of the last swing or ring
  depth: Setting = Setting { value: 1 },
  bend: Setting = Setting { value: 0 },
  petals: Count? = none,  // if they were asked for by number
  reach: Setting = Setting { value: 400 },
  via: List<Int> = [],  // the lines that played the routines we're in, outermost first
  turns: Int = 0,       // how many times repeats have gone round, and routines been played
}
  claim is_within_limits(@round) and 0 <= @turns <= max_turns

// The cue of each swing that `steps` call for, in order, with repeats and routines written out.
// `via` is innermost first, as in a cue.
spec fn called_for(plan: Script, steps: [Step], via: [Int], nesting: Int) -> [Cue] {
  decreases (script.max_nesting + 1 - nesting, steps.size)

  step = steps.last() else return []
  if nesting > script.max_nesting or via.size > script.max_nesting { return [] }
  called_for(plan, steps[..steps.size - 1], via, nesting) + match step.action {
    :swing => [Cue { line: step.line, via }]
    :repeat(times, repeated) => times_over(called_for(plan, repeated, via, nesting + 1), times)
    :play(routine) =>
      called_for(plan, plan.routines.get(routine) else [], [step.line] + via, nesting + 1)
    else => []
  }
}

spec fn times_over(cues: [Cue], times: Int) -> [Cue] {
  if times <= 0 { [] } else { times_over(cues, times - 1) + cues }
}

// How many times `steps` call for a repeat to go round, or a routine to be played.
spec fn turns_in(plan: Script, steps: [Step], nesting: Int) -> Int {
  decreases (script.max_nesting + 1 - nesting, steps.size)

  step = steps.last() else return 0
  if nesting > script.max_nesting { return 0 }
  turns_in(plan, steps[..steps.size - 1], nesting) + match step.action {
    :repeat(times, repeated) => max(times, 0) * (1 + turns_in(plan, repeated, nesting + 1))
    :play(routine) => 1 + turns_in(plan, plan.routines.get(routine) else [], nesting + 1)
    else => 0
  }
}

// The cue of each swing that she has begun, including one that a hit cut short.
spec fn begun(played: Round) -> [Cue] {
  finished = played.balls.map(ball => ball.swing.cue)
  if played.hit is some(hit) { finished + [hit.during.cue] } else { finished }
}

// Whether she has played all of these swings in order, or else all up to the one that she was hit
// in.
spec fn has_followed(played: Round, cues: [Cue]) -> Bool {
  if played.hit is none { begun(played) == cues } else { begun(played).is_prefix_of(cues) }
}

// Whether the round is no bigger than README.md allows, counting a swing that a hit cut short.
spec fn is_within_limits(played: Round) -> Bool {
  petals = played.balls.sum(ball => ball.swing.shot.petals())
  if played.hit is some(hit) {
    played.balls.size + 1 <= 1000 and petals + hit.during.shot.petals() <= 10_000
  } else {
    played.balls.size <= 1000 and petals <= 10_000
  }
}

pub fn play(plan: Script) -> Round {
  claim if succeeds { is_within_limits(result) }
  claim if succeeds and result.hit is none { turns_in(plan, plan.steps, 0) <= 1_000_000 }

  // Each ball carries the lines that launched it, and no swing is skipped or added.
  claim if succeeds { has_followed(result, called_for(plan, plan.steps, [], 0)) }

  // Unless she's hit, every figure has closed.
  claim if succeeds and result.hit is none {
    every ball in result.balls {
      result.clock - ball.struck_at >= ball.swing.shot.petals() * flight.pass_ticks
    }
  }

  var caddie = Caddie {}
  caddie.follow(plan, plan.steps, 0)
  caddie.round.finish()
  caddie.round
}

fn Caddie.follow(edit self, plan: Script, steps: [Step], nesting: Int) {
  proved require @round.hit is none, 0 <= @via.size <= nesting

  claim if succeeds {
    @via == old @via
      and has_followed(
        @round,
        begun(old @round) + called_for(plan, steps, @via.reversed(), nesting),
      )
  }

  claim if succeeds and @round.hit is none { @turns == old @turns + turns_in(plan, steps, nesting) }

  spec via = @via.reversed()
  spec at_start = begun(@round)
  for at, step in steps {
    invariant @via == old @via
    invariant has_followed(@round, at_start + called_for(plan, steps[..at], via, nesting))
    invariant if @round.hit is none { @turns == old @turns + turns_in(plan, steps[..at], nesting) }

    proof calls_for_more(plan, steps, at, via, nesting)
    proof calls_for_more(plan, steps, at + 1, via, nesting)
    spec so_far = at_start + called_for(plan, steps[..at], via, nesting)
    spec turns_so_far = @turns
    prove steps[..at + 1][..at] == steps[..at]
    if @round.hit is not none { return }
    line = step.line
    if nesting > script.max_nesting { fail Mistake { line, message: script.too_deep } }

    match step.action {
      :aim_at(bearing) => @aim = bearing
      :turn(angle) => @aim = bearing_of(@aim + angle)
      :aim_between => @aim = @between else fail Mistake {
        line,
        message: "there are no petals to aim between until she has swung",
      }
      :pick(club) => @depth.change(:exactly(club.depth), line)
      :change_club(deeper_by) => @depth.change(:changed_by(deeper_by), line)
      :bend(amount) => {
        @bend.change(amount, line)
        if amount is :exactly(_) { @petals = none }
      }
      :bend_for(amount, petals) => {
        @bend.change(amount, line)
        @petals = petals
      }
      :reach(amount) => @reach.change(amount, line)
      :swing => @swing(line)
      :swing_ring(folds) => @swing_ring(folds, line)
      :wait(ticks) if ticks <= last_tick - @round.clock => @round.wait(ticks)
      :wait(_) => fail Mistake { line, message: "that's longer than my watch can count" }
      :wait_for_gap => @wait_for_gap(line)
      :repeat(times, repeated) => for done in 0..times {
        spec once = called_for(plan, repeated, via, nesting + 1)

        invariant @via == old @via and @round.hit is none
        invariant begun(@round) == so_far + times_over(once, done)
        invariant @turns == turns_so_far + done * (1 + turns_in(plan, repeated, nesting + 1))

        @count_turn(line)
        @follow(plan, repeated, nesting + 1)
        proof repeats_go_on(once, done + 1, times)
        if @round.hit is not none { return }
      }
      :play(routine) => {
        @count_turn(line)
        @via.push(line)
        @follow(plan, plan.routines[routine], nesting + 1)
        @via.pop()
      }
    }
  }
}

fn Caddie.shot(self) -> Shot {
  degrees = Degrees.of(@bend.value) else fail @bend.mistake(
    if @bend.value < 0 { "she can hook it 179 at most" } else { "she can slice it 180 at most" }
  )
  reach = Reach.of(@reach.value)
    else fail @reach.mistake("she can give it from 130 to 480, and this comes to {@reach.value}")
  bend = if @petals is some(petals) { Bend.nearest(degrees, petals) } else { Bend.whole(degrees) }
  Shot { aim: @aim, bend, reach }
}

fn Caddie.swing(edit self, line: Int) {
  proved require @round.hit is none

  depth = Depth.of(@depth.value)
    else fail @depth.mistake("the bag only runs from the driver down to the wedge")
  swing = Swing { shot: @shot(), depth, cue: Cue { line, via: @via.reversed() } }
  @check_room(swing)
  @round.swing(swing)
  @between = ring.between(@aim, swing.shot.petals())
}

fn Caddie.swing_ring(edit self, folds: Count, line: Int) {
  proved require @round.hit is none

  // No ball ever hits her during a ring.
  claim @round.hit is none

  first = @shot()
  aims = ring.aims(first.aim, folds, first.petals())
  for aim in aims {
    @aim = aim
    @wait_for_gap(line)
    @swing(line)
  }

  @aim = first.aim
  @between = ring.between(first.aim, aims.size * first.petals())
}

fn Caddie.wait_for_gap(edit self, line: Int) {
  proved require @round.hit is none

  match @round.wait_for_gap(@shot()) {
    :found => {}
    :not_in_time => fail Mistake {
      line,
      message: "the sky's full: no gap comes for this shot in under six hours",
    }
    :not_ever => fail Mistake {
      line,
      message: "the sky's full: no gap will ever come for this shot",
    }
  }
}

fn Caddie.check_room(self, swing: Swing) {
  line = swing.cue.line
  if @round.balls.size >= max_misses {
    fail Mistake {
      line,
      message: "a round may have {max_misses.with_commas()} misses, and this swing is one too many",
    }
  }

  petals = swing.shot.petals()
  total = @round.balls.sum(ball => ball.swing.shot.petals()) + petals
  if total > max_petals {
    fail Mistake {
      line,
      message: "a round may have {max_petals.with_commas()} petals, and this shot's bend makes "
        + "{petals.with_noun("petal", "petals")}, which comes to {total.with_commas()}",
    }
  }
}

fn Caddie.count_turn(edit self, line: Int) {
  if @turns >= max_turns {
    fail Mistake {
      line,
      message: "repeats may go round, and routines be played, "
        + "{max_turns.with_commas()} times between them",
    }
  }

  @turns += 1
}

// A hit can end a round part way through its steps, or a repeat. These two say that the swings up
// to there are the start of all that were called for.
proof fn calls_for_more(plan: Script, steps: [Step], done: Int, via: [Int], nesting: Int) {
  require 0 <= done <= steps.size

  claim called_for(plan, steps[..done], via, nesting)
    .is_prefix_of(called_for(plan, steps, via, nesting))
  decreases steps.size

  if done < steps.size {
    calls_for_more(plan, steps[..steps.size - 1], done, via, nesting)
  }
}

proof fn repeats_go_on(cues: [Cue], done: Int, times: Int) {
  require done <= times

  claim times_over(cues, done).is_prefix_of(times_over(cues, times))
}
