// Follows a script step by step, until it ends or a ball hits her.
import ./calls { Call, Said, begun, has_followed, petals_said, said_after, times_over, turns_in }
import ./flight { Bearing, Bend, Count, Degrees, Reach, Shot, bearing_of }
import ./limits { is_within_limits }
import ./murmur { Mistake }
import ./ring { Slot }
import ./round { Cue, Depth, Round, Swing }
import ./script { Amount, Script, Step }

pub fn play(plan: Script) -> Round {
  claim if succeeds { is_within_limits(result) }
  claim if succeeds and result.hit is none { turns_in(plan.routines, plan.steps, 0) <= 1_000_000 }

  // Each ball carries the lines that launched it and has the petals and the ring that were
  // asked for, and no swing is skipped or added.
  claim if succeeds {
    has_followed(result, said_after(Said {}, plan.routines, plan.steps, [], 0).calls)
  }

  // Unless she's hit, every figure has closed, or if she putts out, every ring's.
  claim if succeeds and result.hit is none {
    every ball in result.balls {
      if not plan.putts_out or ball.swing.in_ring is not none {
        result.clock - ball.struck_at >= ball.swing.shot.petals() * flight.pass_ticks
      }
    }
  }

  var caddie = Caddie {}
  caddie.follow(plan.routines, plan.steps, 0)
  caddie.round.finish(plan.putts_out)
  caddie.round
}

// Putting out never changes which shots were played, when they were struck, the closest shave or a
// hit. Nor does it make a round longer. This is only here to be proved.
pub fn putting_out_only_stops_the_clock(plan: Script) -> Bool {
  claim if succeeds { result }

  early = play(Script { ..plan, putts_out: true })
  late = play(Script { ..plan, putts_out: false })
  early.balls == late.balls
    and early.shave == late.shave
    and early.hit == late.hit
    and early.clock <= late.clock
}

type Caddie {
  round: Round = Round.new(),
  aim: Bearing = 0,
  between: Bearing? = none,  // the aim between the petals of the last swing or ring
  depth: Setting = Setting { value: 1 },
  bend: Setting = Setting { value: 0 },
  petals: Count? = none,  // if they were asked for by number
  reach: Setting = Setting { value: 400 },
  via: List<Int> = [],  // the lines that played the routines we're in, outermost first
  turns: Int = 0,       // how many times repeats have gone round, and routines been played
}
  claim is_within_limits(@round) and 0 <= @turns <= limits.max_turns

// A setting's range isn't checked until a shot needs it, so that a loop's last "club down" is
// harmless. `line` is where it was last changed.
type Setting { value: Int, line: Int = 1 }

fn Setting.change(edit self, amount: Amount, line: Int) {
  @line = line
  @value = match amount {
    :exactly(value) => value
    :changed_by(change) =>
      @value.checked_add(change) else fail @mistake("that's more than I can count")
  }
}

fn Setting.mistake(self, message: Str) -> Mistake { Mistake { line: @line, message } }

// Obeys each step in order, until a ball hits her.
fn Caddie.follow(edit self, routines: [List<Step>], steps: [Step], nesting: Int) {
  proved require @round.hit is none, 0 <= @via.size <= nesting

  claim if succeeds {
    @via == old @via
      and @is_up_to(said_after((old self).heard(), routines, steps, @via.reversed(), nesting))
  }

  claim if succeeds and @round.hit is none {
    @turns == old @turns + turns_in(routines, steps, nesting)
  }

  spec via = @via.reversed()
  spec at_start = @heard()
  for at, step in steps {
    invariant @via == old @via and @round.hit is none
    invariant @heard() == said_after(at_start, routines, steps[..at], via, nesting)

    // Every turn and play so far has been counted towards the limit.
    invariant @turns == old @turns + turns_in(routines, steps[..at], nesting)

    proof calls.steps_go_on(at_start, routines, steps, at + 1, via, nesting)
    limits.check_nesting(nesting, step.line)
    @obey(routines, step, nesting)
    if @round.hit is not none { return }
  }
}

// A round can come to millions of steps, and without `inline` they take half as long again.
inline fn Caddie.obey(edit self, routines: [List<Step>], step: Step, nesting: Int) {
  proved require @round.hit is none, 0 <= @via.size <= nesting <= script.max_nesting

  claim if succeeds {
    @via == old @via
      and @is_up_to(
        calls.said_after_step((old self).heard(), routines, step, @via.reversed(), nesting)
      )
  }

  claim if succeeds and @round.hit is none {
    @turns == old @turns + calls.turns_in_step(routines, step, nesting)
  }

  line = step.line
  match step.action {
    :aim_at(bearing) => @aim = bearing
    :turn(angle) => @aim = bearing_of(@aim + angle)
    :aim_between => @aim = @between
      else fail Mistake { line, message: "there are no petals to aim between until she has swung" }
    :pick(club) => @depth.change(:exactly(club.depth), line)
    :change_club(deeper_by) => @depth.change(:changed_by(deeper_by), line)
    :bend(amount) => {
      @bend.change(amount, line)
      if amount is :exactly(_) { @petals = none }
    }
    :bend_for(amount, petals) => {
      @bend.change(amount, line)
      @petals = petals
    }
    :reach(amount) => @reach.change(amount, line)
    :swing => @swing(line, in_ring: none)
    :swing_ring(folds) => @swing_ring(folds, line)
    :wait(ticks) => {
      limits.check_wait(@round.clock, ticks, line)
      @round.wait(ticks)
    }
    :wait_for_gap => @wait_for_gap(line)
    :repeat(times, steps) => @repeat(times, routines, steps, line, nesting + 1)
    :play(routine) => {
      @count_turn(line)
      @via.push(line)
      @follow(routines, routines[routine], nesting + 1)
      @via.pop()
    }
  }
}

// Follows `steps` that many times, or until a ball hits her.
fn Caddie.repeat(
  edit self,
  times: Int,
  routines: [List<Step>],
  steps: [Step],
  line: Int,
  nesting: Int,
) {
  proved require @round.hit is none, 0 <= @via.size <= nesting

  claim if succeeds {
    @via == old @via
      and @is_up_to(
        times_over((old self).heard(), times, routines, steps, @via.reversed(), nesting)
      )
  }

  claim if succeeds and @round.hit is none {
    @turns == old @turns + max(times, 0) * (1 + turns_in(routines, steps, nesting))
  }

  spec via = @via.reversed()
  spec at_start = @heard()
  for done in 0..times {
    invariant @via == old @via and @round.hit is none
    invariant @heard() == times_over(at_start, done, routines, steps, via, nesting)
    invariant @turns == old @turns + done * (1 + turns_in(routines, steps, nesting))

    proof calls.repeats_go_on(at_start, done + 1, times, routines, steps, via, nesting)
    @count_turn(line)
    @follow(routines, steps, nesting)
    if @round.hit is not none { return }
  }
}

fn Caddie.shot(self) -> Shot {
  claim if succeeds { result.petals() == petals_said(@heard()) }

  degrees = Degrees.of(@bend.value) else fail @bend.mistake(
    if @bend.value < 0 { "she can hook it 179 at most" } else { "she can slice it 180 at most" }
  )
  reach = Reach.of(@reach.value)
    else fail @reach.mistake("she can give it from 130 to 480, and this comes to {@reach.value}")
  bend = if @petals is some(petals) { Bend.nearest(degrees, petals) } else { Bend.whole(degrees) }
  Shot { aim: @aim, bend, reach }
}

fn Caddie.swing(edit self, line: Int, in_ring: Slot?) {
  proved require @round.hit is none

  claim if succeeds {
    begun(@round) == begun(old @round) + [Call { ..@next_call(line), folds: in_ring?.folds }]
  }

  depth = Depth.of(@depth.value)
    else fail @depth.mistake("the bag only runs from the driver down to the wedge")
  swing = Swing { shot: @shot(), depth, cue: Cue { line, via: @via.reversed() }, in_ring }
  limits.check_swing(@round, swing)
  @round.swing(swing)
  @between = ring.between(@aim, swing.shot.petals())
}

fn Caddie.swing_ring(edit self, folds: Count, line: Int) {
  proved require @round.hit is none

  // No ball ever hits her during a ring.
  claim @round.hit is none
  claim @via == old @via and @turns == old @turns and @bend == old @bend and @petals == old @petals
  claim if succeeds {
    @aim == old @aim and begun(@round) == begun(old @round) + calls.ring_of(folds, @next_call(line))
  }

  first = @shot()
  aims = ring.aims(first.aim, folds, first.petals())
  for done, aim in aims {
    invariant @round.hit is none
    invariant begun(@round)
      == begun(old @round) + calls.copies(calls.in_ring_of(folds, @next_call(line)), done)

    @aim = aim
    @wait_for_gap(line)
    @swing(line, ring.slot(folds, done))
  }

  @aim = first.aim
  @between = ring.between(first.aim, aims.size * first.petals())
}

fn Caddie.wait_for_gap(edit self, line: Int) {
  proved require @round.hit is none

  match @round.wait_for_gap(@shot()) {
    :found => {}
    :not_in_time => fail Mistake {
      line,
      message: "the sky's full: no gap comes for this shot in under six hours",
    }
    :not_ever => fail Mistake {
      line,
      message: "the sky's full: no gap will ever come for this shot",
    }
  }
}

fn Caddie.count_turn(edit self, line: Int) {
  limits.check_turn(@turns, line)
  @turns += 1
}

// What she has heard so far, in the terms of calls.stet.
spec fn Caddie.heard(self) -> Said {
  Said { calls: begun(@round), bend: @bend.value, count: @petals }
}

spec fn Caddie.next_call(self, line: Int) -> Call {
  Call { cue: Cue { line, via: @via.reversed() }, petals: petals_said(@heard()) }
}

// Whether she has followed the calls, and unless she's been hit, has the same bend and count.
spec fn Caddie.is_up_to(self, said: Said) -> Bool {
  if @round.hit is none { @heard() == said } else { has_followed(@round, said.calls) }
}
