// Follows a script step by step, until it ends or a ball hits her.
import ./flight { Bearing, Bend, Reach, Shot, bearing_of }
import ./murmur { Mistake }
import ./round { Cue, Depth, Round, Swing }
import ./script { Amount, Script, Step }

// The waits may add up to this much, which leaves the clock room for every swing after them.
const last_tick = Int.max_value() / 2

// A setting's range isn't checked until a shot needs it, so that a loop's last "club down" is
// harmless. `line` is where it was last changed.
type Setting { value: Int, line: Int = 1 }

fn Setting.change(edit self, amount: Amount, line: Int) {
  @line = line
  @value = match amount {
    :exactly(value) => value
    :changed_by(change) =>
      @value.checked_add(change) else fail @mistake("that's more than I can count")
  }
}

fn Setting.mistake(self, message: Str) -> Mistake { Mistake { line: @line, message } }

type Caddie {
  round: Round = Round.new(),
  aim: Bearing = 0,
  depth: Setting = Setting { value: 1 },
  bend: Setting = Setting { value: 0 },
  reach: Setting = Setting { value: 400 },
  via: List<Int> = [],  // the lines that played the routines we're in, outermost first
}

pub fn play(plan: Script) -> Round {
  var caddie = Caddie {}
  caddie.follow(plan, plan.steps, 0)
  caddie.round.finish()
  caddie.round
}

fn Caddie.follow(edit self, plan: Script, steps: [Step], nesting: Int) {
  for step in steps {
    if @round.hit is not none { return }
    line = step.line
    if nesting > script.max_nesting { fail Mistake { line, message: script.too_deep } }

    match step.action {
      :aim_at(bearing) => @aim = bearing
      :turn(angle) => @aim = bearing_of(@aim + angle)
      :pick(club) => @depth.change(:exactly(club.depth), line)
      :change_club(deeper_by) => @depth.change(:changed_by(deeper_by), line)
      :bend(amount) => @bend.change(amount, line)
      :reach(amount) => @reach.change(amount, line)
      :swing => @round.swing(@swing(line))
      :wait(ticks) if ticks <= last_tick - @round.clock => @round.wait(ticks)
      :wait(_) => fail Mistake { line, message: "that's longer than my watch can count" }
      :wait_for_gap => if not @round.wait_for_gap(@shot()) {
        fail Mistake { line, message: "the sky's full: no gap will ever come for this shot" }
      }
      :repeat(times, repeated) => for _ in 0..times {
        @follow(plan, repeated, nesting + 1)
        if @round.hit is not none { return }
      }
      :play(routine) => {
        @via.push(line)
        @follow(plan, plan.routines[routine], nesting + 1)
        @via.pop()
      }
    }
  }
}

fn Caddie.shot(self) -> Shot {
  bend = Bend.of(@bend.value) else fail @bend.mistake(
    if @bend.value < 0 { "she can hook it 179 at most" } else { "she can slice it 180 at most" }
  )
  reach = Reach.of(@reach.value)
    else fail @reach.mistake("she can give it from 130 to 480, and this comes to {@reach.value}")
  Shot { aim: @aim, bend, reach }
}

fn Caddie.swing(self, line: Int) -> Swing {
  depth = Depth.of(@depth.value)
    else fail @depth.mistake("the bag only runs from the driver down to the wedge")
  Swing { shot: @shot(), depth, cue: Cue { line, via: @via.reversed() } }
}
