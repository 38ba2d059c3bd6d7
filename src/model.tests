// Compares the caddie with a model, which follows README.md's table one order at a time, and has no
// parser.
import ./flight { Bearing, Bend, Reach, Shot }
import ./murmur { Mistake }
import ./ring { Slot }
import ./round { Cue, Round, Swing }
import ./samples { decimal, mistake_in, played }

type Small = Int where 0 <= it <= 3

type Few = Int where 1 <= it <= 14

type Order =
  | aim(Bearing)
  | aim_left(Bearing)
  | aim_right(Bearing)
  | aim_between
  | take_iron(Small)
  | club_down
  | club_up
  | hook(Small)
  | slice(Small)
  | hook_for(Small, Few)
  | slice_for(Few)
  | hook_more
  | straight
  | give(Reach)
  | give_less
  | swing
  | wait(u16)
  | swing_in_a_gap
  | ring(Few)

fn Order.words(self) -> Text {
  match self {
    :aim(angle) => "aim at {decimal(angle)}"
    :aim_left(angle) => "aim left {decimal(angle)}"
    :aim_right(angle) => "aim right {decimal(angle)}"
    :aim_between => "aim between the petals"
    :take_iron(size) => "take the {2 * size + 3} iron"
    :club_down => "club down"
    :club_up => "club up"
    :hook(size) => "hook it {50 * size}"
    :slice(size) => "slice it {60 * size}"
    :hook_for(size, petals) => "hook it {50 * size} for {petals} petals"
    :slice_for(petals) => "slice it for {petals} petals"
    :hook_more => "hook it 15 more"
    :straight => "keep it straight"
    :give(reach) => "give it {reach}"
    :give_less => "give it 20 less"
    :swing => "swing"
    :wait(ticks) => "wait {decimal(ticks)} seconds"
    :swing_in_a_gap => "wait for a gap, and swing"
    :ring(folds) => "swing a ring of {folds}"
  }
}

type Model {
  round: Round = Round.new(),
  aim: Int = 0,
  depth: Int = 1,
  bend: Int = 0,
  petals: Few? = none,
  reach: Int = 400,
  last_played: (Int, Int)? = none,  // the aim of the last swing or ring, and all its petals
  rings_close_at: Int = 0,
  is_refused: Bool = false,
}

// Tries each bend that's back on the tee after the count, from the most hooked.
fn Model.exact_bend(self) -> Bend {
  petals = @petals else return Bend.whole(@bend)
  laps = List
      .filled_by(petals, at => at + 1)
      .filter(
        laps => List.filled_by(petals, pass => pass * laps % petals).count(at => at == 0) == 1
      )
      .min_by(laps => ((360.0 * F64(laps) / F64(petals) - 180.0 - F64(@bend)).abs() * 1e6).round())
    else panic("one lap always closes in the count")
  Bend { laps, petals }
}

fn Model.obey(edit self, order: Order, cue: Cue, in_ring: Slot? = none) {
  if @is_refused or @round.hit is not none { return }
  if order is :hook(_) | :slice(_) | :straight { @petals = none }
  if order is :hook_for(_, petals) | :slice_for(petals) { @petals = petals }
  match order {
    :aim(angle) => @aim = angle
    :aim_left(angle) => @aim -= angle
    :aim_right(angle) => @aim += angle
    :aim_between => match @last_played {
      some((aim, petals)) => @aim = aim + share_of(18_000, petals)
      none => @is_refused = true
    }
    :take_iron(size) => @depth = 2 * size + 3
    :club_down => @depth += 1
    :club_up => @depth -= 1
    :hook(size) | :hook_for(size, _) => @bend = -50 * size
    :slice_for(_) => @bend = 90
    :slice(size) => @bend = 60 * size
    :hook_more => @bend -= 15
    :straight => @bend = 0
    :give(reach) => @reach = reach
    :give_less => @reach -= 20
    :wait(ticks) => @round.wait(ticks)
    :swing | :swing_in_a_gap => {
      @is_refused = not (1 <= @depth <= 10 and @bend > -180 and @reach >= 130)
      if @is_refused { return }
      shot = Shot { aim: @aim.floor_mod(36_000), bend: @exact_bend(), reach: @reach }

      // Enough rings can fill the sky, or pass the limit on petals.
      @is_refused = (order is :swing_in_a_gap and @round.wait_for_gap(shot) is not :found)
        or @petals_since(0) + shot.petals() > 10_000
      if @is_refused { return }
      @round.swing(Swing { shot, depth: @depth, cue, in_ring })
      @last_played = (@aim, shot.petals())
    }
    :ring(folds) => {
      (first, earlier) = (@aim, @round.balls.size)
      for at in 0..folds {
        @aim = first + share_of(36_000 * at, folds)
        @obey(:swing_in_a_gap, cue, if folds > 1 { Slot { folds, index: at } } else { none })
        if @is_refused { return }
        if @petals_since(earlier) % folds == 0 { break }
      }

      @aim = first
      @last_played = (first, @petals_since(earlier))
      if folds > 1 {
        @rings_close_at = max(@rings_close_at, @round.clock + 6000 * @exact_bend().petals)
      }
    }
  }
}

fn Model.petals_since(self, ball: Int) -> Int {
  @round.balls[ball..].sum(later => later.swing.shot.petals())
}

fn share_of(hundredths: Int, shares: Int) -> Int {
  hundredths.mul_div(1, shares, :half_up) else panic("there's at least one share")
}

type Orders = List<Order> where it.size <= 8

test "a round plays as its words do, written out one order at a time" (
  routine: Orders,
  repeated: Orders,
  times: Small,
  ending: Orders,
) {
  said = ["remember the drill"]
    + routine.map(order => order.words())
    + ["that's it"]
    + ["{times} times"]
    + repeated.map(order => order.words())
    + ["play the drill", "that's it"]
    + ending.map(order => order.words())
    + ["wait for a gap, and swing"]

  play_line = routine.size + repeated.size + 4
  var model = Model {}
  for _ in 0..times {
    for at, order in repeated { model.obey(order, Cue { line: routine.size + 4 + at }) }
    for at, order in routine { model.obey(order, Cue { line: 2 + at, via: [play_line] }) }
  }

  for at, order in ending + [:swing_in_a_gap] {
    model.obey(order, Cue { line: play_line + 2 + at })
  }

  source = said.join("\n")
  if model.is_refused {
    expect played(source) fails Mistake { .. }
    expect played("{source}\nputt out") fails Mistake { .. }
  } else {
    var early = copy model.round
    if early.hit is none { early.wait(max(model.rings_close_at - early.clock, 0)) }
    expect played("{source}\nputt out") == early

    model.round.finish()
    expect played(source) == model.round
  }
}

test "the model refuses a ring that fills the sky or passes the limit, as the caddie does" {
  (orders, why) = each<(List<Order>, Text)>(
    (
      [:give(130), :straight, :ring(1), :aim_left(1100), :slice(3), :ring(1), :aim_left(1100)],
      "sky's full",
    ),
    ([:hook(1), :hook_more, :ring(13)], "10,000 petals"),
  )
  var model = Model {}, said = List<Text>()
  for order in List.filled(100, orders).join([]) {
    said.push(order.words())
    model.obey(order, Cue { line: said.size })
    if model.is_refused { break }
  }

  refusal = mistake_in(() => played(said.join("\n")))
  expect model.is_refused and refusal.starts_with("{said.size}: ") and refusal.contains(why)
}
