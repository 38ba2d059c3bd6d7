// The scorecard: a few lines that say how a round went.
import ./clubs
import ./round { Cue, Round }

pub fn lines(played: Round) -> List<Text> {
  // It names the ball that hit her, or else the one that came closest.
  claim result.size == 2
  claim if played.hit is some(hit) {
    result[0].contains(describe(played, hit.ball))
  } else if played.shave is some(shave) {
    result[1].contains(describe(played, shave.ball))
  }

  misses = played.balls.size.with_noun("miss", "misses")
  if played.hit is some(hit) {
    return [
      "Fore! She was hit by {describe(played, hit.ball)}.",
      "Frozen at {clock_face(played.clock)} after {misses}, in the swing on {place(hit.during.cue)}.",
    ]
  }

  closest: Text = if played.shave is some(shave) {
    "Closest shave: {millimetres(shave.clearance)} mm at {clock_face(shave.tick)}, by {describe(played, shave.ball)}."
  } else {
    "Nothing came near her."
  }

  ["{misses} in {clock_face(played.clock)}, and one putt to go.", closest]
}

fn describe(played: Round, index: Size) -> Text {
  claim result.ends_with(place(played.balls[index].swing.cue))

  swing = played.balls[index].swing
  "ball {index + 1}, the {clubs.cutting(swing.depth).title} from {place(swing.cue)}"
}

fn place(cue: Cue) -> Text {
  claim result == "line {cue.line}" or result.starts_with("line {cue.line} (")

  if cue.via.is_empty() { return "line {cue.line}" }
  "line {cue.line} (by way of {cue.via.map(line => "{line}").join(", ")})"
}

fn millimetres(micrometres: Int) -> Text {
  "{micrometres / 1000}.{(micrometres % 1000).zero_pad(3)}"
}

// Minutes and seconds, as on a stopwatch.
fn clock_face(ticks: Int) -> Text {
  "{ticks / 6000}:{(ticks / 100 % 60).zero_pad(2)}.{(ticks % 100).zero_pad(2)}"
}

expect millimetres(12_045) == "12.045"
expect clock_face(366_507) == "61:05.07"
expect place(Cue { line: 3, via: [8, 12] }) == "line 3 (by way of 8, 12)"
