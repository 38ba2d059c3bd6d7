// The stack of paper, and what a round has done to it.
import ./cut { Cut, traces }
import ./geometry { Point }
import ./meeting
import ./round { Round }
import ./sheet { Sheet }

// One more than the deepest club cuts, so there's always a sheet left to show.
pub const sheet_count = 11

pub data Layer {
  holes: List<List<Point>>,
  scores: List<List<Point>>,  // left by balls that cut every sheet above this one, but not this
}

// Whether there's one path for each ball of this depth, which traces its flight up to the clock.
spec fn are_cuts_of(paths: [List<Point>], played: Round, depth: Int) -> Bool {
  balls = played.balls.filter(ball => ball.swing.depth == depth)
  paths.size == balls.size and every at, ball in balls {
    traces(paths[at], ball.swing.shot, played.clock - ball.struck_at)
  }
}

// From the top sheet down.
pub fn layers(played: Round) -> List<Layer> {
  claim result.size == sheet_count
  claim every sheets_above, layer in result { are_cuts_of(layer.scores, played, sheets_above) }

  // A sheet has every cut that the one below it has, so we work upwards and keep adding to one.
  var from_bottom = List<Layer>(), sheet = Sheet.new()
  for sheets_above in reverse 0..sheet_count {
    invariant from_bottom.size == sheet_count - sheets_above
    invariant every at, layer in from_bottom {
      are_cuts_of(layer.scores, played, sheet_count - 1 - at)
    }

    holes = match from_bottom.last() {
      some(below) if below.scores.is_empty() => below.holes
      else => meeting.holes(edit sheet)
    }

    balls = played.balls.filter(ball => ball.swing.depth == sheets_above)
    cuts = balls.map(ball => Cut(ball.swing, played.clock - ball.struck_at))
    scores = cuts.map(cut => cut.path())
    for cut in take cuts { sheet.cut(cut) }
    from_bottom.push(Layer { holes, scores })
  }

  from_bottom.reversed()
}
