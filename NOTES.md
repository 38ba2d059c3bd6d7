# Notes

## Rules that must always hold
1. Every cut follows a ball's true flight, for as long as that ball has flown and no further.
2. Every miss stays in orbit: it never lands, never leaves the paper, and keeps going round her.
3. If a ball touches her at any hundredth of a swing, from first to last, the picture freezes there
   and names the line that launched that ball. A round that finishes is one in which nothing hit her.
4. Every shape that the flights enclose drops out, and paper that's held by a strip wider than 1 mm
   stays. The club decides how many sheets.
5. The closest shave is the closest that any ball came to her while she was on her feet.
6. When the caddie says that there's a gap, no ball touches her at any hundredth of that swing.
7. The same program always draws the same picture.
8. No round is drawn that passes a limit, and none is refused for its size that keeps within them.
9. In a finished picture, a ring of N has the same cuts when it's turned by one Nth of a circle, to
   within 0.1 mm, and none of its balls retraces another's figure.
10. A shot that's asked for N petals closes its figure after exactly N, and no sooner.
11. No ball ever hits her during a ring.
12. Unless she's hit or the round says `putt out`, every figure has closed by the last putt.
    `putt out` waits for any open ring of 2 or more, and for nothing else.
13. Putting out never changes which shots were played, when they were struck, or the closest shave.
14. A closed flower, or a ring in a finished picture, loses the same shapes at every petal, apart from
    those that other shots help to enclose.
15. `-o` never destroys a round.

## Other rules
- Only a swing puts her at risk, and only a swing can be a close shave. Between swings she crouches
  below every orbit.
- Whatever a sheet's cuts part from its edge falls out of that sheet. Cutting a shape twice doesn't
  deepen it, or bring it back.
- Her hit shape is the post, which is as wide as her head, even at her neck. A ball that passes
  through her arms, her ponytail, the brim of her visor or her club doesn't hit her. The caddie and
  the flag are below every orbit.
- Any shave snips the curl, however wide it is.
- An empty round draws blank paper.
- She stands wherever on the planet her shot needs, and getting there takes no time. The last putt
  is always at the top.
- Balls don't hit each other.
- If she stands up into a ball, that's a hit at the first moment of the swing.
- If several balls touch her at the same moment, the oldest is blamed. Of equal shaves, the first
  counts. At a moment that two swings share, the earlier swing comes first.
- A round with fewer than two misses has no closest shave, and so no curl. A frozen round shows the
  curl from the swings that she finished.
- The line that launched a ball is the one that says `swing`, or `swing a ring`. The lines that
  played the routines around it follow, innermost first.
- `wait for a gap` only tries whole seconds, under six hours. If none would do, that's a mistake in
  the round. It says that no gap will ever come only if the sky repeats within those six hours.
- The nearest bend for a count of petals may be on the other side of straight, so
  `hook it 60 for 1 petal` is a slice of 180.
- `hook it 10 more for 5 petals` changes the amount and sets the count.
- A count of petals, or for a ring, is checked as the round is read, even if it's never played. Every
  bad count gets the same message, which gives the range.
- Each shot of a ring waits for its gap first, so a full sky is reported before a bad club or a limit.
- `aim between the petals` goes by the shot that was played, whatever has been said since. It's only
  a mistake if she gets to it before any swing.
- A flight starts from its rounded tee, and isn't rounded after that. So its first petal may point up
  to 0.005 degrees from the aim.
- In a frozen picture the balls are solid, the burst is behind her, and the ball that hit her is in
  front. The caddie and the flag go round the planet with her, clear of her and the tee, and the ball
  for the last putt isn't there.
- A club, a bend or a length that's out of range is a mistake only when a shot needs it, so a loop
  may end one step too far. The mistake names the line that last changed it. That comes
  before the limits on misses and petals, if a swing breaks both.
- Nothing after a hit is played, but the whole round must still parse.
- `call it`, `papers` and `remember` can't go inside a routine or a repeat. The last title and the
  last papers count.
- `call it`, `papers` and `remember` are phrases, so they can't follow `putt out`. Soothing words can.
  `putt out 1 times` is a repeat, and so a mistake. Of two `putt out`s, the first is the mistake.
- A cut that encloses nothing is drawn as a slit.
- Where two cuts count as meeting, the gap is cut through at its narrowest, in the sheets that both
  cut. The paper between two cuts that cross still comes to a point.
- A `”` that closes nothing is part of a word, like any other letter. The no-break space is U+00A0,
  and not the narrow one.
- A routine's name can't end in "times". Capitals don't matter in it, in any alphabet, but accents do.
- A repeat's turn is counted as it begins, at the line that says `times`.
- Repeats and routines nest at most 1,000 deep.
- A long title or scorecard line is set smaller, so that all of it fits under the picture.
- A round with a mistake writes no picture.
- `-o` refuses the file that the round was named by, even if it's empty, and a file with something in
  it that can't be read. `<svg` or `<?xml` must be a file's very first bytes, in lower case.
- `-o /dev/stdout` and `/dev/stderr`, or `/dev/fd/1` and `/dev/fd/2`, are streams, even if the shell
  has sent them to a file. The shell's `>` empties a file before the program starts, so it can't be
  stopped.
