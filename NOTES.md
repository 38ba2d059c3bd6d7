# Notes

## Rules that must always hold
1. Every cut follows a ball's true flight, for as long as that ball has flown and no further.
2. Every miss stays in orbit: it never lands, never leaves the paper, and keeps going round her.
3. If a ball touches her at any hundredth of a swing, from first to last, the picture freezes there
   and names the line that launched that ball. A round that finishes is one in which nothing hit her.
4. Every shape that the flights enclose drops out, and paper that's held by a strip wider than 1 mm
   stays. The club decides how many sheets, however often the shape is cut.
5. The closest shave is the closest that any ball came to her while she was on her feet.
6. No ball touches her in a swing that the caddie found a gap for, which includes every swing of a ring.
7. The same program always draws the same picture.
8. No round is drawn that passes a limit, and none is refused for its size that keeps within them.
9. Flowers and rings are symmetric. In a finished picture, a ring of N has the same cuts when it's
   turned by one Nth of a circle, to within 0.1 mm, and none of its balls retraces another's figure.
   That ring, or any closed flower, loses the same shapes at every petal, apart from those that other
   shots help to enclose.
10. A shot that's asked for N petals closes its figure after exactly N, and no sooner.
11. Unless she's hit, every figure has closed by the last putt, but `putt out` waits only for rings of
    2 or more. It never changes which shots were played, when they were struck, or the closest shave.
12. `-o` never destroys a round.

## Other rules

### Reading a round
- The whole round is read before any of it is played, so a phrase that isn't understood is a mistake
  even after a hit. So is a bad count of petals, or for a ring, and its message gives the range.
- `call it`, `papers` and `remember` can't go inside a routine or a repeat, or follow `putt out`. The
  last title and the last papers count.
- Soothing words may follow `putt out`. `putt out 1 times` is a repeat, and so a mistake. Of two
  `putt out`s, the first is the mistake.
- A routine's name can't end in "times". Accents matter in it, and capitals don't, except that the
  Turkish pairs aren't known: `Işık` isn't `ışık`, and `İnci` isn't `inci`.
- A `”` that closes nothing is part of a word. The narrow no-break space isn't a space.
- Repeats and routines nest at most 1,000 deep.

### Playing it
- A club, a bend or a length that's out of range is a mistake only when a shot needs it, so a loop
  may end one step too far. The mistake names the line that last changed it.
- If a swing has several mistakes, one of those comes before the limits on misses and petals. Each
  shot of a ring waits for its gap first, so a full sky comes before a bad club or a limit.
- If `wait for a gap` finds none, that's a mistake. It says that no gap will ever come only if the sky
  repeats within six hours.
- A repeat's turn is counted as it begins, at the line that says `times`.
- The nearest bend for a count of petals may be on the other side of straight, so
  `hook it 60 for 1 petal` is a slice of 180.
- `hook it 10 more for 5 petals` changes the amount and sets the count.
- `aim between the petals` is only a mistake if she gets to it before any swing.
- A flight starts from its rounded tee, and isn't rounded after that. So its first petal may point up
  to 0.005 degrees from the aim.
- She stands wherever on the planet her shot needs, and getting there takes no time.
- Balls pass through each other, and through her arms, her ponytail, her visor's brim and her club.
  She's as wide as her head even at her neck, so a ball that hits her may be drawn up to 4 mm clear.

### The picture
- A cut that encloses nothing is drawn as a slit.
- Where two cuts count as meeting, the strip between them is cut through at its narrowest, in the
  sheets that both cut. The paper between two cuts that cross still comes to a point.
- Any shave snips the curl, however wide it is. A round with fewer than two misses has no shave, and a
  frozen round shows the curl from the swings that she finished.
- The last putt is always at the top of the planet.
- In a frozen picture the balls are solid, the burst is behind her, and the ball that hit her is in
  front. The caddie and the flag go round the planet with her, clear of her and the tee, and the ball
  for the last putt isn't there.
- After the line that launched a ball, the scorecard lists those that played the routines around it,
  innermost first.
- A long title or scorecard line is set smaller, so that all of it fits under the picture.

### Saving it
- `-o` refuses the file that the round was named by, even if it's empty, and a file with something in
  it that can't be read. `<svg` or `<?xml` must be a file's very first bytes, in lower case.
- `-o /dev/stdout` and `/dev/stderr`, or `/dev/fd/1` and `/dev/fd/2`, are streams, even if the shell
  has sent them to a file, unless that file holds the round that's being played.
- The shell's `>` empties a file before the program starts, so it can't be stopped.
