# Notes

## Open questions
- **What does a shape that's enclosed by cuts take with it?** The spec says that it "drops out to
  show the sheet below". We take that literally, one sheet at a time: whatever a sheet's cuts part
  from its edge falls out of that sheet. So cutting a shape twice doesn't deepen it, or bring it
  back.
- **Can a ball hit her between swings?** The spec says that each swing must be timed. We have her
  crouch below every orbit between swings, so only a swing puts her at risk, and only a swing can
  be a close shave.

## Rules that must always hold
1. Every cut follows a ball's true flight, for as long as that ball has flown and no further.
2. Every miss stays in orbit: it never lands, never leaves the paper, and keeps going round her.
3. If a ball ever hits her, the picture freezes at that moment and names the line that launched
   that ball. A round that finishes is one in which nothing hit her.
4. Whatever the cuts enclose drops out, and nothing else does. The club decides how many sheets.
5. The closest shave is the closest that any ball came to her while she was on her feet.
6. When the caddie says that there's a gap, it's safe to swing.
7. The same program always draws the same picture.
