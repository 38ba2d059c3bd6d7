# Reviews

## 2027-01-06: independent review

### What was tried
- 1,500 random rounds of 2 to 40 swings, full of repeated and symmetric shots, against a separate
  program. Every hit, blamed line, shave and cut agreed. The holes agreed with a flood fill, or, where
  a gap was too narrow for its pixels, with an exact search for loops at sampled places.
- The round as a file, a link, a redirect and a pipe, and the picture sent to each of those, to a
  full disk, and back into the program.
- Odd but allowed words and titles, the largest numbers, and rounds of up to 3,000 balls.
- Pictures and lettering in Chromium. No input made the program panic.

### Bugs, worst first
All four are now fixed, and each has a test of its whole kind.

1. **A picture overwrites its own round.** `missing -o x.round < x.round`, or
   `cat x.round | missing -o x.round`. NOTES.md says that this never happens, so it should be refused,
   as `missing x.round -o x.round` is. It exited with 0, and the round was gone.
2. **A title of wide characters is cut off at both ends.** `call it "🌹🌹…"` with 30 roses. The whole
   title should be under the picture. It was 1,360 mm wide on a mount of 1,120. 45 `W`s or 60 `m`s
   were cut off too, and by the same sum 32 Chinese or Japanese characters would be.
3. **A routine that she has learned can't be played.** `remember the Étoile: swing, that's it`, and
   then `play the étoile`. README.md says that capitals don't matter, but it said `I don't know a
   routine called "étoile" yet`. The same goes for `remember "Lily"` and `play "lily"`. And
   `remember the times` is accepted, but `play the times` said `expected a number such as 30 or 22.5,
   but heard "play"`. A name should be either refused or playable.
4. **A picture that can't be written is blamed on the round.** `missing x.round -o loop`, where
   `loop` is a link to itself, or with a name of 300 letters. README.md gives that exit code 3, as it
   gets when the round is on standard input. It exited with 2.

### For the owner to decide
These are gaps that README.md or NOTES.md names, or where the spec is silent. The owner has since
decided them: a swing includes its last moment, a round has limits, and a word processor's marks are
read, apart from the long dash. The rest stay as they are, as rules in NOTES.md.
- **She can only be hit during a swing.** So `wait for a gap` before each swing makes any round safe,
  and a round of one miss has no curl. The alternative is orbits low enough to hit her as she crouches.
- **Cutting a shape twice doesn't deepen it.** `swing, wait 10, swing` still shows the second sheet.
  The alternative is for each cut to start at the first sheet that's left.
- **Her hit shape isn't quite her portrait.** `swing, wait 116, swing` is a hit, though a ball at her
  neck can be drawn up to 4 mm clear of her. A ball through her visor's brim, her ponytail or her club
  is a miss. And any shave snips the curl, even the 210 mm of `swing, wait 10, swing`. The alternative
  is to measure to the drawn figure, which would change which rounds are safe.
- **The last hundredth of a swing isn't looked at.** `swing, wait 115.61, swing` is a shave of
  0.173 mm, though the ball reaches her by the moment that she ducks. Looking at that moment too would
  make it a hit.
- **Nothing limits a round's size.** The rose window takes a fraction of a second. But 200 hooks of 91
  take up to 12 s and 900 MB, and make an SVG of about 75 MB. 1,000 of them take 93 s and 3.5 GB.
  3,000 plain hooks take 34 s, which grows with the square of the count, and an empty repeat of
  9999999999999 times was still going after 20 s. The alternative is to refuse such rounds.
- **The shell can still spoil a round.** `missing x.round > x.round` empties it before the program
  starts, which then draws an empty round and exits with 0. `>> x.round` adds the picture to its end.
  Refusing an empty round would at least make the first of these noticed.
- **A word processor's marks aren't understood.** Curly quotes round a title, `…`, `—` and no-break
  spaces are mistakes that name their line. Lines that end in a lone CR count as one line, so an aside
  on the first hides the whole round.

## 2027-01-07: second independent review

### What was tried
- About 2,000 random rounds with petals by number, rings, gaps and `putt out`, against a separate
  program. Every hit, blamed line, shave, clock and cut agreed. The holes were compared with a flood
  fill, and where a gap was too narrow for it, with a search for loops along the true flights. Four
  rounds differed, which led to bug 1.
- 18,000 rounds of two shots, each at four aims, to see whether turning a round changes its holes.
- `putt out` in and out of place, odd words, names and titles, the largest numbers and the deepest
  nesting. Closed and full streams, and the picture sent over its round or back into the program.
- About 30 dense rounds near the limits on misses and petals, which took up to 14 s and 142 MB.
  Pictures in Chromium. No input made the program panic.

### Bugs, worst first
Bug 1 is now fixed, and has a test of its whole kind. Bug 2 is still open.

1. **A shape that two cuts enclose stays in the paper, at some aims.**

       aim at 10, hook it 30, swing, slice it for 7 petals, swing, wait 90, putt out

   The two shots have the same aim and length, so their flights meet at the tip of the first petal,
   and they cross again to her right. The leaf between them, of 33,578 mm², should drop out, by the
   spec and by rules 1 and 4. It's enclosed whether or not the tees are rounded, and it looks closed
   in the picture. But nothing drops out, and the exit code is 0. With `aim at 0`, which only turns
   the round, the leaf does drop out. It's missed at 152 of the 360 whole aims.

   A frozen round does the same: end it with `wait 63, aim right 270, swing` instead. Of 12,000 random
   two-shot rounds that putt out, 117 gained or lost over 2,000 mm² of hole by being turned, such as
   `hook it for 7 petals, swing, slice it 90, swing, wait 90, putt out` at aims of 0 and 10. None of
   6,000 did when every figure was left to close.
2. **Capitals matter in a Turkish name.** This one is small.
   `remember the Işık: swing, that's it, play the ışık`, or the same with `İnci` and `inci`. NOTES.md
   says that capitals don't matter "in any alphabet", so the routine should be played, or else that
   rule should name its exception. It said `I don't know a routine called "ışık" yet`, and exited
   with 2.

### For the owner to decide
These are gaps that README.md or NOTES.md names. The owner has since decided two: `putt out` still
waits for a ring, and a `remember` that ends at `and` or `then` is refused.
- **One ring can undo `putt out`.** This is the open question in NOTES.md, and it can cost six hours.
  `hook it 91, swing a ring of 4, wait 1200, putt out` is the same single shot as the ticket's
  example, but it ends at 360:01.00, so the four fans become the plain disc that the ticket set out to
  avoid. Nothing says that a ring kept her waiting. The alternatives are to stop the clock anyway, or
  to say so on the scorecard.
- **A round within the limits can take an hour.**
  `hook it 90, swing a ring of 40, 1000000 times: wait for a gap, that's it` took 45 s for 10 balls,
  as README.md warns. By that sum, 1,000 balls would take over an hour, with nothing printed. Only a
  mistaken repeat is likely to do this. The alternative is a limit on waits for a gap.
- **An `and` in a routine's name can add swings without warning.** `and` ends a phrase, so
  `remember the aim and swing: aim right 30, wait for a gap, swing, that's it, play the aim and swing`
  learns a routine called "aim", and plays 3 misses where 1 was meant. The alternative is to refuse a
  `remember` that ends at `and` or `then`.

## 2027-01-07: third independent review

This looked where the second didn't. The code is the same, so that review's bugs still stand.

### What was tried
- The holes of finished pictures, against the true flights. Of about 166,000 shots and rings of up to
  60 petals whose tips loop, sums picked out the 234 where neighbouring petals almost touch or barely
  cross. Those were played, and 19 were wrong, which are bugs 1 and 2. Flowers that several balls cut
  a part of each before `putt out` kept their holes at every aim tried.
- About 700 dense rounds that wait for a gap before every swing, timed.
- Every printable character in a title, read back by an XML parser. Rounds of a million phrases, or of
  200,000 routines, and names that resemble other phrases.
- `-o` to a named pipe, a dangling link, a name that isn't UTF-8, and a file that can't grow, which
  kept its old picture. The examples in Chromium, as images and pasted into one page.
- No input made the program panic.

### Bugs, worst first
Bugs 1 and 2 are rare, but plain to see, and the exit code is 0. In both, every figure closes.
Both are now fixed, and have tests of their whole kind. Bug 3 is still open.

1. **One shot can draw a lopsided flower.**

       hook it 116 for 17 petals, give it 357, swing

   The flight is the same at each of its 17 petals, and each petal crosses its neighbours by
   0.025 mm. So by rules 1 and 4, all 17 shapes between them should drop out. Only 6 do, and 11 stay,
   of about 2,600 mm² each. With `aim at 1`, 9 stay, and with `aim at 5`, 14. No whole aim is right,
   and `swing a ring of 17` has the same fault.

   Paper that isn't enclosed can drop out too. In `hook it 138, give it 190, swing`, the petals are
   0.005 mm apart, so all 60 shapes between them should stay. But 24 drop out.

   This is akin to the second review's first bug, but it needs no second ball, `putt out` or hit.
   README.md only warns of a shape that stays.
2. **A finished ring can be lopsided.**

       hook it 90, give it 352, swing a ring of 44

   README.md says that "a ring is always symmetric in a finished picture", so the 44 shapes between
   the petals should all drop out, or all stay. But 36 drop out, and 8 stay as dark spikes of about
   1,300 mm² each, unevenly spaced. At 351 they all stay, and at 353 they all drop out.
   `hook it 77 for 7 petals, give it 441, swing a ring of 42` keeps 7 of its 42.

   This isn't bug 1, since these holes do agree with the flights from the aims that were played. Nor
   does rule 9 catch it, since it allows the cuts 0.1 mm, and says nothing of the holes.
3. **A thousand misses can take a minute.** This one is small.

       give it 480, 500 times:
         hook it 112 for 9 petals, wait for a gap, swing
         hook it for 1 petal, wait for a gap, swing
       that's it

   README.md says that "a thousand misses take a few seconds". This took 61 s on an idle machine,
   with nothing printed until the end. Most dense rounds took under 15 s.

### For the owner to decide
The owner has since decided the first: `-o` only replaces an empty file or a picture.
- **`-o` overwrites a round that was changed on its way down a pipe.**
  `(cat x.round; echo 'wait 90, putt out') | missing -o x.round` replaces the round with its picture,
  and exits with 0. So does `missing -o x.round < /dev/null`, with blank paper. NOTES.md only protects
  an exact copy. The alternative is to refuse to replace a file that's neither empty nor an SVG.
- **Two pictures in one web page spoil each other.** Paste the SVG of first-petals and then of moth
  into a page, and the moth's tracery is cut to the shape of the flower. Each is right as an `<img>`.
  The alternative is for each picture to have ids of its own.
