# Drawing by Missing

This is a drawing language whose only marks are missed golf shots. A program is a round of golf on a
tiny planet. Every miss stays in orbit and slices a stack of coloured paper, and whatever the cuts
enclose drops out to show the sheet below. The golfer stands in the middle, so each swing has to be
timed between the balls that she has already hit. The command `missing` plays a round and draws the
result as an SVG picture.

## A first round

Build the command with `stet build -o missing`, and save this as lily.round:

    call it "Lily"
    papers garden
    Take the 4 iron. Hook it 120, give it 470.
    6 times:
      wait for a gap, and swing
      club down, give it 40 less
    That's it.

Then play it:

    ./missing lily.round -o lily.svg

Open lily.svg in a browser to see a flower of six petals, in six layers. The command prints this
scorecard on standard error, and it's under the picture too:

    6 misses in 6:06.00, and one putt to go.
    Closest shave: 32.309 mm at 0:01.00, by ball 1, the 4 iron from line 5.

The folder rounds/ has more to play and to read.

| In rounds/ | What it draws |
|-|-|
| first-petals.round | A flower from four hooks. Start here |
| pinwheel.round | One shot with each club, timed by hand |
| fore.round | The same, badly timed, and frozen half cut |
| snowflake.round | Needles from long hooks |
| moth.round | Wings from straight shots, on papers of its own |
| sunflower.round | Petals at the golden angle |
| rose-window.round | Two hundred hooks |
| seven-lights.round | A seven-fold window, with every angle left to the caddie |
| sweet-william.round | Five scalloped fans, kept by putting out |

## Running it

If you name no round, `missing` reads one from standard input. Without `-o`, it prints the picture.

| Exit code | What happened |
|-|-|
| 0 | She reached the last putt, and the picture is finished. |
| 1 | A ball hit her, and the picture is frozen at that moment. |
| 2 | The round couldn't be read or has a mistake, or `-o` was refused. There's no picture. |
| 3 | The picture couldn't be written. |

So that it never destroys a round, `-o` replaces an ordinary file only if it's empty, or begins with
`<svg` or `<?xml`. It refuses any other, and leaves it untouched.

To show two pictures in one web page, give each its own `<img>`. Pasting both SVGs into the page
spoils the second one's tracery.

## The caddie's murmur

A round is written as the phrases that a caddie murmurs to her. [NOTES.md](NOTES.md) has the fine print.

| Say | And she will |
|-|-|
| `aim at 90`, `aim left 30`, `aim right 22.5` | point the first petal that way, in degrees clockwise from the top |
| `aim between the petals` | aim half a petal clockwise of the last swing or ring |
| `take the driver`, `take the 7 iron`, `take the wedge` | cut 1 sheet with the driver, 2 to 9 with those irons, and 10 with the wedge |
| `club down`, `club up` | cut one sheet more, or one fewer |
| `hook it 120`, `slice it 60`, `keep it straight` | bend the flight by whole degrees: a hook up to 179, and a slice up to 180 |
| `hook it 77 for 7 petals`, `slice it for 5 petals` | take the nearest bend that makes exactly that many petals |
| `give it 300` | send the ball that many millimetres from the centre, from 130 to 480 |
| `hook it 5 more`, `give it 20 less` | change a bend or a length from what it was |
| `swing` | stand up for one second, hit the ball, and duck |
| `swing a ring of 12` | play this shot until its pattern repeats 12 times around her, waiting for a gap each time |
| `wait 12.5 seconds` | stay down that long |
| `wait for a gap` | stay down for the fewest whole seconds that make this shot safe, so say it last. It only tries waits of under six hours |
| `putt out` | finish now, without waiting for any figure to close but a ring's |
| `12 times:` … `that's it`, or `swing 3 times` | repeat a block, or one phrase |
| `remember the petal:` … `that's it` | learn a routine, which may play earlier ones |
| `play the petal` | play it, and keep whatever settings it leaves |
| `call it "Lily"` | give the picture a title |
| `papers frost`, `papers #10182e #f3e6c4` | use a pack (cathedral, garden, sunrise, frost or harvest), or colours from the top sheet down, which repeat to make 11 |

She starts with the driver, aimed at 0, straight, giving it 400, on cathedral papers. A phrase ends
at a new line, at any of `. , ; : ! ? …`, or at `and` or `then`. Anything after `--` on a line is an
aside. Capitals don't matter, apart from the Turkish dotted and dotless i in a routine's name. These
words are only there to soothe: *a, an, the, your, it, at, for, now, just, please, easy, nice, gently,
steady, there, degrees*.

Soothing words aren't part of a routine's name, so `the easy petal` and `the nice petal` are both
`petal`, and she can't remember both. A name can't have `and` or `then` in it, so it's a mistake to
end a `remember` phrase with one. `remember the turn, and aim right 30` is fine, and so is
`play the turn and swing`.

A line ends at a line feed, a carriage return, or a carriage return and then a line feed. Curly
double quotes work wherever straight ones do: `“` closes at the next `”` on its line, and inside
either kind, the other is plain text. Outside quotes, a no-break space is a space. A long dash isn't
understood, since it could mean a pause or an aside.

## Petals and rings

    Hook it for 7 petals, give it 470, and swing a ring of 21.
    Aim between the petals, club down, give it 350, and swing a ring of 21.

**Petals.** Of all the bends in her range that close a figure in exactly 7 petals,
`hook it 77 for 7 petals` takes the nearest to a hook of 77. That's 77 1/7, and it isn't rounded. Of
two as near, she takes the more hooked, even for a slice. With no amount, the amount is 90, and
`petal` is as good as `petals`. The count stays for later shots. `more` and `less` change the amount
that was said, and keep the count. A plain `hook it 60`, `slice it 60` or `keep it straight`
drops it.

**Rings.** `swing a ring of 12` plays the fewest copies of the shot that make its pattern repeat 12
times around her, which is 3 if it has four petals, and 12 if it has five. The first goes at her aim,
and each of the rest a twelfth of a circle further clockwise. Afterwards her aim is as it was. Each
shot is a `wait for a gap` and a `swing` on the ring's line, so nothing hits her during a ring. A very
dense one, such as a ring of 360 with one petal, can fill the sky before it's done, which is a mistake.

**Between.** `aim between the petals` takes the aim of the last swing or ring, and adds 180 degrees
divided by all the petals that it makes. After a ring with 12 in all, it adds 15. Saying it twice is
the same as once, and before any swing it's a mistake.

A count, of petals or for a ring, is a whole number from 1 to 360. Each aim goes to the nearest
hundredth of a degree, with halves clockwise, and a ring's are each measured from its first.

## Putting out

    Hook it 91, swing, wait 1200 seconds, and putt out.

After twenty minutes, a hook of 91 has cut four scalloped fans. Left to herself, she'd line up the
last putt for six hours, and by then it's a plain disc. `putt out` stops the clock where it is. It
takes no time and puts her at no risk, so that picture is finished, and its scorecard says
"1 miss in 20:01.00, and one putt to go."

Each cut ends where its ball is when the clock stops, or where its figure closed, and what those cuts
enclose drops out. A ball that's struck just as the clock stops counts as a miss and cuts nothing, so
`wait` after the last swing.

**She still waits for a ring.** A ring is always symmetric in a finished picture, so if one of 2 or
more is still open, the clock runs on until it closes, and the other balls fly on too. To stop those
shots early, play them without a ring, as in `3 times: wait for a gap, swing, aim right 30, that's it`.

It must be the round's last phrase, outside any routine or repeat, though asides and blank lines may
follow it. Anywhere else it's a mistake, even if she never gets to it.

## The course

**Gravity** pulls like elastic, harder the further out a ball goes, so nothing escapes. Spin pushes
a ball sideways in proportion to its speed, and lifts it a little against that pull. Every ball
swings out and comes back to skim the planet once a minute, at the height of her very tall tee. A
straight shot goes half way round in that minute. A hook goes that many degrees less, and a slice
that many more, so the bend decides how many petals there are before the figure closes:

| | straight | hook 60 | hook 90 | hook 108 | hook 120 | hook 135 | hook 150 | slice 60 | slice 180 |
|-|-|-|-|-|-|-|-|-|-|
| Petals | 2 | 3 | 4 | 5 | 6 | 8 | 12 | 3 | 1 |

Any bend works. An odd one such as 91 takes 360 petals to close, and adds 400 KB to the picture. For
any other count, such as 7, ask for it by number.

**The paper** is a metre square and 11 sheets deep. Whatever a sheet's cuts part from its edge drops
out of it, whether one ball enclosed it or several did. A ball also scores the first sheet that it
doesn't cut, which leaves the fine tracery. Where shapes overlap, the deeper club decides. A round
with no swing leaves the paper blank.

**Cuts that pass within 0.5 mm count as meeting,** so a strip that narrow holds nothing. A cut is
drawn in short straight lines, which are only close to the flight. Even so, flights that touch or
cross always meet, and paper that's held by a strip wider than 1 mm always stays. The strip is measured
as if a ring's aims weren't rounded, so a closed flower or ring loses the same shapes at every petal,
apart from those that other shots help to enclose.

**The golfer** is below every orbit while she crouches, as are the caddie and the flag. Only a swing
puts her on her feet, where a ball can shave her or hit her. If one touches her, everything stops, and
the scorecard names the line that launched it. Otherwise she lines up the last putt until every figure
has closed, unless she's told to putt out. The closer her closest shave, the longer the curl that's
snipped from her visor. Only a frozen picture shows the orbiting balls.

## Timing a swing by hand

- **The post.** On her feet, she's a post 26 mm wide with a rounded top. It stands on the planet,
  whose radius is 38 mm, and reaches 157 mm from the centre. A ball is 7 mm across, so it touches her
  when its middle is within 16.5 mm of a line up the post, which ends 144 mm from the centre.
- **The tee** holds the middle of the ball 120 mm from the centre, which is 82 mm above the ground.
  It's 90 degrees anticlockwise of the aim, less half the hook, or plus half the slice, to the
  nearest hundredth of a degree, with halves clockwise.
- **She stands** 24 degrees anticlockwise of the tee, and hits the ball clockwise, away from her. So
  for `aim at 0, hook it 120`, the tee is at 330 and she's at 306.

A swing runs from the moment that she stands to the moment a full second later, and includes both.
The ball is struck at that last moment, unless she's hit then. A moment that ends one swing and
begins the next belongs to both.

So in `swing, wait 115.61, swing`, the first ball is struck at 0:01.00 from a tee at 270. It comes
round to her back, at 246, just as the second swing ends at 1:57.61. A hundredth less is a shave.

## Limits and speed

A round may have **1,000 misses**, and their figures may come to **10,000 petals** in all. A swing
that would pass either limit is a mistake, even if she'd have been hit in it. A figure counts whole,
even if she putts out before it closes.

Repeats may go round, and routines be played, **1,000,000 times** between them, so
`play the petal 6 times` counts 12. The turn or play that would pass that is a mistake. A ring isn't
a repeat, but each of its shots is a miss.

Exactly the limit is allowed, and the mistake names its line. Only what she gets to counts, so an
earlier hit still freezes the picture, and a round is played up to its limit before it's refused.

Each example takes a second or less, but a round near the limits can be slow, and prints nothing until
it ends. Nearly 10,000 crowded petals can take about ten seconds. A thousand misses often take a few
seconds, but if gaps are scarce they can take a minute or more, as these do:

    give it 480, 500 times:
      hook it 112 for 9 petals, wait for a gap, swing
      hook it for 1 petal, wait for a gap, swing
    that's it

A million turns of `wait for a gap` take about four seconds for each ball in the air, and a few more if
the shot is asked for hundreds of petals.

## What's proved, and what's tested

`stet prove` checks the proofs, and `stet test --scripts` runs the tests.

These rules are proved for every round, with the space between her and each ball taken every hundredth
of a second:

- **Hits.** A swing ends in a hit exactly when a ball touches her during it, including its first
  moment and its last. The clock stops at the first touch, the oldest ball that's touching her then is
  blamed, her own ball isn't struck, and nothing more is played.
- **The closest shave** really happened, and no ball came closer in any swing that she finished. Of
  equal shaves it's the first, by swing, then by moment, then by ball.
- **Swings.** Unless a round is refused, each of its swings is played, in order, up to any hit. Each
  ball carries the line of its `swing` or ring, and those of the routines around it.
- **The scorecard** gives the line of the ball that hit her, or else of the one that came closest.
- **Petals.** A shot has the count that was asked for, until a plain bend drops it. After that many
  minutes the ball retraces its flight exactly, and no earlier minute ends on a whole lap. The bend
  that's worked out for the count is the nearest to the amount that was said, and the more hooked of
  two as near.
- **A ring** has the fewest shots whose petals come to a multiple of its count. No ball hits her during
  it, and it leaves her aim as it was.
- **Gaps.** When the caddie finds a gap, that shot is safe to play at once, and no earlier whole second
  was. The search covers every whole second under six hours, and only gives up if none would do. If it
  finds that no gap will ever come, no later second would do either. A wait only moves the clock, and
  never back.
- **Limits.** A round that isn't refused has at most 1,000 swings and 10,000 petals, counting a swing
  that she's hit in. One that reaches the last putt has at most 1,000,000 turns and plays.
- **The last putt.** By then, every ball has flown long enough to close its figure. If she putts out,
  that's only promised for rings of 2 or more.
- **Putting out** changes no shot, no time that one was struck, no closest shave and no hit, and never
  makes a round longer.
- **Cuts.** Each ball has one cut, which passes through the ball's place at every half second. It ends
  where the ball was when the clock stopped, or where its figure closed.

The compiler also checks that playing and drawing use no clock, file or random number.

The proofs take on trust the sums that say where a ball is, how that's rounded for drawing, and how far
it is from her. They don't rule out a crash, since some ranges and overflows are only checked as the
program runs.

The rest is only tested, on examples and on generated rounds:

- **Reading a round** is tested, along with which rounds are refused and what their mistakes say. So is
  the rule that a round within the limits is played.
- **That she does as she's told** is compared with a simple model. That covers each shot's aim, club,
  bend and length, her waits, and that `putt out` really stops the clock early.
- **Flights** are compared with a step-by-step simulation of the forces, and the cuts are within
  0.12 mm of them.
- **What drops out,** and from how many sheets, is compared with a flood fill and with a search for
  loops. The symmetry of flowers and rings is tested too.
- **The picture** is read back by a small viewer, which checks its holes, cuts, colours and figures.
  Other tests check the scorecard's details, and that the caption fits.
- **The command** is tested for its exit codes, for which files `-o` replaces, and for drawing the same
  bytes twice.

How the shadows, outlines and lettering look was only checked by eye.
