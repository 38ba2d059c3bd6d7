# Drawing by Missing

A drawing language whose only marks are missed golf shots. A program is a round on a tiny planet.
Every miss stays in orbit and slices a stack of coloured paper, and whatever the cuts enclose drops
out. `missing` plays a round and draws the result as SVG.

    stet build -o missing
    ./missing rounds/rose-window.round -o rose.svg
    echo 'Take the 5 iron, hook it 120, nice and easy, and swing.' | ./missing > flower.svg

The scorecard goes to standard error, and under the picture. The exit code is 0 if she reaches the
last putt, and 1 if a ball hits her, in which case you get the frozen picture. It's 2 if the round
can't be read or has a mistake, and 3 if the picture can't be written.

So that it never destroys a round, `-o` replaces an ordinary file only if it's empty, or begins with
`<svg` or `<?xml`. Otherwise the file is untouched, and the exit code is 2.

| In rounds/ | What it draws |
|-|-|
| first-petals.round | A flower from four hooks. Start here |
| pinwheel.round | One shot with each club, timed by hand |
| fore.round | The same, badly timed, and frozen half cut |
| snowflake.round | Needles from long hooks |
| moth.round | Wings from straight shots, on papers of its own |
| sunflower.round | Petals at the golden angle |
| rose-window.round | Two hundred hooks |
| seven-lights.round | A seven-fold window, with every angle left to the caddie |
| sweet-william.round | Five scalloped fans, kept by putting out |

## The caddie's murmur

    -- Anything after two dashes is an aside.
    call it "Lily"
    papers garden

    remember the petals:
      wait for a gap, and swing
      club down, give it 40 less
    That's it.

    Take the 4 iron. Hook it 120, give it 470.
    Play the petals 6 times.

| Say | And she will |
|-|-|
| `aim at 90`, `aim left 30`, `aim right 22.5` | point the first petal that way, in degrees clockwise from the top |
| `aim between the petals` | aim half a petal clockwise of the last swing or ring |
| `take the driver`, `take the 7 iron`, `take the wedge` | cut 1 sheet with the driver, 2 to 9 with those irons, and 10 with the wedge |
| `club down`, `club up` | cut one sheet more, or one fewer |
| `hook it 120`, `slice it 60`, `keep it straight` | bend the flight by whole degrees: a hook up to 179, and a slice up to 180 |
| `hook it 77 for 7 petals`, `slice it for 5 petals` | take the nearest bend that makes exactly that many petals |
| `give it 300` | send the ball that many millimetres from the centre, from 130 to 480 |
| `hook it 5 more`, `give it 20 less` | change a bend or a length from what it was |
| `swing` | stand up for one second, hit the ball, and duck |
| `swing a ring of 12` | play this shot until its pattern repeats 12 times around her, waiting for a gap each time |
| `wait 12.5 seconds` | stay down that long |
| `wait for a gap` | stay down for the fewest whole seconds that make this shot safe, so say it last. It only tries waits of under six hours |
| `putt out` | finish now, without waiting for any figure to close but a ring's. It must be the round's last phrase |
| `12 times:` … `that's it`, or `swing 3 times` | repeat a block, or one phrase |
| `remember the petal:` … `that's it` | learn a routine, which may play earlier ones |
| `play the petal` | play it, and keep whatever settings it leaves |
| `call it "Lily"` | give the picture a title |
| `papers frost`, `papers #10182e #f3e6c4` | use a pack (cathedral, garden, sunrise, frost or harvest), or colours from the top sheet down, which repeat to make 11 |

She starts with the driver, aimed at 0, straight, giving it 400, on cathedral papers. A phrase ends
at a new line, at any of `. , ; : ! ? …`, or at `and` or `then`. Capitals don't matter, and these words
are only there to soothe: *a, an, the, your, it, at, for, now, just, please, easy, nice, gently,
steady, there, degrees*.

Soothing words aren't part of a routine's name, so `the easy petal` and `the nice petal` are both
`petal`, and she can't remember both. A name can't have `and` or `then` in it, so it's a mistake to
end a `remember` phrase with one. `remember the turn, and aim right 30` is fine, and so is
`play the turn and swing`.

A line ends at a line feed, a carriage return, or a carriage return and then a line feed. Curly
double quotes work wherever straight ones do: `“` closes at the next `”` on its line, and inside
either kind, the other is plain text. Outside quotes, a no-break space is a space. A long dash isn't
understood, since it could mean a pause or an aside.

## Petals and rings

    Hook it for 7 petals, give it 470, and swing a ring of 21.
    Aim between the petals, club down, give it 350, and swing a ring of 21.

**Petals.** Of all the bends in her range that close a figure in exactly 7 petals,
`hook it 77 for 7 petals` takes the nearest to a hook of 77. That's 77 1/7, and it isn't rounded. Of
two as near, she takes the more hooked, even for a slice. With no amount, the amount is 90, and
`petal` is as good as `petals`. The count stays for later shots. `more` and `less` change the amount
that was said, and keep the count. A plain `hook it 60`, `slice it 60` or `keep it straight`
drops it.

**Rings.** `swing a ring of 12` plays the fewest copies of the shot that make its pattern repeat 12
times around her, which is 3 if it has four petals, and 12 if it has five. The first goes at her aim,
and each of the rest a twelfth of a circle further clockwise. Afterwards her aim is as it was. Each
shot is a `wait for a gap` and a `swing` on the ring's line, so nothing hits her during a ring. A very
dense one, such as a ring of 360 with one petal, can fill the sky before it's done, which is a mistake.

**Between.** `aim between the petals` takes the aim of the last swing or ring, and adds 180 degrees
divided by all the petals that it makes. After a ring with 12 in all, it adds 15. Saying it twice is
the same as once, and before any swing it's a mistake.

A count, of petals or for a ring, is a whole number from 1 to 360. Each aim goes to the nearest
hundredth of a degree, with halves clockwise, and a ring's are each measured from its first.

## Putting out

    Hook it 91, swing, wait 1200 seconds, and putt out.

After twenty minutes, a hook of 91 has cut four scalloped fans. Left to herself, she'd line up the
last putt for six hours, and by then it's a plain disc. `putt out` stops the clock where it is. It
takes no time and puts her at no risk, so that scorecard says "1 miss in 20:01.00, and one putt to go."

Each cut ends where its ball is when the clock stops, or where its figure closed, and what those cuts
enclose drops out. A ball that's struck just as the clock stops counts as a miss and cuts nothing, so
`wait` after the last swing. With no swing at all, the paper is blank.

It's a finished picture like any other, with exit code 0. The shots, their times and the closest shave
are as they would have been, and an earlier hit still freezes the picture.

**She still waits for a ring.** A ring is always symmetric in a finished picture, so if one of 2 or
more is still open, the clock runs on until it closes, and the other balls fly on too. To stop those
shots early, play them without a ring, as in `3 times: wait for a gap, swing, aim right 30, that's it`.

It must be the round's last phrase, outside any routine or repeat, though asides and blank lines may
follow it. Anywhere else it's a mistake, even if she never gets to it.

## The course

**Gravity** pulls like elastic, harder the further out a ball goes, so nothing escapes. Spin pushes
a ball sideways in proportion to its speed, and lifts it a little against that pull. Every ball
swings out and comes back to skim the planet once a minute, at the height of her very tall tee. A
straight shot goes half way round in that minute. A hook goes that many degrees less, and a slice
that many more, so the bend decides how many petals there are before the figure closes:

| | straight | hook 60 | hook 90 | hook 108 | hook 120 | hook 135 | hook 150 | slice 60 | slice 180 |
|-|-|-|-|-|-|-|-|-|-|
| Petals | 2 | 3 | 4 | 5 | 6 | 8 | 12 | 3 | 1 |

Any bend works. An odd one such as 91 takes 360 petals to close, and adds 400 KB to the picture. For
any other count, such as 7, ask for it by number.

**The paper** is a metre square and 11 sheets deep. Whatever a sheet's cuts part from its edge drops
out of it, whether one ball enclosed it or several did. A ball also scores the first sheet that it
doesn't cut, which leaves the fine tracery. Where shapes overlap, the deeper club decides.

**Cuts that pass within 0.5 mm count as meeting,** so a strip that narrow holds nothing. A cut is
drawn in short straight lines, which are only close to the flight. Even so, flights that touch or
cross always meet, and paper that's held by a strip wider than 1 mm always stays. The gap is measured
as if a ring's aims weren't rounded, so a closed flower or ring loses the same shapes at every petal,
apart from those that other shots help to enclose.

**The golfer** is below every orbit while she crouches. A swing puts her on her feet, in their way.
If a ball touches her, everything stops, and the scorecard names the line that launched it.
Otherwise she lines up the last putt until every figure has closed, unless she's told to putt out. The
closer her closest shave, the longer the curl that's snipped from her visor. Only a frozen picture
shows the orbiting balls.

## Timing a swing by hand

- **The post.** On her feet, she's a post 26 mm wide with a rounded top. It stands on the planet,
  whose radius is 38 mm, and reaches 157 mm from the centre. A ball is 7 mm across, so it touches her
  when its middle is within 16.5 mm of a line up the post, which ends 144 mm from the centre.
- **The tee** holds the middle of the ball 120 mm from the centre, which is 82 mm above the ground.
  It's 90 degrees anticlockwise of the aim, less half the hook, or plus half the slice, to the
  nearest hundredth of a degree, with halves clockwise.
- **She stands** 24 degrees anticlockwise of the tee, and hits the ball clockwise, away from her. So
  for `aim at 0, hook it 120`, the tee is at 330 and she's at 306.

A swing runs from the moment that she stands to the moment a full second later, and includes both.
The ball is struck at that last moment, unless she's hit then. A moment that ends one swing and
begins the next belongs to both.

So in `swing, wait 115.61, swing`, the first ball is struck at 0:01.00 from a tee at 270. It comes
round to her back, at 246, just as the second swing ends at 1:57.61. A hundredth less is a shave.

## Limits

A round may have **1,000 misses**, and their figures may come to **10,000 petals** in all. A swing
that would pass either limit is a mistake, even if she'd have been hit in it. A figure counts whole,
even if she putts out before it closes.

Repeats may go round, and routines be played, **1,000,000 times** between them, so
`play the petal 6 times` counts 12. The turn or play that would pass that is a mistake. A ring isn't
a repeat, but each of its shots is a miss.

Exactly the limit is allowed. The mistake names its line, and there's no picture. Only what she gets
to counts, so an earlier hit still freezes the picture. That means that a round is played up to its
limit before it's refused. A thousand misses take a few seconds, but a million turns of
`wait for a gap` take about four seconds for each ball in the air, and a few more if the shot is asked
for hundreds of petals.

## What's proved, and what's tested

These are proved, with the space between her and each ball taken every hundredth of a second:

- **Hits.** A swing ends in a hit exactly when a ball touches her during it, including its first
  moment and its last. The clock stops at the first touch, the oldest ball that's touching her then is
  blamed, her own ball isn't struck, and nothing more is played.
- **The closest shave** really happened, and no ball came closer in any swing that she finished. Of
  equal shaves it's the first, by swing, then by moment, then by ball.
- **Swings.** Unless a round is refused, each of its swings is played, in order, up to any hit. Each
  ball carries the line of its `swing` or ring, and those of the routines around it.
- **The scorecard** gives the line of the ball that hit her, or else of the one that came closest.
- **Petals.** A shot has the count that was asked for, until a plain bend drops it. After that many
  minutes the ball retraces its flight exactly, and no earlier minute ends on a whole lap. The bend
  that's worked out for the count is the nearest to the amount that was said, and the more hooked of
  two as near.
- **A ring** has the fewest shots whose petals come to a multiple of its count. No ball hits her during
  it, and it leaves her aim as it was.
- **Gaps.** When the caddie finds a gap, that shot is safe to play at once, and no earlier whole second
  was. The search covers every whole second under six hours, and only gives up if none would do. If it
  finds that no gap will ever come, no later second would do either. A wait only moves the clock, and
  never back.
- **Limits.** A round that isn't refused has at most 1,000 swings and 10,000 petals, counting a swing
  that she's hit in. One that reaches the last putt has at most 1,000,000 turns and plays.
- **The last putt.** By then, every ball has flown long enough to close its figure. If she putts out,
  that's only promised for rings of 2 or more.
- **Putting out** changes no shot, no time that one was struck, no closest shave and no hit, and never
  makes a round longer. That it really stops the clock early is only tested.
- **Cuts.** Each ball has one cut, which passes through the ball's place at every half second. It ends
  where the ball was when the clock stopped, or where its figure closed. Nothing is proved about what
  drops out.

The compiler also checks that playing and drawing use no clock, file or random number.

The proofs take on trust the sums that say where a ball is, and how far it is from her. They don't
rule out a crash: some ranges and overflows are only checked as the program runs. The rest is only
tested:

- **That she does as she's told:** that each shot has the right aim, club, bend and length, including
  in rings and between petals, and that she waits when she's told to, for a time or for a gap.
  Generated rounds are compared with a model. Examples cover reading the words, counting the lines,
  which rounds are refused, and what the mistakes say.
- **That `putt out` waits for nothing but rings,** that it must come last, and that it makes no other
  difference to whether a round is refused.
- **A routine's name** never turns into steps, on generated names.
- **A ring's cuts** are the same to 0.1 mm when they're turned, and none retraces another, on
  generated rings up to the limit on petals, and in the picture of a ring of 359.
- **That a round within the limits is played,** and the line and message of one that isn't, on
  generated rounds and on each side of every limit. That includes the limit on turns and plays in a
  round where she's hit.
- **Flights** are compared with a step-by-step simulation of the forces, and stay between the tee and
  their reach. For every count of petals, a ball is back on its tee after that many passes and no
  sooner. The drawn cuts are within 0.12 mm of the flights.
- **What drops out, and from how many sheets,** is compared with a flood fill, on generated cuts that
  overlap and meet, and with a search for loops, on generated rounds that are played to the end,
  putted out or frozen. Where flights only just touch, that search also follows the flights
  themselves: what they enclose drops out, and what's held by more than 1 mm stays. The limit of
  0.5 mm is tested on generated scribbles.
- **A flower or a ring loses the same shapes between all its petals,** on generated ones of up to 70
  petals, at each length from where their loops are 1.3 mm apart to where they cross.
- **The SVG** is read back by a small viewer in the tests. It has every hole and cut, and the colour
  at a place is that of the first sheet that's left there.
- **The figures.** A closer shave has a longer curl. In a frozen picture, each ball is drawn where it
  is, the burst is behind her, and the caddie and the flag are clear of her and the tee. Standing,
  her head and shirt are within the shape that the balls have to miss, and a ball that hits her is
  drawn within 4 mm of them. At the last putt, everything that's drawn over the paper is below the
  orbits, and is the same if she putts out.
- **The scorecard's** ball numbers, clubs, times and distances, and the routines' lines that it lists.
- **The caption** fits under the picture, going by the widths of characters in two serif fonts.
- **`-o`** replaces only an empty file or a picture, on files with generated contents. A round is kept
  whether it's named, linked, redirected, piped, changed on the way or not played at all.
- **Each example** is drawn twice by the built program, and gives the same bytes.

How the shadows, outlines and lettering look was only checked by eye.
