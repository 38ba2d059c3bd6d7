-- Two hundred hooks. The long clubs cut the rim, and the short ones dig out the middle.
call it "Rose Window"
papers cathedral

remember the shot: wait for a gap, and swing. That's it.

-- A hook of 90 has four petals, so three of them go round in twelve, and six in twenty-four.
remember the twelve:
  3 times: play the shot, aim right 30. That's it.
That's it.

remember the twenty-four:
  6 times: play the shot, aim right 15. That's it.
That's it.

-- A hook of 60 has three narrow petals. Side by side, they make a wider one.
remember the lancets:
  aim at 14.25
  4 times:
    4 times: play the shot, aim right 0.5. That's it.
    aim right 28
  That's it.
That's it.

-- The rim: two rings of arches, and a ring of rays.
Take the driver, hook it 90, give it 480.
24 times: play the shot, aim right 3.75. That's it.
Take the 2 iron, give it 455, aim at 3.75.
12 times: play the shot, aim right 7.5. That's it.
Take the 3 iron, hook it 60, give it 385, aim at 0.
32 times: play the shot, aim right 3.75. That's it.

-- Twelve great lights, each with a flame in it.
Take the 3 iron, hook it 90, give it 466, aim at 0, play the twelve.
Give it 450, club down.
4 times: play the twelve, club down, give it 36 less. That's it.

-- Twelve lancets between them.
Take the 4 iron, hook it 60, give it 470, play the lancets.
Take the 5 iron, give it 440, play the lancets.
Take the 7 iron, give it 395, play the lancets.

-- A collar of gold and green.
Take the 7 iron, give it 262, aim at 0.
32 times: play the shot, aim right 3.75. That's it.
Take the 8 iron, hook it 90, give it 268, aim at 7.5, play the twenty-four.
Take the 8 iron, hook it 60, give it 215, aim at 0.
16 times: play the shot, aim right 7.5. That's it.

-- And the oculus, where she stands.
Take the 9 iron, hook it 90, give it 205, aim at 0, play the twenty-four.
Take the 9 iron, hook it 75, give it 190, aim at 7.5, play the shot.
Take the wedge, hook it 60, give it 162.
8 times: play the shot, aim right 15. That's it.
