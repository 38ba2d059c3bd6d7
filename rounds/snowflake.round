-- A long hook of 60 draws three needles, and a second one opposite makes six.
call it "Frost Delay"
papers frost

remember the shot: wait for a gap, and swing. That's it.
remember the six: 2 times: play the shot, aim right 180. That's it. That's it.

-- Each arm has barbs on both sides, which spread as they near the middle.
Take the 2 iron, hook it 120, give it 480, play the shot.
Take the driver, give it 400, aim at 30, play the shot.
Take the 6 iron, hook it 60, give it 470, aim at 0, play the six.
Take the 3 iron, give it 425, aim at 6, play the six, aim at 354, play the six.
Take the 4 iron, give it 375, aim at 12, play the six, aim at 348, play the six.
Take the 5 iron, give it 320, aim at 18, play the six, aim at 342, play the six.
Take the 7 iron, hook it 120, give it 290, aim at 30, play the shot.
Take the 8 iron, hook it 60, give it 330, aim at 0, play the six.
Take the 9 iron, give it 270, play the six.
Take the wedge, give it 205, play the six.
