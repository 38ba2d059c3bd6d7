-- Not everything has to be a flower. A straight shot has two ends, and a slice of 180 has one.
call it "Moth by Moonlight"
papers #10182e #25345e #f3e6c4 #e0a458 #b5532f #5d2a42 #2f7f86 #a8dcd1 #3b2b4f #f3e6c4 #fffaf0

remember the shot: wait for a gap, and swing. That's it.

-- The moon.
Take the driver, slice it 180, give it 480, play the shot.

-- Each pair of straight shots makes two wings.
remember the wings:
  aim at 45, play the shot, aim right 16, play the shot
  aim at 315, play the shot, aim left 16, play the shot
That's it.

Take the 2 iron, keep it straight, give it 480.
3 times: play the wings, club down, give it 22 less. That's it.

Give it 370.
3 times: play the wings, club down, give it 45 less. That's it.

-- The body.
Take the 8 iron, give it 290, aim at 0, play the shot.
Take the 9 iron, give it 230, play the shot.
Take the wedge, give it 170, play the shot.
