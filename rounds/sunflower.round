-- Each shot is turned by the golden angle from the last, as a sunflower's petals are.
call it "Sunflower in the Rough"
papers harvest

remember the whorl:
  wait for a gap, swing, aim right 137.51, give it 2 less
That's it.

-- Leaves.
Take the driver, hook it 90, give it 480, play the whorl 3 times.
Take the 2 iron, hook it 60, give it 470, play the whorl 8 times.

-- Petals, paler as they get deeper.
Hook it 90, give it 450.
5 times: club down, play the whorl 5 times, give it 22 less. That's it.

-- The seed head.
Take the 8 iron, hook it 60, give it 235, play the whorl 13 times.
Take the 9 iron, give it 185, play the whorl 8 times.
Take the wedge, give it 150, play the whorl 8 times.
