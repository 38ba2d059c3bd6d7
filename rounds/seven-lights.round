-- A seven-fold window, with every angle left to the caddie.
call it "Seven Lights"
papers cathedral

-- The rim: two rings of arches, and a ring of rays.
Take the driver, hook it for 7 petals, give it 480, swing a ring of 84.
Take the 2 iron, give it 452, swing a ring of 42.
Take the 3 iron, hook it 60 for 21 petals, give it 385, swing a ring of 84.

-- Seven great lights, each with a flame in it. More hook makes a rounder petal.
Hook it 120 for 7 petals, give it 450, swing a ring of 7.
Give it 432.
4 times: club down, swing a ring of 7, give it 36 less. That's it.

-- Seven lancets between them.
Aim between the petals.
Take the 4 iron, hook it for 7 petals, give it 470.
4 times: swing a ring of 7, club down, give it 36 less. That's it.

-- The oculus, where she stands.
Take the 9 iron, give it 205, swing a ring of 14.
Aim between the petals.
Take the wedge, give it 165, swing a ring of 14.

-- And a collar of gold and green around it.
Take the 7 iron, give it 262, swing a ring of 28.
Aim between the petals.
Take the 8 iron, give it 244, swing a ring of 28.
