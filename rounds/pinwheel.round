-- One shot for each club in the bag, each a little shorter and a little further round.
-- There's no "wait for a gap" here: twenty seconds happens to be safe.
call it "Pinwheel at Dawn"
papers sunrise

Hook it 120, give it 480.
10 times:
  Swing, and wait 20 seconds.
  Club down, give it 30 less, aim right 7.
That's it.
