-- A hook of 108 closes in five petals. One degree more, and each petal spreads into a fan, a
-- scallop every five minutes. In six hours they'd be plain discs, so she putts out.
call it "Sweet William"
papers #12261f #2f6b4f #7fb069 #fff4e6 #f8b3b4 #ec7391 #c23a67 #7d1f4b #4a1238 #e8862e

-- Five leaves, each with a paler heart.
Take the driver, hook it 108, give it 480, aim at 34, swing a ring of 5.
Club down, give it 440, swing a ring of 5.

-- Each ball flies five minutes less than the last, so its fans have one scallop fewer. Aiming half
-- a scallop left keeps them centred.
Club down, hook it 109, give it 450, aim at 17.5.
7 times:
  Wait for a gap, swing, and wait 300 seconds.
  Club down, give it 36 less, aim left 2.5.
That's it.

-- One more scallop each.
Wait 309 seconds, and just putt it out.
