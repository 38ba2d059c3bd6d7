-- Four hooks are enough for a flower. A hook of 108 comes round in five petals.
call it "First Petals"
papers garden

Take the 2 iron. Hook it 108, give it 440, aim at 36, and swing.
Wait 20 seconds.
Take the 5 iron. Give it 480, aim at 0, and swing.
Wait 20 seconds.
Take the 7 iron. Give it 370, nice and easy, and swing.
Wait 12 seconds.
Now take the 9 iron. Hook it 36, give it 210, aim at 36, and swing.
