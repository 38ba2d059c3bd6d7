-- The pinwheel again, badly timed. The picture freezes with figures still half cut.
call it "Fore!"
papers garden

Hook it 120, give it 480.
10 times:
  Swing, and wait 51 seconds.
  Club down, give it 30 less, aim right 7.
That's it.
