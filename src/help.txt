TWO COOKS AND ONE GRILL
You and Remy share five patches and twelve orders. The most in tips wins.

Each action keeps you busy for some seconds, and all the meat cooks meanwhile.
Whoever is earlier on the clock acts next, and you win ties.
  claim 3 b  6s  take order 3, and lay its steak on patch B
  turn 3     2s  put its other side down
  move 3 a   3s  shift it to patch A
  rest 3     4s  take it off and serve it, no later than its DUE second
  wait 5     5s  do nothing for that long
  wait           do nothing until a steak needs you or a patch comes free
  book 3 a d 6s  claim order 3 for A, and have its steps planned to finish on D
  book 3 d       have steps planned for your steak 3, and drop 3 to cancel them
  book 3         book order 3 or your steak 3, and have its patch chosen
  fit 3          list the patches on which order 3 can be booked
  go             wait for your next booked step, and do it
  look, help and quit are free. First letters will do: c 3 b

The side that's down gains 3 doneness a second on hot, 2 on warm and 1 on cool.
For the full tip, the two sides add up to the order's range and are within 10 of
each other. A seared steak also needs 6s on hot, and a smoked one 15s on cool.
Each flaw halves the tip. A steak that's late, or more than 10 outside its
range, costs you $5. The > under your steak says what it needs if it stays put.
