# Notes

## Open questions about the spec
None.

## Rules that must always hold
1. The cook with less time on the clock acts next, and I win a tie. An action costs its cook the listed seconds, and costs the other cook nothing.
2. All the meat keeps cooking, whoever is busy, and a steak's doneness depends only on its seconds at each heat.
3. A patch holds one steak, an order has one cook, and my rival can't touch my steaks.
4. Each diner pays once, only for a steak that came off in time, and the cook with more tips wins.
5. The computer claims an order only when it has a schedule that would currently finish it.
6. A command that's refused costs me nothing.
7. The game always ends.
8. A slow steak that I turn once, as cued and before its down side passes half, isn't lopsided if I serve it underdone for a tip, or in its first second in range, wherever I've moved it.
9. A plain `wait` never passes a second in which one of my lines would say NOW.
10. The board never shows Remy moving to a patch where my steak, left alone, would still be.

## Other rules
SPEC.md is a short brief, so the numbers in the game are ours.
- The player wins every tie on the clock, and so opens the game.
- An action takes effect in the second that it starts. Its cost is how long the cook is busy afterward.
- Resting takes a steak off the grill and serves it. It's judged as it comes off, and cooks no further.
- A schedule "would currently finish" an order if, with the player doing nothing more, it would earn the full tip on that order and on each steak that the computer already has. The player can still spoil it, by taking a patch that it counted on.
- All twelve orders are open from second 0, numbered by when they're due. Each evening has four seared and three smoked, and each order can earn its full tip on an empty grill.
- An open order goes, at no cost to anyone, once even the hot patch couldn't cook it in time.
- A steak that's still on the grill after its due second is binned, which frees its patch.
- A halved tip is rounded down. Level tips are a draw.
- The game ends when no order is open or on the grill.
- A wait is from 1 to 999 seconds, and one with a number isn't cut short. A plain one lasts at least a second, even if a line already says NOW. It ends when a line says NOW, a steak is due, a patch comes free, a patch that a steak needs is free, or it's a steak's last second to keep its best tip by staying or moving.
- A steak is *slow* if it won't reach its range where it lies by its due second. Its *half* is half of its range's low end.
  - It's cued to turn only while its upper side has less than half minus 4, and never for a second later than two before it's due.
  - The cue gives the seconds in which its down side has from half minus 4 to half, if it stays put. Past half, and up to half plus 9, it's `too slow here: turn NOW`.
  - In its due second, if resting it would earn a tip, its line is `underdone: rest NOW`.
  - Otherwise its line is `too slow on this patch`. An unmet wish follows any of these.
- An empty line shows the board again. `quit` or the end of the input leaves the game with no winner, and exits with 0.
- A steak needs the heat of its wish while it could still have that and its grade. Otherwise it needs a heat that would get it to its grade in time, and earn more than staying put.
- The computer hogs a patch only when one of the player's steaks on the grill needs it, that leaves no patch of that heat free, and its own schedule still earns every tip. It doesn't leave one such patch to hog another.
- The board shows the computer's schedule as of its last turn. It may change that on its next: to fit in a new order, to take or stay on a patch that the player needs, or because the player has taken one that it counted on or freed one that it lacked.
- If that schedule moves a steak to a patch that holds one of the player's, which is due in the second of the move or later, that steak's whole line is `You're blocking Remy's move to A at 20`. The lines of the computer's other steaks don't change.
- When its schedule is spoiled, the computer settles for a smaller tip, with as many flaws as it takes. It gives up on a steak only if it finds no way to earn anything by it, and claims nothing more until it can promise the full tip on all that it holds.
- The computer may keep a steak that it has given up on until it's binned, since it often saves one later.
